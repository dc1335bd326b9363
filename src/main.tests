// What `status` prints, and the refusals that all the commands share.
import exec { Script }
import server/scenarios { CommandResult, run_command, write_file }
import ./machine { refusal, run_once, with_new_lab }
import ./samples { chain, entry, lab_file }

with scenarios

test "nothing is ready in a new lab" {
  with_new_lab(chain(), () => {
    expect run_command("status lab gate") == CommandResult {
      exit_code: 1,
      stdout: """
        PART  READY
        gate  no: readout hasn't been checked

        SETTING  VERSION  VALUE  READY
        gate     0        0      no: readout hasn't been checked

        """,
    }
  })
}

test "status exits with 0 only if every part that was asked for is ready" {
  with_new_lab([entry("a"), entry("broken"), entry("c")], () => {
    Exec.register("sh", Script { code: 3 }, ["check broken"])
    expect run_once().exit_code == 1
    for parts in ["", "broken", "a broken", "broken a", "a broken c"] {
      expect run_command("status lab {parts}").exit_code == 1
    }

    expect run_command("status lab c a") == CommandResult {
      stdout: """
        PART  READY
        c     yes, for 59m59s
        a     yes, for 59m59s

        SETTING  VERSION  VALUE  READY
        a        0        0      yes, for 59m59s
        c        0        0      yes, for 59m59s

        """,
    }
  })
}

test "a missing lab, a bad lab file and an unknown part are refused" {
  with_new_lab(chain(), () => {
    expect run_command("status nowhere") == refusal("nowhere/lab.json: no such file or folder")
    expect run_command("status lab qubit") == refusal("there's no part named qubit")
    write_file("lab/lab.json", lab_file([entry("a", ["b"])]))
    expect run_command("status lab") == refusal("lab.json: a needs b, which isn't a setting")
  })
}
