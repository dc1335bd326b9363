// These tests run the real main on a simulated machine.
import server/scenarios { CommandResult, run_command, write_file }
import ./samples { chain, entry, lab_file }

with scenarios

fn with_lab(entries: [Text], scene: fn()) {
  source = lab_file(entries)
  scenarios.run(main, autostart: false, files: [("lab/lab.json", source.bytes)], scene)
}

test "nothing is ready in a new lab" {
  with_lab(chain(), () => {
    expect run_command("status lab gate") == CommandResult {
      exit_code: 1,
      stdout: """
        PART  READY
        gate  no: readout hasn't been checked

        SETTING  VERSION  VALUE  READY
        gate     0        0      no: readout hasn't been checked

        """,
    }
  })
}

fn refusal(message: Str) -> CommandResult {
  CommandResult { exit_code: 2, stderr: "calkeeper: {message}\n" }
}

test "a missing lab, a bad lab file and an unknown part are refused" {
  with_lab(chain(), () => {
    expect run_command("status nowhere") == refusal("nowhere/lab.json: no such file or folder")
    expect run_command("status lab qubit") == refusal("there's no part named qubit")
    write_file("lab/lab.json", lab_file([entry("a", ["b"])]))
    expect run_command("status lab") == refusal("lab.json: a needs b, which isn't a setting")
  })
}
