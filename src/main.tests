// These tests run the real main on a simulated machine.
import exec { Script }
import json
import server/scenarios {
  CommandResult, move_clock, read_file, run_command, start_command, wait, write_file,
}
import ./samples { chain, entry, lab_file }

with scenarios

fn with_lab(entries: [Text], scene: fn()) {
  source = lab_file(entries)
  scenarios.run(main, autostart: false, files: [("lab/lab.json", source.bytes)], () => {
    Exec.register("sh", says("pass"))
    scene()
  })
}

fn says(line: Str, after: Duration = 1s) -> Script {
  Script { steps: [:stdout("{line}\n"), :sleep(after)] }
}

// Sets what the next runs of a command print. After those, a check passes.
fn answer(command: Str, lines: [Text]) {
  for line in lines { Exec.register_once("sh", says(line), [command]) }
}

// Returns the commands that have been started since the last call.
fn commands_run() -> List<Text> {
  lines = Exec.calls.map(words => words[2])
  Exec.calls.clear()
  lines
}

fn status_file() -> Status {
  json.decode<Status>(read_file("lab/status.json") else "") catch e { panic("{e}") }
}

fn run_once() -> CommandResult { run_command("run lab --once") }

test "nothing is ready in a new lab" {
  with_lab(chain(), () => {
    expect run_command("status lab gate") == CommandResult {
      exit_code: 1,
      stdout: """
        PART  READY
        gate  no: readout hasn't been checked

        SETTING  VERSION  VALUE  READY
        gate     0        0      no: readout hasn't been checked

        """,
    }
  })
}

fn refusal(message: Str) -> CommandResult {
  CommandResult { exit_code: 2, stderr: "calkeeper: {message}\n" }
}

test "a missing lab, a bad lab file and an unknown part are refused" {
  with_lab(chain(), () => {
    expect run_command("status nowhere") == refusal("nowhere/lab.json: no such file or folder")
    expect run_command("status lab qubit") == refusal("there's no part named qubit")
    write_file("lab/lab.json", lab_file([entry("a", ["b"])]))
    expect run_command("status lab") == refusal("lab.json: a needs b, which isn't a setting")
  })
}

test "a healthy lab is checked in order, never tuned, and then left alone" {
  with_lab(chain(), () => {
    expect run_once().exit_code == 0
    expect commands_run() == ["check readout", "check pulse", "check gate"]
    expect status_file().parts.all((_, part) => part.ready)
    expect run_once().exit_code == 0 and commands_run().is_empty()
    expect run_command("status lab").exit_code == 0
  })
}

test "nonsense is traced to the setting that drifted, and only that is tuned" {
  with_lab(
    [entry("readout"), entry("pulse", ["readout"]), entry("gate", ["pulse"], lifetime: "1m")],
    () => {
      _ = run_once()
      move_clock(2m)
      answer("check gate", ["nonsense"])
      answer("check pulse", ["nonsense"])
      answer("check readout", ["off"])
      answer("tune readout", ["7.2"])
      expect run_once() == CommandResult {
        stderr: """
          gate: nonsense, so investigating pulse
          pulse: nonsense, so investigating readout (traced from gate)
          readout: off (traced from gate)
          readout: tuning
          readout: tuned to 7.2, version 1 (traced from gate)
          pulse: pass (traced from gate)
          gate: pass

          """,
      }

      expect status_file().settings.map((_, setting) => (setting.value, setting.version))
        == [("7.2", 1), ("0", 0), ("0", 0)]
    },
  )
}

test "a second keeper is refused" {
  with_lab(chain(), () => {
    _ = start_command("run lab")
    wait(1s)
    expect run_once() == refusal("another keeper is running in this lab")
  })
}
