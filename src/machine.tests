// The simulated machine on which tests run the real main, and the helpers that those tests share.
import exec { Script }
import server/scenarios { CommandResult, run_command }
import ./main
import ./samples { lab_file }

with scenarios

// The machine starts with these files. `shell` plays each `sh` that has no Script registered.
pub fn with_machine(files: [(Str, [u8])], shell: concurrent fn() -> u8, scene: fn()) {
  // This /proc shows no processes. test/families.sh has real ones.
  proc: [(Str, [u8])] = [("/proc/version", [])]
  scenarios.run(
    main.main,
    autostart: false,
    files: files + proc,
    // An experiment starts a second copy of calkeeper.
    other_programs: name => if name == "sh" { shell() } else { main.main() },
    () => {
      Exec.register("cat", Script { steps: [:read_to_end] })  // This is an experiment's witness.
      scene()
    },
  )
}

// The same, but every command prints `pass` unless the test registers another Script for it.
pub fn with_scripted_machine(files: [(Str, [u8])], scene: fn()) {
  with_machine(
    files,
    () => panic("every sh has a Script"),
    () => {
      Exec.register("sh", says("pass"))
      scene()
    },
  )
}

// The scene begins with a lab in lab/, where no keeper has run.
pub fn with_new_lab(entries: [Text], scene: fn()) {
  source = lab_file(entries)
  with_scripted_machine([("lab/lab.json", source.bytes)], scene)
}

pub fn says(line: Str, after: Duration = 1s) -> Script {
  Script { steps: [:stdout("{line}\n"), :sleep(after)] }
}

pub fn run_once() -> CommandResult { run_command("run lab --once") }
