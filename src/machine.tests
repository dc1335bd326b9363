// The simulated machine on which tests run the real main, and the helpers that those tests share.
import exec { Script }
import io
import json
import server/scenarios { CommandResult, HostProcess, read_file, run_command, start_command }
import ./ledger { Saved }
import ./main
import ./samples { lab_file }
import ./status { Status }

with scenarios

// The machine starts with these files. `shell` plays each `sh` that has no Script registered.
pub fn with_machine(files: [(Str, [u8])], shell: concurrent fn() -> u8, scene: fn()) {
  // This /proc shows no processes. test/families.sh has real ones.
  proc: [(Str, [u8])] = [("/proc/version", [])]
  scenarios.run(
    main.main,
    autostart: false,
    files: files + proc,
    // An experiment starts a second copy of calkeeper.
    other_programs: name => if name == "sh" { shell() } else { main.main() },
    () => {
      Exec.register("cat", Script { steps: [:read_to_end] })  // This is an experiment's witness.
      scene()
    },
  )
}

// The same, but every command prints `pass` unless the test registers another Script for it.
pub fn with_scripted_machine(files: [(Str, [u8])], scene: fn()) {
  with_machine(
    files,
    () => panic("every sh has a Script"),
    () => {
      Exec.register("sh", says("pass"))
      scene()
    },
  )
}

// The scene begins with a lab in lab/, where no keeper has run.
pub fn with_new_lab(entries: [Text], scene: fn()) {
  source = lab_file(entries)
  with_scripted_machine([("lab/lab.json", source.bytes)], scene)
}

pub fn says(line: Str, after: Duration = 1s) -> Script {
  Script { steps: [:stdout("{line}\n"), :sleep(after)] }
}

pub fn run_once() -> CommandResult { run_command("run lab --once") }

// Sets what the next runs of a command print. After those, a check passes.
pub fn answer(command: Str, lines: [Text]) {
  for line in lines { Exec.register_once("sh", says(line), [command]) }
}

// Returns the commands that have been started since the last call.
pub fn commands_run() -> List<Text> {
  lines = Exec.calls.filter(words => words[0] == "sh").map(words => words[2])
  Exec.calls.clear()
  lines
}

pub fn refusal(message: Str) -> CommandResult {
  CommandResult { exit_code: 2, stderr: "calkeeper: {message}\n" }
}

// Starts an experiment that takes 20 s, and returns its process.
pub fn start_experiment(options: Str) -> HostProcess {
  Exec.register("sh", Script { steps: [:sleep(20s)], code: 7 }, ["measure"])
  start_command("experiment lab {options} -- measure")
}

// How an experiment's command appears among `commands_run`.
pub const measure = `exec "$@"`

pub fn status_file() -> Status {
  json.decode<Status>(read_file("lab/status.json") else "") catch e { panic("{e}") }
}

pub fn value_of(name: Str) -> (Text, Size) {
  saved = json.decode<Saved>(read_file("lab/records.json") else "") catch e { panic("{e}") }
  (saved.settings[name].value, saved.settings[name].version)
}

pub fn keepers_files() -> (Text?, Text?) {
  (read_file("lab/records.json"), read_file("lab/status.json"))
}

pub fn is_locked(name: Str, kind: Str = "equipment") -> Bool {
  _ = io.lock("lab/locks/{kind}/{name}/", 0s) catch e { return e.reason is :busy }
  false
}
