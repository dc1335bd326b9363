// Runs the lab's check and tuning commands, many at a time.
import children
import exec
import io
import system
import tasks
import ./answers { Stage }
import ./descendants
import ./folder { LabFolder }
import ./lab { Calibration, Lab }
import ./ledger { Ledger, Outcome }
import ./schedule { Running }

// How long a command has to put its equipment in a safe state, between SIGTERM and SIGKILL.
pub const grace = 10s

// How long what a command leaves running has to end by itself.
const time_for_helpers = 2s

// `value` is the one that the command is given as the setting's own. `last_seen` is a time at which
// it hadn't yet ended. `deadline` is its time limit, until that has been acted on.
type Attempt {
  setting: Calibration,
  stage: Stage,
  value: Text,
  prerequisites: List<exec.Variable>,
  last_seen: Moment,
  deadline: MonotonicTime? = none,
  output: List<u8> = [],
}

// A job on the setting at position `id` that has ended. `at` is when it was last seen running. It
// can't be when its end was noticed, since the keeper may have been suspended for hours by then.
pub data Ended { id: Size, outcome: Outcome, at: Moment }

// The running jobs' processes, by the position of their setting.
pub type Commands {
  folder: LabFolder,
  in_lab: exec.Start,
  processes: children.Children<Size>,
  attempts: Map<Size, Attempt>,
}

pub fn Commands.new(folder: LabFolder) -> Commands {
  // Starting a command takes a while, so it goes by the open folder, and not by its path.
  top = io.open(folder.top())
  in_lab = exec.Start {}.in_folder(top.handle) catch reason { fail top.error(reason) }

  // The commands aren't sent any input, so they need no room to queue it.
  Commands { folder, in_lab, processes: children.Children<Size>.new(0), attempts: Map() }
}

// Returns the variables that hold these settings' values.
pub fn variables(lab: Lab, ledger: Ledger, ids: [Size]) -> List<exec.Variable> {
  ids.map(id => variable(lab.settings[id].name, ledger.records[id].value))
}

// Settings have lower-case names, so they can't clash with CAL_SETTING or CAL_VALUE.
fn variable(name: Str, value: Str) -> exec.Variable {
  exec.Variable { name: system.any_setting("CAL_{name}"), value }
}

pub fn Commands.start(edit self, lab: Lab, ledger: Ledger, running: Running) {
  // Rule 2: only a tuning job has a tuning stage.
  claim before Commands.launch(_, id, attempt) {
    id == running.job.id
      and attempt.setting == lab.settings[id]
      and attempt.value == ledger.records[id].value
      and attempt.stage == if running.job.action is :tune { :tuning } else { :checking }
  }

  id = running.job.id
  @launch(id, Attempt {
    setting: lab.settings[id],
    stage: if running.job.action is :tune { :tuning } else { :checking },
    value: ledger.records[id].value,
    prerequisites: variables(lab, ledger, running.relies_on.filter(other => other != id)),
    last_seen: Clock.now(),
  })
}

fn Commands.launch(edit self, id: Size, take attempt: Attempt) {
  setting = attempt.setting
  (step, log_kind) = if attempt.stage is :tuning {
    (setting.tune, "tune")
  } else {
    (setting.check, "check")
  }

  own = [
    variable("SETTING", setting.name),
    variable("VALUE", attempt.value),
    variable(setting.name, attempt.value),
  ]
  options = exec.Start {
    ..@in_lab,
    output: :pipe,
    error: :file(@folder.prepare_log("{setting.name}.{log_kind}.log"), :truncate),
    env: attempt.prerequisites + own,
    // Nothing that a command starts may go on using the equipment after its job has ended.
    group: :tree(time_for_helpers),
  }

  started = exec.start(exec.any_program("sh", ["-c", step.shell_line]), options)

  // Commands.wait keeps the time limit, which isn't for helpers. This later one is for any of those
  // that can't be killed.
  if not @processes.add(id, started, step.timeout + grace, exec.StopOptions { grace }) {
    panic("a setting's equipment is never in two jobs")
  }

  @attempts[id] = Attempt { ..attempt, deadline: Clock.monotonic() + step.timeout }
}

// Waits until a command has printed something, ended or run out of time.
pub fn Commands.wait(edit self) {
  now = Clock.now()
  var patience = forever
  for id, edit attempt in @attempts {
    child = @processes.child(id) else continue
    if descendants.has_exited(child) { continue }
    attempt.last_seen = now
    left = (attempt.deadline else continue) - Clock.monotonic()
    if left > 0s {
      patience = min(patience, left)
    } else {
      @processes.set_time_limit(id, 0s)
      attempt.deadline = none
    }
  }

  tasks.limit_waits(patience, () => @processes.wait())
}

// Returns a job that has ended, if there is one.
pub fn Commands.next_outcome(edit self) -> Ended? {
  // The only command that follows another is the check on a tuning's value.
  claim before Commands.launch(_, _, next) { next.stage == :verifying(next.value) }

  while @processes.next() is some(event) {
    match event {
      :output(id, bytes) => {
        // Once there's too much, the rest makes no difference.
        edit output = @attempts[id].output
        if output.size <= answers.max_output_bytes { output.extend(bytes) }
      }
      :exited(id, ending) => {
        attempt = @attempts.swap_remove(id) else panic("every process has an attempt")
        match answers.interpret(attempt.stage, ending, attempt.output) {
          :verify(value) => @launch(id, Attempt {
            ..attempt,
            stage: :verifying(value),
            value,
            last_seen: Clock.now(),
            output: [],
          })
          :done(outcome) => return Ended { id, outcome, at: attempt.last_seen }
        }
      }
      :error(_, _) | :writable(_) => panic("only a command's output is piped")
    }
  }

  none
}

// Stops every command, and drops whatever it had printed.
pub fn Commands.stop_all(edit self) {
  @processes.stop_all()
  @attempts.clear()
}
