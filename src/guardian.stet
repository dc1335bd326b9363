// Runs an experiment in a second copy of calkeeper, its guardian, which holds the locks.
//
// The process that the researcher started only passes on signals and the exit code. If it's killed
// outright, the guardian stops the experiment in good order, and only then frees the equipment.
import exec
import sockets
import system
import tasks
import unix { Process, SignalKind }

// A guardian outlives a killed parent by a moment, and has left the line within this long.
pub const time_to_leave = 200ms
const parent_interval = 50ms

pub data CannotStartGuardian { reason: Text }

// A guardian knows that it's one by this variable, which has its parent's process ID. An experiment
// mustn't inherit it, since it may run calkeeper itself.
fn parent() -> Int? { (try Env.get("CALKEEPER_PARENT")).to_int() }

pub fn hide_parent() -> exec.EnvVar { exec.unset("CALKEEPER_PARENT") }

pub fn is_guardian() -> Bool { parent() is not none }

// Says whether this is a guardian whose parent has gone.
pub fn is_abandoned() -> Bool {
  parent() is some(pid) and (pid != Process.identity().parent or not Process.is_alive(pid))
}

// Runs this command line in a guardian, passes it these signals, and ends as it does.
pub fn delegate(signals: [SignalKind]) -> u8 {
  ending = sockets.receive_signals(signals, received => {
    guardian = start()
    tasks.cancel_when(
      () => exec.wait_for_end(guardian),
      () => {
        while received.next() is some(signal) { _ = Exec.signal(guardian, signal, group: false) }
      },
    )
  })

  match ending {
    :exited(code) => u8(code)
    :killed(number) => {
      if signals.first_where(signal => signal.number == number) is some(signal) {
        Signals.exit_with_signal(signal)
      }

      u8(128 + number)
    }
    :timed_out | :gone => panic("the guardian is waited for once, with no limit")
  }
}

fn start() -> exec.ChildId {
  options = exec.Start {
    input: :inherit,
    output: :inherit,
    error: :inherit,
    group: :inherit,
    passes_inherited_fds: true,
    env: [exec.Variable { name: "CALKEEPER_PARENT", value: "{Process.pid()}" }],
    argv0: "calkeeper-guardian",
    input_permit: exec.any_input(),
  }

  command = exec.any_program("/proc/self/exe", Env.args().map(word => "{word}"))
  match exec.start_detached(command, options) {
    :started(guardian) => guardian
    :not_runnable => fail CannotStartGuardian { reason: "/proc/self/exe isn't a program" }
    :failed(cause) => fail CannotStartGuardian { reason: "{cause}" }
  }
}

// Runs `work`, and cancels it if this is a guardian whose parent goes. A signal at the parent's
// death wouldn't do, since that can only be SIGHUP, which nohup turns off.
pub fn until_abandoned(work: fn() -> u8) -> u8 {
  if not is_guardian() { return work() }
  tasks.cancel_when(work, () => {
    while not is_abandoned() and tasks.sleep(parent_interval) is :woke {}
  })
}
