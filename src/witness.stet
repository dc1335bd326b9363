// Tells whether a SIGTERM came to this process alone, or to its whole process group, as it does
// from `kill %1` or timeout(1).
//
// In the second case the experiment's processes have had it too, and another would kill what their
// cleanups have started. The signal itself doesn't say where it was sent. So an idle `cat` is kept
// in the group as a witness, and dies of any SIGTERM that the group gets.
import exec
import tasks
import unix { SignalKind }

// How long the witness has to die of the probe, before it's sent SIGKILL.
const time_to_die = 1s

// How long after the witness's SIGTERM this task may be canceled by its own.
const time_to_hear = 1s

// If `cat` couldn't be started, the group never counts as signalled.
pub type Witness { started: exec.StartResult }

pub fn Witness.start() -> Witness {
  options = exec.Start { input: :pipe, group: :inherit, input_permit: exec.any_input() }
  Witness { started: exec.start("cat", options) }
}

// Call this now and then, since Ctrl-C or `killall cat` may have ended it.
pub fn Witness.renew(edit self) {
  if @started is :started(child) and Exec.has_ended(child) { self = Witness.start() }
}

// Ends the witness. Its SIGTERM alone isn't enough, since `killall cat` sends one too.
pub fn Witness.has_group_had_sigterm(take self) -> Bool {
  @started is :started(child) and has_had_sigterm(child) and is_told_to_stop()
}

// The witness may have been sent SIGTERM and not yet have acted on it, if it's suspended or hasn't
// had the processor. So it's ended with a probe signal, and what it dies of gives the answer. Of
// two pending signals, the lower number is acted on, so the probe has to be numbered above SIGTERM,
// and to end a process without a core dump. SIGVTALRM is such a signal, and SIGKILL isn't.
fn has_had_sigterm(child: exec.Child) -> Bool {
  exec.stop(child, :vtalrm, time_to_die) == :killed(SignalKind.term.number)
}

// A signal to stop cancels this task, but the command may be seen to die of the same signal just
// before that. So this waits for the cancel, which cuts the sleep short. The whole time passes only
// if something signalled the witness and not this process.
fn is_told_to_stop() -> Bool { tasks.sleep(time_to_hear) is not :woke }
