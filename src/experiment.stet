// Runs a researcher's command once its parts are ready, and keeps the keeper off them meanwhile.
import exec
import sockets
import tasks
import unix { SignalKind }
import ./booking { GaveUp, has_its_turn, is_cleared, wait_for_booking }
import ./commands
import ./descendants { Witness }
import ./folder { LabFolder }
import ./guardian
import ./orphans { CannotSupervise }
import ./request { Request }

pub data CannotStart { reason: Text }

// The command was still running when its length was up, and has been stopped.
pub data OutOfTime {}

// Ends the program with the command's exit code, or returns that if the task was canceled.
pub fn run(folder: LabFolder, request: Request, time_to_wait: Duration, words: [Text]) -> u8 {
  claim before exec.start { is_cleared(request) and has_its_turn(request) }

  booked = wait_for_booking(folder, request, time_to_wait)
  if guardian.is_abandoned() { fail GaveUp { reason: "calkeeper was killed" } }

  // Ctrl-C and Ctrl-\ are the command's to handle, and don't cut the cleanup short either.
  exit_code = sockets.ignore_signals([:int, :quit], () => {
    code = exit_code_for(supervise(words, booked.variables, request.length else forever))

    // The guardian's parent may pass one of them on late, so they're ignored right to the end.
    if not tasks.is_canceled() { tasks.quit(code) }
    code
  })

  _ = take booked  // Only now, or as the program ends, is the equipment free.
  exit_code
}

fn exit_code_for(ending: exec.StopResult) -> u8 {
  match ending {
    :exited(code) => u8(code)
    :killed(signal) => {
      // A shell script stops at Ctrl-C only if what it was running dies of it.
      if signal == SignalKind.int.number { Signals.exit_with_signal(:int) }
      u8(128 + signal)
    }
    :timed_out => fail CannotSupervise { cause: :busy }
    :gone => panic("the command is waited for only until it ends")
  }
}

// Returns when the command, and all that it started, have ended.
fn supervise(words: [Text], variables: [exec.Variable], limit: Duration) -> exec.StopResult {
  orphans.adopt()
  var witness = Witness.start()
  command = start(words, variables)
  var ending = orphans.reap_until_end(command, limit, () => witness.renew())

  // It's still running only if its length is up, or calkeeper has been told to stop.
  is_out_of_time = ending is :timed_out and not tasks.is_canceled()

  // Rule 11: this is the only SIGTERM, so what the cleanups start is left to finish.
  orphans.signal_all(command, :term, witness.has_group_had_sigterm())
  grace_ends = Clock.monotonic() + commands.grace
  if ending is :timed_out {
    ending =
      tasks.uncanceled(commands.grace, () => orphans.reap_until_end(command, forever, () => {}))
  }

  if ending is :timed_out or not orphans.wait_until(grace_ends) {
    orphans.signal_all(command, :kill)
    if ending is :timed_out { ending = exec.stop(command, :kill, 0s) }
    _ = take command  // If it still hasn't ended, it now counts as an orphan.
    orphans.kill_all()
  }

  if is_out_of_time { fail OutOfTime {} }
  ending
}

fn start(words: [Text], variables: [exec.Variable]) -> exec.Child {
  options = exec.Start {
    input: :inherit,
    output: :inherit,
    error: :inherit,
    group: :inherit,
    passes_inherited_fds: true,
    env: variables,
    settings: [guardian.hide_parent()],
    input_permit: exec.any_input(),
  }

  // The shell looks the program up, and reports one that's missing.
  match exec.start(exec.any_program("sh", ["-c", `exec "$@"`, "calkeeper"] + words), options) {
    :started(command) => command
    :not_runnable => fail CannotStart { reason: "sh isn't a program" }
    :failed(cause) => fail CannotStart { reason: "{cause}" }
  }
}
