// Runs a researcher's command once its parts are ready, and keeps the keeper off them meanwhile.
// src/booking.stet does the waiting before it starts, and src/stopping.stet all that comes after.
import exec
import sockets
import tasks
import unix { SignalKind }
import ./booking { GaveUp, has_its_turn, is_cleared, wait_for_booking }
import ./folder { LabFolder }
import ./guardian
import ./request { Request }
import ./stopping { Exit }

pub data CannotStart { reason: Text }

// Ends the program with the command's exit code, or returns that if the task was canceled.
pub fn run(folder: LabFolder, request: Request, time_to_wait: Duration, words: [Text]) -> u8 {
  claim before exec.start { is_cleared(request) and has_its_turn(request) }

  booked = wait_for_booking(folder, request, time_to_wait)
  if guardian.is_abandoned() { fail GaveUp { reason: "calkeeper was killed" } }

  // Ctrl-C and Ctrl-\ are the command's to handle, and don't cut the cleanup short either.
  exit_code = sockets.ignore_signals([:int, :quit], () => {
    exit = stopping.supervise(request.length else forever, () => start(words, booked.variables))
    code = exit_code_for(exit)

    // The guardian's parent may pass one of them on late, so they're ignored right to the end.
    if not tasks.is_canceled() { tasks.quit(code) }
    code
  })

  _ = take booked  // Only now, or as the program ends, is the equipment free.
  exit_code
}

fn exit_code_for(exit: Exit) -> u8 {
  match exit {
    :exited(code) => u8(code)
    :killed(signal) => {
      // A shell script stops at Ctrl-C only if what it was running dies of it.
      if signal == SignalKind.int.number { Signals.exit_with_signal(:int) }
      u8(128 + signal)
    }
  }
}

fn start(words: [Text], variables: [exec.Variable]) -> exec.Child {
  options = exec.Start {
    input: :inherit,
    output: :inherit,
    error: :inherit,
    group: :inherit,
    passes_inherited_fds: true,
    env: variables,
    settings: [guardian.hide_parent()],
    input_permit: exec.any_input(),
  }

  // The shell looks the program up, and reports one that's missing.
  match exec.start(exec.any_program("sh", ["-c", `exec "$@"`, "calkeeper"] + words), options) {
    :started(command) => command
    :not_runnable => fail CannotStart { reason: "sh isn't a program" }
    :failed(cause) => fail CannotStart { reason: "{cause}" }
  }
}
