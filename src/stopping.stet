// Watches an experiment's command, and stops it and all that it started (rule 11).
//
// The watch ends when the command does, when its length is up, or when calkeeper is told to stop.
// Whichever it is, what's still running is then stopped in the same way:
// 1. Each process gets SIGTERM, once. src/descendants.stet reaches them all together, and
//    src/witness.stet tells whether those in calkeeper's process group have had it already.
// 2. They share 10 s to clean up. What their cleanups start gets no SIGTERM.
// 3. Whatever remains gets SIGKILL, and is waited for however long it takes to go. Those that have
//    lost their parent are this process's own, by src/orphans.stet.
import exec
import tasks
import unix { SignalKind }
import ./commands
import ./descendants
import ./orphans { CannotSupervise }
import ./witness { Witness }

const reap_interval = 250ms

// How the command itself ended, with its exit code or the signal's number.
pub type Exit = exited(Int) | killed(Int)

// Why the watch ended.
type Cause = command_ended(Exit) | length_is_up | told_to_stop

// The command was still running when its length was up, and has been stopped.
pub data OutOfTime {}

// Calls `start`, and returns or fails only when the command and all that it started have ended.
pub fn supervise<E>(length: Duration, start: fn() -> exec.Child fails E) -> Exit {
  orphans.adopt()
  var witness = Witness.start()
  command = start()
  match watch(command, length, edit witness) {
    :command_ended(exit) => {
      _ = stop_all(command, witness, exit)
      exit
    }
    :length_is_up => {
      _ = stop_all(command, witness, none)
      fail OutOfTime {}
    }
    :told_to_stop => stop_all(command, witness, none) else fail CannotSupervise { cause: :busy }
  }
}

fn watch(command: exec.Child, length: Duration, edit witness: Witness) -> Cause {
  if wait_for(command, length, () => witness.renew()) is some(exit) { return :command_ended(exit) }
  if tasks.is_canceled() { :told_to_stop } else { :length_is_up }
}

// `known` is how the command ended, if it already has. Returns how it ended, or none if it outlived
// SIGKILL for so long that it had to be waited for as an orphan.
fn stop_all(take command: exec.Child, take witness: Witness, known: Exit?) -> Exit? {
  signal_all(command, :term, witness.has_group_had_sigterm())

  grace_ends = Clock.monotonic() + commands.grace
  in_grace = known else tasks.uncanceled(commands.grace, () => wait_for(command, forever, () => {}))
  if in_grace is not none and orphans.wait_until(grace_ends) { return in_grace }

  signal_all(command, :kill)
  exit = in_grace else exit_of(exec.stop(command, :kill, 0s))
  _ = take command  // If it still hasn't ended, it now counts as an orphan.
  orphans.kill_all()
  exit
}

// Returns none if the command is still running after `limit`, or when the task is canceled. It
// collects orphans meanwhile, since one that has ended looks alive to a script until then.
fn wait_for(command: exec.Child, limit: Duration, meanwhile: fn()) -> Exit? {
  deadline = Clock.monotonic() + limit
  loop {
    interval = min(reap_interval, deadline - Clock.monotonic())
    exit = exit_of(tasks.limit_waits(interval, () => exec.wait_for_end(command)))
    if exit is not none or tasks.is_canceled() or Clock.monotonic() >= deadline { return exit }
    meanwhile()
    _ = orphans.reap()
  }
}

// Returns none if the command is still running.
fn exit_of(result: exec.StopResult) -> Exit? {
  match result {
    :exited(code) => :exited(code)
    :killed(signal) => :killed(signal)
    :timed_out => none
    :gone => panic("the command is waited for only until it ends")
  }
}

// Sends the signal once to the command, if it's still running, and to all that it has started.
fn signal_all(command: exec.Child, signal: SignalKind, has_group_had_it: Bool = false) {
  if Exec.has_ended(command) and orphans.are_all_gone() { return }
  leftovers = orphans.running()
  reached = descendants.signal_together(signal, has_group_had_it)

  // This process's own children can be reached even if /proc doesn't show them.
  if not Exec.has_ended(command) and not reached.has(Exec.pid(command)) {
    _ = Exec.signal(command, signal, group: false)
  }

  for pid in leftovers {
    if not reached.has(pid) { orphans.send(pid, signal) }
  }
}
