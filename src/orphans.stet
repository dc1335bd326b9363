// Looks after the processes that an experiment's command leaves without a parent.
//
// The command needs the terminal, so it can't have a process group of its own. Adopting its orphans
// is the other way to find what it leaves running.
import exec
import system
import tasks
import unix
import ./descendants

const reap_interval = 250ms
const stop_interval = 20ms

// How long a process may take to go after SIGKILL. One that runs as another user never does.
const time_to_die = 5s

pub data CannotSupervise { cause: system.FsError }

// Call this before the command starts. Nothing else that a guardian starts has children, so every
// orphan that it finds is the experiment's.
pub fn adopt() {
  if Exec.adopt_orphans() is :failed(cause) { fail CannotSupervise { cause } }
}

fn running_children() -> List<Int> {
  match Exec.adopted() {
    :ok(pids) => pids
    :failed(cause) => fail CannotSupervise { cause }
  }
}

// Collects the orphans that have ended, and says whether there were any.
fn reap() -> Bool {
  var found = false
  while Exec.reap() is :exited(_, _) | :killed(_, _) { found = true }
  found
}

// Waits as exec.wait_for_end does, for at most `limit`, and collects orphans meanwhile. One that
// has ended keeps its process ID, and looks alive to a script, until it's collected.
pub fn reap_until_end(command: exec.Child, limit: Duration, meanwhile: fn()) -> exec.StopResult {
  deadline = Clock.monotonic() + limit
  loop {
    interval = min(reap_interval, deadline - Clock.monotonic())
    ending = tasks.limit_waits(interval, () => exec.wait_for_end(command))
    if ending is not :timed_out or tasks.is_canceled() or Clock.monotonic() >= deadline {
      return ending
    }

    meanwhile()
    _ = reap()
  }
}

// Sends the signal once to the command, if it's still running, and to all that it has started.
pub fn signal_all(command: exec.Child, signal: unix.SignalKind, has_group_had_it: Bool = false) {
  if Exec.has_ended(command) and are_all_gone() { return }
  leftovers = running_children()
  reached = descendants.signal_all(signal, has_group_had_it)

  // This process's own children can be reached even if /proc doesn't show them.
  if not Exec.has_ended(command) and not reached.has(Exec.pid(command)) {
    _ = Exec.signal(command, signal, group: false)
  }

  for pid in leftovers {
    if not reached.has(pid) { send(pid, signal) }
  }
}

fn are_all_gone() -> Bool {
  leftovers = running_children()

  // One that ended during that look may have left orphans of its own, which the look missed.
  not reap() and leftovers.is_empty()
}

// Returns whether the orphans have all gone by the deadline. It waits even in a canceled task.
pub fn wait_until(deadline: MonotonicTime) -> Bool {
  while not are_all_gone() {
    if Clock.monotonic() >= deadline { return false }
    woke = tasks.uncanceled(forever, () => tasks.sleep(stop_interval))
    if woke is not :woke { panic("nothing cuts an uncanceled sleep short") }
  }

  true
}

// Sends each orphan SIGKILL until they're all gone. One that won't die is reported, and waited for.
pub fn kill_all() {
  report_at = Clock.monotonic() + time_to_die
  var has_reported = false
  loop {
    leftovers = running_children()
    if Clock.monotonic() >= report_at and not has_reported and not leftovers.is_empty() {
      Log.line("calkeeper: waiting: can't stop what the experiment left running: {leftovers}")
      has_reported = true
    }

    for pid in leftovers { send(pid, :kill) }
    if wait_until(Clock.monotonic() + stop_interval) { return }
  }
}

// If this fails, the process has either ended or will be found at the next look.
fn send(pid: Int, signal: unix.SignalKind) { _ = Exec.signal_adopted(pid, signal) }
