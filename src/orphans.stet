// Looks after the processes that an experiment's command leaves without a parent.
//
// The command needs the terminal, so it can't have a process group of its own. Adopting its orphans
// is the other way to find what it leaves running.
import exec
import system
import tasks
import unix

const reap_interval = 250ms
const stop_interval = 20ms

// How long a process may take to go after SIGKILL. One that runs as another user never does.
const time_to_die = 5s

pub data CannotSupervise { cause: system.FsError }

// Call this before the command starts. A guardian has no other children, so every orphan that it
// finds is the experiment's.
pub fn adopt() {
  if Exec.adopt_orphans() is :failed(cause) { fail CannotSupervise { cause } }
}

fn running_children() -> List<Int> {
  match Exec.adopted() {
    :ok(pids) => pids
    :failed(cause) => fail CannotSupervise { cause }
  }
}

// Collects the orphans that have ended, and says whether there were any.
fn reap() -> Bool {
  var found = false
  while Exec.reap() is :exited(_, _) | :killed(_, _) { found = true }
  found
}

// Waits as exec.wait_for_end does, for at most `limit`, and collects orphans meanwhile. One that
// has ended keeps its process ID, and looks alive to a script, until it's collected.
pub fn reap_until_end(command: exec.Child, limit: Duration = forever) -> exec.StopResult {
  deadline = Clock.monotonic() + limit
  loop {
    interval = min(reap_interval, deadline - Clock.monotonic())
    ending = tasks.limit_waits(interval, () => exec.wait_for_end(command))
    if ending is not :timed_out or tasks.is_canceled() or Clock.monotonic() >= deadline {
      return ending
    }

    _ = reap()
  }
}

// Sends each orphan SIGTERM, and SIGKILL once `grace` is over. Returns when they're all gone, even
// in a canceled task. One that won't die is reported, and waited for.
pub fn stop(grace: Duration) {
  grace_ends = Clock.monotonic() + grace
  var warned = Set<Int>(), has_reported = false
  loop {
    leftovers = running_children()

    // One that ended during that look may have left orphans of its own, which the look missed.
    if not reap() and leftovers.is_empty() { return }

    now = Clock.monotonic()
    if now >= grace_ends + time_to_die and not has_reported and not leftovers.is_empty() {
      Log.line("calkeeper: waiting: can't stop what the experiment left running: {leftovers}")
      has_reported = true
    }

    for pid in leftovers {
      if now >= grace_ends { send(pid, :kill) } else if warned.add(pid) { send(pid, :term) }
    }

    woke = tasks.uncanceled(forever, () => tasks.sleep(stop_interval))
    if woke is not :woke { panic("nothing cuts an uncanceled sleep short") }
  }
}

// If this fails, the process has either ended or will be found at the next look.
fn send(pid: Int, signal: unix.SignalKind) { _ = Exec.signal_adopted(pid, signal) }
