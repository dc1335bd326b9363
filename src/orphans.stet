// Adopts, collects and kills the processes that an experiment's command leaves without a parent.
//
// The command needs the terminal, so it can't have a process group of its own. Adopting its orphans
// is the other way to find what it leaves running. src/stopping.stet decides when they're stopped.
import system
import tasks
import unix

const stop_interval = 20ms

// How long a process may take to go after SIGKILL. One that runs as another user never does.
const time_to_die = 5s

pub data CannotSupervise { cause: system.FsError }

// Call this before the command starts. Nothing else that a guardian starts has children, so every
// orphan that it finds is the experiment's.
pub fn adopt() {
  if Exec.adopt_orphans() is :failed(cause) { fail CannotSupervise { cause } }
}

pub fn running() -> List<Int> {
  match Exec.adopted() {
    :ok(pids) => pids
    :failed(cause) => fail CannotSupervise { cause }
  }
}

// Collects the orphans that have ended, and says whether there were any.
pub fn reap() -> Bool {
  var found = false
  while Exec.reap() is :exited(_, _) | :killed(_, _) { found = true }
  found
}

pub fn are_all_gone() -> Bool {
  leftovers = running()

  // One that ended during that look may have left orphans of its own, which the look missed.
  not reap() and leftovers.is_empty()
}

// Returns whether the orphans have all gone by the deadline. It waits even in a canceled task.
pub fn wait_until(deadline: MonotonicTime) -> Bool {
  while not are_all_gone() {
    if Clock.monotonic() >= deadline { return false }
    woke = tasks.uncanceled(forever, () => tasks.sleep(stop_interval))
    if woke is not :woke { panic("nothing cuts an uncanceled sleep short") }
  }

  true
}

// Sends each orphan SIGKILL until they're all gone. One that won't die is reported, and waited for.
pub fn kill_all() {
  report_at = Clock.monotonic() + time_to_die
  var has_reported = false
  loop {
    leftovers = running()
    if Clock.monotonic() >= report_at and not has_reported and not leftovers.is_empty() {
      Log.line("calkeeper: waiting: can't stop what the experiment left running: {leftovers}")
      has_reported = true
    }

    for pid in leftovers { send(pid, :kill) }
    if wait_until(Clock.monotonic() + stop_interval) { return }
  }
}

// If this fails, the process has either ended or will be found at the next look.
pub fn send(pid: Int, signal: unix.SignalKind) { _ = Exec.signal_adopted(pid, signal) }
