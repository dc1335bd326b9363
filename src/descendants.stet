// Looks at and signals the processes below this one, at any depth and in any process group.
import exec
import io
import system
import tasks
import unix { Process, ProcessControl, SignalKind }

// Something else may keep resuming them, so freezing them can't be waited for without a limit.
const time_to_freeze = 1s

// An ID can be reused, but not with the same start time.
data Member { pid: Int, start_time: Int }

// An active one is on a processor or waiting for one, and so may be starting another.
type State = active | exited | other

data Sighting { member: Member, parent: Int, group: Int, state: State }

// Sends each of them the signal once, as if at one instant, and returns their IDs. It leaves out
// those in this process's group if `has_group_had_it`.
//
// They're frozen meanwhile. So none is missed for starting too late, and what one starts on getting
// the signal doesn't get it too. Parents freeze first and resume last, so that a shell with job
// control doesn't see its job suspended.
pub fn signal_together(signal: SignalKind, has_group_had_it: Bool) -> Set<Int> {
  tasks.uncanceled(forever, () => {
    members = freeze()
    group = Process.identity().process_group
    for member in members {
      if has_group_had_it and look_at(member.pid)?.group == group { continue }
      _ = member.send(signal)
    }

    for member in reverse members { _ = member.send(:cont) }
    Set.of(members.map(member => member.pid))
  })
}

// Returns them all, with parents before their children.
fn freeze() -> List<Member> {
  deadline = Clock.monotonic() + time_to_freeze
  var members = Set<Member>()
  loop {
    var has_frozen_more = false
    for generation in generations() {
      var freezing = List<Member>()
      for member in generation {
        if members.add(member) and member.send(:stop) { freezing.push(member) }
      }

      if not freezing.is_empty() { has_frozen_more = true }
      for member in freezing {
        while look_at(member.pid)?.state == :active and Clock.monotonic() < deadline {
          _ = tasks.sleep(1ms)
        }
      }
    }

    if not has_frozen_more or Clock.monotonic() >= deadline { return members.keys() }
  }
}

// Returns this process's children, then theirs, and so on.
fn generations() -> List<List<Member>> {
  names = io.list_names("/proc") catch e {
    Log.line("calkeeper: can't find all that the experiment started: {e}")
    return []
  }

  var children = Map<Int, List<Member>>()
  for name in names {
    seen = look_at(name.to_int() else continue) else continue
    children.get_or_insert(seen.parent, []).push(seen.member)
  }

  var found = List<List<Member>>(), parents: List<Int> = [Process.pid()]
  while not parents.is_empty() {
    var generation = List<Member>()
    for parent in parents {
      generation.append(children.swap_remove(parent) else continue)
    }

    parents = generation.map(member => member.pid)
    found.push(generation)
  }

  found
}

// Says whether the child itself has exited. Exec.has_ended also waits for the rest of its tree.
pub fn has_exited(child: exec.ChildId) -> Bool {
  Exec.has_ended(child) or look_at(Exec.pid(child))?.state == :exited
}

// Returns none if the process has gone, or is hidden from this user.
fn look_at(pid: Int) -> Sighting? {
  line = io.read("/proc/{pid}/stat") catch _ { return none }

  // The program's name, which is in brackets, may have any bytes. See proc_pid_stat(5).
  fields = (try line.cut_last(')').1).words().list()
  Sighting {
    member: Member { pid, start_time: try (try fields.get(19)).to_int() },
    parent: try fields[1].to_int(),
    group: try fields[2].to_int(),
    state: if fields[0] == "R" { :active } else if fields[0] == "Z" { :exited } else { :other },
  }
}

// Returns false if the process has gone, or is another user's.
fn Member.send(self, signal: SignalKind) -> Bool {
  ProcessControl.signal_exact(@pid, @start_time, signal) is :done
}
