// Decides when an experiment may use held-back equipment, from a survey of the line
// (src/line.stet).

// The tickets below this one are for the keeper's jobs.
pub const first_experiment = 1 << 32

// Work that holds this equipment back.
pub data Waiter { ticket: Size, equipment: List<Text> }

fn Waiter.needs_any_of(self, pieces: Set<Text>) -> Bool { @equipment.any(name => pieces.has(name)) }

// The keeper's jobs are never held back, even by each other.
fn Waiter.can_be_held_back(self) -> Bool { @ticket >= first_experiment }

// `waiters` are in the order of their tickets. For each piece that an experiment is using, `users`
// has its ticket, and `stated_ends` has its end in milliseconds of uptime, if it has a length.
pub data Survey {
  waiters: List<Waiter>,
  stated_ends: Map<Text, Size> = Map(),
  users: Map<Text, Size> = Map(),
}

// Says whether all the work that holds this equipment back expects to wait until `ends`.
pub fn Survey.has_gap(self, equipment: Set<Text>, ends: Int) -> Bool {
  busy = Set.of(@stated_ends.keys().filter(name => ends <= @stated_ends[name]))
  waits = @who_waits_for(busy)
  for at, waiter in @waiters {
    if not waits[at] and waiter.needs_any_of(equipment) { return false }
  }

  true
}

// Says whether early checks may use this equipment. They go before all experiments, so they'd keep
// one that holds it back waiting for ever, unless that's still waiting for one that came before it.
pub fn Survey.allows_early_checks(self, equipment: Set<Text>) -> Bool {
  for at, waiter in @waiters {
    if not waiter.can_be_held_back() or not waiter.needs_any_of(equipment) { continue }
    busy = Set.of(@users.keys().filter(name => @users[name] < waiter.ticket))
    if not @who_waits_for(busy)[at] { return false }
  }

  true
}

// Says of each waiter whether it needs a busy piece, or is held back by work that waits for one.
fn Survey.who_waits_for(self, busy: Set<Text>) -> List<Bool> {
  var waits = List<Bool>(), held = Set<Text>()
  for waiter in @waiters {
    does_wait =
      waiter.needs_any_of(busy) or (waiter.can_be_held_back() and waiter.needs_any_of(held))
    if does_wait { held.extend(waiter.equipment) }
    waits.push(does_wait)
  }

  waits
}
