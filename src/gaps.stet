// Decides whether an experiment fits in a gap, from a survey of the line (src/line.stet).

// The tickets below this one are for the keeper's jobs.
pub const first_experiment = 1 << 32

// Work that holds this equipment back.
pub data Waiter { ticket: Size, equipment: List<Text> }

// The keeper's jobs are never held back, even by each other.
fn Waiter.can_be_held_back(self) -> Bool { @ticket >= first_experiment }

// `waiters` are in the order of their tickets. `stated_ends` has each piece that's in use by an
// experiment with a length, in milliseconds of uptime.
pub data Survey { waiters: List<Waiter>, stated_ends: Map<Text, Size> }

// Says whether all the work that holds this equipment back expects to wait until `ends`.
pub fn Survey.has_gap(self, equipment: Set<Text>, ends: Int) -> Bool {
  busy = Set.of(@stated_ends.keys().filter(name => ends <= @stated_ends[name]))
  waits = @who_waits_for(busy)
  for at, waiter in @waiters {
    if not waits[at] and waiter.equipment.any(name => equipment.has(name)) { return false }
  }

  true
}

// Says of each waiter whether it needs a busy piece, or is held back by work that waits for one.
fn Survey.who_waits_for(self, busy: Set<Text>) -> List<Bool> {
  var waits = List<Bool>(), held = Set<Text>()
  for waiter in @waiters {
    does_wait =
      waiter.equipment.any(name => busy.has(name) or (waiter.can_be_held_back() and held.has(name)))
    if does_wait { held.extend(waiter.equipment) }
    waits.push(does_wait)
  }

  waits
}
