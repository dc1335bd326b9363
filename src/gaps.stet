// Decides when an experiment may use held-back equipment, from a survey of the line
// (src/line.stet).
import ./marks { first_experiment }

// Work that holds this equipment back.
pub data Waiter { ticket: Size, equipment: List<Text> }

fn Waiter.needs_any_of(self, pieces: Set<Text>) -> Bool { @equipment.any(name => pieces.has(name)) }

// The keeper's jobs are never held back, even by each other.
fn Waiter.can_be_held_back(self) -> Bool { @ticket >= first_experiment }

// A running experiment. `has_passed` says that it took the piece while that was held back.
pub data User { ticket: Size, has_passed: Bool = false }

// `waiters` are in the order of their tickets. For each piece that an experiment is using, `users`
// has that experiment, and `stated_ends` has its end in milliseconds of uptime, if it has a length.
pub data Survey {
  waiters: List<Waiter>,
  stated_ends: Map<Text, Size> = Map(),
  users: Map<Text, User> = Map(),
}

// The waiter at this position needs a piece whose stated end is no sooner than `until`, or is held
// back by work that expects to wait that long.
spec fn Survey.expects_to_wait(self, at: Int, until: Int) -> Bool {
  claim if result {
    any _, end in @stated_ends { until <= end }
  }

  decreases max(at, 0)

  0 <= at < @waiters.size and any name in @waiters[at].equipment {
    (@stated_ends.get(name) is some(end) and until <= end)
      or (@waiters[at].ticket >= first_experiment and any ahead in 0..at {
        @waiters[ahead].equipment.has(name) and @expects_to_wait(ahead, until)
      })
  }
}

// Says whether all the work that holds this equipment back expects to wait until `ends`.
pub fn Survey.has_gap(self, equipment: Set<Text>, ends: Int) -> Bool {
  claim result == every at, waiter in @waiters {
    every name in waiter.equipment {
      if equipment.has(name) { @expects_to_wait(at, ends) }
    }
  }

  // Whoever passes waiting work ends by the time that a running experiment has already stated, so
  // filling gaps can't go on for ever.
  claim every waiter in @waiters {
    every name in waiter.equipment {
      if result and equipment.has(name) {
        any _, end in @stated_ends { ends <= end }
      }
    }
  }

  busy = Set.of(@stated_ends.keys().filter(name => ends <= @stated_ends[name]))
  waits = @who_waits_for(busy)
  for at, waiter in @waiters {
    if not waits[at] and waiter.needs_any_of(equipment) { return false }
  }

  true
}

// Says whether this equipment is held back only by keeper's jobs that wait for experiments which
// came after `held_since`, and before those jobs did. Two such jobs could otherwise hold it by
// turns, for as long as experiments keep coming.
pub fn Survey.is_held_only_by_latecomers(self, equipment: Set<Text>, held_since: Size) -> Bool {
  // This never lets an experiment pass another.
  claim every waiter in @waiters {
    every name in waiter.equipment {
      if result and equipment.has(name) { waiter.ticket < first_experiment }
    }
  }

  late = Set.of(
    @users.keys().filter(name => held_since < @users[name].ticket and not @users[name].has_passed)
  )
  @waiters.all(waiter => {
    not waiter.needs_any_of(equipment)
      or (not waiter.can_be_held_back() and waiter.needs_any_of(late))
  })
}

// Says whether early checks may use this equipment. They go before all experiments, so they'd keep
// one that holds it back waiting for ever, unless that's still waiting for one that came before it.
pub fn Survey.allows_early_checks(self, equipment: Set<Text>) -> Bool {
  for at, waiter in @waiters {
    if not waiter.can_be_held_back() or not waiter.needs_any_of(equipment) { continue }
    busy = Set.of(@users.keys().filter(name => @users[name].ticket < waiter.ticket))
    if not @who_waits_for(busy)[at] { return false }
  }

  true
}

// Says of each waiter whether it needs a busy piece, or is held back by work that waits for one.
fn Survey.who_waits_for(self, busy: Set<Text>) -> List<Bool> {
  claim result.size == @waiters.size
  claim every until: Int {
    if @are_busy_until(busy, until) {
      every at, does_wait in result { does_wait == @expects_to_wait(at, until) }
    }
  }

  var waits = List<Bool>(), held = Set<Text>()
  for at, waiter in @waiters {
    invariant waits.size == at
    invariant every name: Text {
      held.has(name) == any ahead in 0..at { waits[ahead] and @waiters[ahead].equipment.has(name) }
    }

    does_wait =
      waiter.needs_any_of(busy) or (waiter.can_be_held_back() and waiter.needs_any_of(held))
    if does_wait { held.extend(waiter.equipment) }
    waits.push(does_wait)
  }

  waits
}

spec fn Survey.are_busy_until(self, busy: Set<Text>, until: Int) -> Bool {
  every name: Text {
    busy.has(name) == (@stated_ends.get(name) is some(end) and until <= end)
  }
}
