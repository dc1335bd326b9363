fn job(equipment: List<Text>) -> Waiter { Waiter { ticket: 1, equipment } }

fn experiment(equipment: List<Text>) -> Waiter { Waiter { ticket: first_experiment, equipment } }

// d0 is in use until 100, and d9 until 50.
fn fits(waiters: List<Waiter>, piece: Text, ends: Int) -> Bool {
  survey = Survey { waiters, stated_ends: Map.of_pairs([("d0", 100), ("d9", 50)]) }
  survey.has_gap(Set.of([piece]), ends)
}

test "a gap lasts until the last stated end on the waiting work's equipment, and a tie fits" {
  line: List<Waiter> = [each(job(["d9", "d0", "d1"]), experiment(["d9", "d0", "d1"]))]
  expect fits(line, "d1", 100) and not fits(line, "d1", 101)
}

test "an experiment has to fit the shortest wait of all that hold it back" {
  line: List<Waiter> = [job(["d0", "d1"]), job(["d9", "d1"])]
  expect fits(line, "d1", 50) and not fits(line, "d1", 51)
  expect not fits(line + [job(["d1", "d2"])], "d1", 1)
}

test "a wait passes down the line, but not up it" {
  line: List<Waiter> = [job(["d0", "d1"]), experiment(["d1", "d2"]), experiment(["d2", "d3"])]
  expect fits(line, "d3", 100) and not fits(line, "d3", 101)
  expect not fits([experiment(["d1", "d2"]), experiment(["d0", "d1"])], each("d1", "d2"), 1)
}

test "early checks pass a waiting experiment only while it waits for one that came before it" {
  (user, is_allowed) = each((first_experiment, true), (first_experiment + 9, false))
  waiter = Waiter { ticket: first_experiment + 5, equipment: ["d1", "dac"] }
  survey = Survey {
    waiters: [job(["d0", "d1"]), waiter],
    users: Map.of_pairs([(each("d0", "d1"), User { ticket: user })]),
  }

  expect survey.allows_early_checks(Set.of(["dac"])) == is_allowed
  expect survey.allows_early_checks(Set.of(["d0", "other"]))
}

// Each bit of a number stands for one of five pieces.
fn pieces(bits: u8) -> List<Text> {
  [0, 1, 2, 3, 4].filter(n => (bits >> n) % 2 == 1).map(n => "d{n}")
}

// How long a waiter expects to wait, in README.md's words and with no care for speed.
fn expected_wait(survey: Survey, at: Size) -> Int {
  waiter = survey.waiters[at]
  var until = waiter.equipment.filter_map(name => survey.stated_ends.get(name)).max() else -1
  for ahead in 0..at {
    if waiter.ticket >= first_experiment
        and survey.waiters[ahead].equipment.any(name => waiter.equipment.has(name)) {
      until = max(until, expected_wait(survey, ahead))
    }
  }

  until
}

test "gaps are as a plain model says, and filling one lengthens nobody's wait" (
  jobs: [u8; 2],
  experiments: [u8; 3],
  stated: [u8?; 5],
  wanted: u8,
  ends: u8,
) {
  waiters = jobs.map(bits => job(pieces(bits))) + experiments.map(bits => experiment(pieces(bits)))
  var survey = Survey { waiters, stated_ends: Map() }
  for n, end in stated { survey.stated_ends["d{n}"] = end else continue }

  equipment = Set.of(pieces(wanted).filter(name => not survey.stated_ends.has(name)))
  positions = List.filled_by(5, at => at)
  waits = positions.map(at => expected_wait(survey, at))
  holders = positions.filter(at => waiters[at].equipment.any(name => equipment.has(name)))
  has_gap = survey.has_gap(equipment, ends)
  expect has_gap == holders.all(at => ends <= waits[at])
  if has_gap {
    for name in equipment { survey.stated_ends[name] = ends }
    expect positions.map(at => expected_wait(survey, at)) == waits
  }
}
