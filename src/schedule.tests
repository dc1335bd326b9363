import ./ledger { Outcome, Saved, Verdict }
import ./samples { all_passed, chain, entry, finish, lab_of, start }

fn due(lab: Lab, book: Ledger, now: Moment = start) -> List<Text> {
  due_jobs(lab, book, now).map(job => "{job.action.name} {lab.settings[job.id].name}")
}

test "work begins with the settings that need nothing" {
  lab = lab_of(chain() + [entry("other")])
  expect due(lab, Ledger.open(lab, Saved.empty())) == ["check readout", "check other"]
  expect due(lab, all_passed(lab)).is_empty()
}

test "a tuning lets a check that was already due go first" {
  lab = lab_of([entry("a", on: ["awg"]), entry("b", on: ["awg"])])
  var book = all_passed(lab)
  finish(edit book, lab, 0, :checked(:off), start + 2h)
  expect due(lab, book, start + 2h) == ["check b", "tune a"]
}

test "after nonsense, a setting is tuned only when all its prerequisites have passed again" {
  lab = lab_of([entry("a"), entry("b"), entry("c", ["a", "b"])])
  var book = all_passed(lab)
  finish(edit book, lab, 2, :checked(:nonsense))
  expect due(lab, book) == ["check a", "check b"]
  finish(edit book, lab, 0, :checked(:pass))
  expect due(lab, book) == ["check b"]
  finish(edit book, lab, 1, :checked(:pass))
  expect due(lab, book) == ["tune c"]
}

test "a setting that's asked for is checked early if it's ready, after the jobs that are due" {
  lab = lab_of(chain() + [entry("other")])
  var book = all_passed(lab)
  finish(edit book, lab, 1, :checked(:off))
  expect due_jobs(lab, book, start, Set.of([0, 1, 2]))
    == [Job { id: 1, action: :tune }, Job { id: 0, action: :check, is_early: true }]
}

test "a job waits for shared equipment, and a tuning for the jobs that rely on it" {
  lab = lab_of(chain() + [entry("both", on: ["spare", "gate"]), entry("other")])
  var bench = Bench.new()
  _ = bench.start(lab, Job { id: 2, action: :check }, 0)
  expect not bench.has_room(lab, Job { id: 3, action: :check })
  expect not bench.has_room(lab, Job { id: 0, action: :tune })
  expect bench.has_room(lab, Job { id: 0, action: :check })
  expect bench.has_room(lab, Job { id: 4, action: :tune })
  _ = bench.finish(2)
  expect bench.has_room(lab, Job { id: each(0, 3), action: :tune })
}

// A model of a lab's physics. A setting that has drifted is off, and makes nonsense of every check
// above it. Tuning mends it, if nothing below it has drifted.
type World { lab: Lab, book: Ledger, bench: Bench, drifted: Set<Size>, tuned: List<Size> = [] }

data Plan { needs: u8, equipment: u8, has_drifted: Bool }

// Each bit of `needs` picks an earlier setting. The last setting needs all that nothing else needs.
fn lab_from(plans: [Plan]) -> Lab {
  var entries = List<Text>(), tops = List<Text>()
  for id, plan in plans {
    needs = List
      .filled_by(id, i => i)
      .filter(below => (plan.needs >> below) % 2 == 1)
      .map(below => "s{below}")
    entries.push(entry("s{id}", needs, on: ["e{plan.equipment % 4}", "e{plan.equipment / 64}"]))
    tops = tops.filter(name => not needs.has(name)) + ["s{id}"]
  }

  lab_of(entries + [entry("top", tops, lifetime: "1m")])
}

fn World.has_drift_below(self, id: Size) -> Bool {
  @lab.settings[id].needs.any(need => @drifted.has(need) or @has_drift_below(need))
}

fn World.outcome(edit self, job: Job) -> Outcome {
  if job.action is :check {
    return :checked(
      if @has_drift_below(job.id) { :nonsense } else if @drifted.has(job.id) { :off } else { :pass }
    )
  }

  expect not @has_drift_below(job.id)

  // Later ones may instead be found by the checks that follow the first one's change.
  if @tuned.is_empty() { expect @book.records[job.id].finding?.traced_from == "top" }
  @tuned.push(job.id)
  _ = @drifted.swap_remove(job.id)
  :tuned("1", :pass)
}

// Starts all that can start, and ends one job at a time, until there's nothing to do.
fn World.settle(edit self, now: Moment, order: [u8]) {
  for turn in 0..1000 {
    for job in due_jobs(@lab, @book, now) {
      if @bench.has_room(@lab, job) { _ = @bench.start(@lab, job, @book.step) }
    }

    if @bench.running.is_empty() { return }
    choice = order[turn % order.size] % @bench.running.size
    ended = @bench.finish(@bench.running[choice].job.id)
    outcome = @outcome(ended.job)
    @book.enter(@lab, ended.job.id, ended.began, outcome, now)
  }

  panic("the work never ends")
}

test "one bad result is traced to exactly the settings that drifted" (
  plans: [Plan; 7],
  order: [u8; 5],
) {
  lab = lab_from(plans)
  drifted: List<Size> = List.filled_by(7, i => i).filter(id => plans[id].has_drifted).map(id => {
    lab.settings.find_where(setting => setting.name == "s{id}") else panic("it's in the lab")
  })

  var world = World { lab, book: all_passed(lab), bench: Bench.new(), drifted: Set.of(drifted) }
  world.settle(start + 2m, order)  // Only the top setting has expired.
  expect world.tuned.sorted() == drifted.sorted()
  expect freshness.assess(lab, world.book, start + 2m).all(standing => standing.is_ready())
}
