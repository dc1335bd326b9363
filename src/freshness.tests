import ./ledger { Saved }
import ./samples { all_passed, chain, entry, finish, lab_of, start }

fn conditions(lab: Lab, book: Ledger, now: Moment = start) -> List<Condition> {
  assess(lab, book, now).map(standing => standing.condition)
}

test "a setting that was never checked isn't fresh" {
  lab = lab_of(chain())
  expect conditions(lab, Ledger.open(lab, Saved.empty())) == [:unchecked, :unchecked, :unchecked]
}

test "a pass lasts for exactly the lifetime, and not if the clock is set back before it" {
  lab = lab_of([entry("a", lifetime: "10m")])
  book = all_passed(lab)
  expect conditions(lab, book, each(start, start + 10m - 1us)) == [:fresh]
  expect conditions(lab, book, each(start + 10m, start + 1000000h, start - 1us)) == [:expired]
}

test "a change outdates everything above it, even in the same instant" {
  lab = lab_of(chain() + [entry("other")])
  var book = all_passed(lab)
  finish(edit book, lab, 0, :tuned("7", :pass))
  expect conditions(lab, book) == [:fresh, :outdated, :outdated, :fresh]
  finish(edit book, lab, 1, :checked(:pass))
  expect conditions(lab, book) == [:fresh, :fresh, :outdated, :fresh]
}

test "a check that began before a change doesn't count, though it ended after it" {
  lab = lab_of(chain())
  var book = all_passed(lab)
  began = book.step
  finish(edit book, lab, 0, :tuned("7", :pass))
  book.enter(lab, 1, began, :checked(:pass), start + 1s)
  expect conditions(lab, book, start + 1s)[1] == :outdated
}

test "an expired prerequisite holds up what's above it, but only until it passes again" {
  lab = lab_of([entry("a", lifetime: "1m"), entry("b", ["a"]), entry("c", ["b"])])
  var book = all_passed(lab)
  later = start + 5m
  expect assess(lab, book, later).map(standing => standing.waits_for) == [none, 0, 1]
  finish(edit book, lab, 0, :checked(:pass), later)
  expect assess(lab, book, later).all(standing => standing.is_ready())
}

test "nonsense makes a fresh prerequisite suspect" {
  lab = lab_of(chain())
  var book = all_passed(lab)
  finish(edit book, lab, 2, :checked(:nonsense))
  expect conditions(lab, book) == [:fresh, :suspected, :nonsense]
}

test "a failure rests until it's time to retry, or a prerequisite changes" {
  lab = lab_of(chain())
  var book = all_passed(lab)
  finish(edit book, lab, 1, :failed("killed"))
  expect conditions(lab, book, start + 14m)[1] == :failed
  expect conditions(lab, book, each(start + 15m, start - 1us))[1] == :retry_due
  finish(edit book, lab, 0, :tuned("7", :pass))
  expect conditions(lab, book)[1] == :outdated
}
