import ./ledger { Outcome }
import ./samples { all_passed, chain, entry, finish, lab_of, start }

const in_qubit = `, "part": "qubit"`

test "a part is ready until the first expiry among all that it rests on" {
  lab = lab_of([
    entry("amplifier", lifetime: "30m"),
    entry("frequency", lifetime: "2h", more: in_qubit),
    entry("pulse", ["amplifier"], more: in_qubit),
    entry("drag", lifetime: "3h", more: in_qubit),
  ])

  status = Status.new(lab, all_passed(lab), start)
  expect status.parts["qubit"] == PartStatus { ready: true, ready_until: start + 30m, reason: none }
  expect status.settings["frequency"].ready_until == start + 2h
}

test "one bad setting makes its part unready, and leaves the others" {
  lab = lab_of([entry("a", more: in_qubit), entry("b", more: in_qubit), entry("other")])
  var book = all_passed(lab)
  bad: Size = each(0, 1)
  finish(edit book, lab, bad, :checked(:off))
  status = Status.new(lab, book, start)
  reason = "{lab.settings[bad].name} is off, and needs tuning"
  expect status.parts["qubit"] == PartStatus { ready: false, ready_until: none, reason }
  expect status.parts["other"].ready
}

test "the reason follows an investigation down to the setting that drifted" {
  lab = lab_of(chain())
  var book = all_passed(lab)
  finish(edit book, lab, 2, :checked(:nonsense))
  expect Status.new(lab, book, start).parts["gate"].reason
    == "pulse is in doubt, since gate returned nonsense"
  finish(edit book, lab, 1, :checked(:nonsense))
  finish(edit book, lab, 0, :checked(:off))
  expect Status.new(lab, book, start).parts["gate"].reason
    == "readout is off, and needs tuning (traced from gate)"
}

data Event { id: u8, outcome: Outcome, minutes_later: u8 }

test "ready_until is exactly when a part stops being ready, if nothing more is done" (
  events: List<Event>,
) {
  lab = lab_of([
    entry("a", lifetime: "9h"),
    entry("b", ["a"], lifetime: "5h", more: in_qubit),
    entry("c", lifetime: "7h", more: in_qubit),
  ])
  var book = all_passed(lab), now = start
  for event in events {
    now += 1m * event.minutes_later
    finish(edit book, lab, event.id % 3, event.outcome, now)
    for name, part in Status.new(lab, book, now).parts {
      expect part.ready == (part.ready_until is not none) and part.ready == (part.reason is none)
      until = part.ready_until else continue
      expect Status.new(lab, book, until - 1us).parts[name].ready
      expect not Status.new(lab, book, until).parts[name].ready
    }
  }
}
