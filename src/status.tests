import ./ledger { Outcome }
import ./samples { all_passed, chain, entry, finish, lab_of, start }

const in_qubit = `, "part": "qubit"`

test "a part is ready until the first expiry among all that it rests on" {
  lab = lab_of([
    entry("amplifier", lifetime: "30m"),
    entry("frequency", lifetime: "2h", more: in_qubit),
    entry("pulse", ["amplifier"], more: in_qubit),
    entry("drag", lifetime: "3h", more: in_qubit),
  ])

  status = Status.new(lab, all_passed(lab), start)
  expect status.parts["qubit"] == PartStatus { ready: true, ready_until: start + 30m, reason: none }
  expect status.settings["frequency"].ready_until == start + 2h
}

test "one bad setting makes its part unready, and leaves the others" {
  lab = lab_of([entry("a", more: in_qubit), entry("b", more: in_qubit), entry("other")])
  var book = all_passed(lab)
  bad: Size = each(0, 1)
  finish(edit book, lab, bad, :checked(:off))
  status = Status.new(lab, book, start)
  reason = "{lab.settings[bad].name} is off, and needs tuning"
  expect status.parts["qubit"] == PartStatus { ready: false, ready_until: none, reason }
  expect status.parts["other"].ready
}

test "the reason follows an investigation down to the setting that drifted" {
  lab = lab_of(chain())
  var book = all_passed(lab)
  finish(edit book, lab, 2, :checked(:nonsense))
  expect Status.new(lab, book, start).parts["gate"].reason
    == "pulse is in doubt, since gate returned nonsense"
  finish(edit book, lab, 1, :checked(:nonsense))
  finish(edit book, lab, 0, :checked(:off))
  expect Status.new(lab, book, start).parts["gate"].reason
    == "readout is off, and needs tuning (traced from gate)"
}

data Event { id: u8, outcome: Outcome, minutes_later: u8 }

test "ready_until is exactly when a part stops being ready, if nothing more is done" (
  events: List<Event>,
) {
  lab = lab_of([
    entry("a", lifetime: "9h"),
    entry("b", ["a"], lifetime: "5h", more: in_qubit),
    entry("c", lifetime: "7h", more: in_qubit),
  ])
  var book = all_passed(lab), now = start
  for event in events {
    now += 1m * event.minutes_later
    finish(edit book, lab, event.id % 3, event.outcome, now)
    for name, part in Status.new(lab, book, now).parts {
      expect part.ready == (part.ready_until is not none) and part.ready == (part.reason is none)
      until = part.ready_until else continue
      expect Status.new(lab, book, until - 1us).parts[name].ready
      expect not Status.new(lab, book, until).parts[name].ready
    }
  }
}

test "the tables give each part and each setting its own readiness" {
  lab = lab_of([
    entry("a", more: in_qubit),
    entry("b", more: in_qubit),
    entry("other", lifetime: "2h"),
  ])
  var book = all_passed(lab)
  finish(edit book, lab, 0, :tuned("7", :pass), start + 5m)
  finish(edit book, lab, 1, :checked(:off))
  status = Status.new(lab, book, start + 10m)
  expect status.settings["a"].checked_at == start + 5m
  expect status.tables(["other", "qubit"]) == """
    PART   READY
    other  yes, for 1h50m0s
    qubit  no: b is off, and needs tuning

    SETTING  VERSION  VALUE  READY
    a        1        7      yes, for 55m0s
    b        0        0      no: b is off, and needs tuning
    other    0        0      yes, for 1h50m0s

    """
}

test "a lifetime that outlasts the calendar is ready until its end, in a file that can be read" {
  lab = lab_of([entry("a", lifetime: "30000y")])
  status = Status.new(lab, all_passed(lab), start)
  expect status.parts["a"].ready_until == Moment.checked_from_micros(1 << 59)
  expect json.decode<Status>(json.encode(status)) == status
}
