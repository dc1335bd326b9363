import ./freshness
import ./samples { all_passed, entry, finish, lab_of, start }

// The gate lasts an hour, but rests on a pulse that lasts ten minutes and a bias that lasts one.
fn stack() -> Lab {
  lab_of([
    entry("bias", lifetime: "1m"),
    entry("pulse", ["bias"], lifetime: "10m"),
    entry("gate", ["pulse"]),
    entry("other", lifetime: "1s"),
  ])
}

fn gate_for(length: Duration?) -> Request { Request { parts: ["gate"], length } }

test "a length has to end before the first expiry, at any depth, and a tie isn't enough" {
  lab = stack()
  book = all_passed(lab)
  expect gate_for(each(none, 1us, 50s - 1us)).obstacle(lab, book, start + 10s) is none
  expect gate_for(50s).obstacle(lab, book, start + 10s)
    == "bias runs out first, before the experiment would end"
  expect gate_for(50s).obstacle(lab, book, start + 1m) == "bias has outlived its last check"
}

test "the setting that's named is the one that runs out first, whatever its lifetime" {
  lab = stack()
  var book = all_passed(lab)
  finish(edit book, lab, 0, :checked(:pass), start + 550s)
  expect gate_for(55s).obstacle(lab, book, start + 560s)
    == "pulse runs out first, before the experiment would end"
}

test "a length that no check could cover is refused" {
  gate_for(each(none, 1m - 1us)).refuse_if_too_long(stack())
  expect gate_for(each(1m, 2h, forever)).refuse_if_too_long(stack()) fails TooLong {
    name: "bias",
    ..,
  }
}

test "an experiment is ready just if its part is ready both at its start and at its end" (
  checked: [u8; 3],
  begins: u8,
  length: u8,
) {
  lab = stack()
  var book = all_passed(lab)
  for id, at in checked { finish(edit book, lab, id, :checked(:pass), start + 3s * at) }
  now = start + 3s * checked[0] + 250ms * begins
  ends = now + 250ms * length
  expect (gate_for(ends - now).obstacle(lab, book, now) is none)
    == [now, ends].all(moment => freshness.assess(lab, book, moment)[2].is_ready())
}

test "the checks that are lacking are those that are due, and those that would expire too soon" {
  lab = stack()
  book = all_passed(lab)
  expect gate_for(each(none, 49s)).checks_lacking(lab, book, start + 10s) == Checks {}
  expect gate_for(50s).checks_lacking(lab, book, start + 10s) == Checks { early: [0] }
  expect gate_for(50s).checks_lacking(lab, book, start + 550s) == Checks { due: [0], early: [1] }
}

test "more than checks is lacking if a setting at any depth is off, nonsense or failed" {
  lab = stack()
  var book = all_passed(lab)
  id = each(0..4)
  finish(edit book, lab, id, each(:checked(:off), :checked(:nonsense), :failed("no signal")))
  lacking = gate_for(none).checks_lacking(lab, book, start + each(0s, 1h))
  expect (lacking is none) == (lab.settings[id].name != "other")
}
