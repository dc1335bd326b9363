import ./freshness
import ./samples { all_passed, chain, entry, finish, lab_of, start }

test "a tuning whose value passes the check makes a new version" {
  lab = lab_of(chain())
  var book = all_passed(lab)
  finish(edit book, lab, 1, :tuned("5.1", :pass))
  expect book.records.map(record => (record.value, record.version))
    == [("0", 0), ("5.1", 1), ("0", 0)]
}

test "any other end of a tuning leaves the value and the version" {
  lab = lab_of(chain())
  var book = all_passed(lab)
  finish(
    edit book,
    lab,
    1,
    each(Outcome.tuned("5.1", :off), :tuned("5.1", :nonsense), :failed("killed")),
  )
  expect book.records[1].value == "0" and book.records[1].version == 0
  expect book.records[1].finding?.conclusion is some(:failed(_))
}

test "nonsense is traced down through the prerequisites, as far as the tuning" {
  lab = lab_of(chain())
  var book = all_passed(lab)
  finish(edit book, lab, 2, :checked(:nonsense))
  expect book.records.map(record => record.suspicion is not none) == [false, true, false]
  finish(edit book, lab, 1, :checked(:nonsense))
  expect book.records.map(record => record.suspicion is not none) == [true, false, false]
  finish(edit book, lab, 0, :checked(:off))
  finish(edit book, lab, 0, :tuned("7", :pass))
  expect book.records[0].finding?.traced_from == "gate"

  finish(edit book, lab, 0, :checked(:off))
  expect book.records[0].finding?.traced_from is none
}

test "a check that began before the nonsense doesn't lift the doubt" {
  lab = lab_of(chain())
  var book = all_passed(lab)
  began = book.step
  finish(edit book, lab, 2, :checked(:nonsense))
  book.enter(lab, 1, began, :checked(:pass), start)
  expect book.records[1].suspicion is not none
}

test "records read back as they were saved" (outcomes: List<(u8, Outcome)>) {
  lab = lab_of(chain())
  var book = all_passed(lab)
  for (id, outcome) in outcomes { finish(edit book, lab, id % 3, outcome) }
  saved = json.decode<Saved>(json.encode(book.to_saved(lab)))
  expect Ledger.open(lab, saved).records == book.records
}

test "an edited check, prerequisite or equipment list voids the finding, and keeps the tuned value" {
  lab = lab_of([entry("a"), entry("b")])
  var book = all_passed(lab)
  finish(edit book, lab, 1, :tuned("7", :pass))
  edited = each(entry("b").replace("check b", "test b"), entry("b", ["a"]), entry("b", on: ["awg"]))
  records = Ledger.open(lab_of([entry("a"), edited]), book.to_saved(lab)).records
  expect records[0] == book.records[0]
  expect records[1].finding is none and records[1].changed > book.step
  expect records[1].value == "7" and records[1].version == 1
}

test "an edited initial value only matters until the first tuning" {
  lab = lab_of([entry("a"), entry("b")])
  var book = all_passed(lab)
  finish(edit book, lab, 1, :tuned("7", :pass))
  edited = lab_of([entry("a"), entry("b")].map(text => text.replace(`"0"`, `"3"`)))
  records = Ledger.open(edited, book.to_saved(lab)).records
  expect records[0].value == "3" and records[0].finding is none
  expect records[1] == book.records[1]
}

test "a setting that leaves the lab file and comes back has its tuned value" {
  full = lab_of([entry("a"), entry("b")])
  short = lab_of([entry("a")])
  var book = all_passed(full)
  finish(edit book, full, 1, :tuned("7", :pass))
  saved = Ledger.open(short, book.to_saved(full)).to_saved(short)
  expect Ledger.open(full, saved).records[1].value == "7"
}

test "only passing checks outlast a restart" {
  lab = lab_of(chain())
  var book = all_passed(lab)
  finish(edit book, lab, 1, each(Outcome.checked(:off), :checked(:nonsense), :failed("killed")))
  book.forget_bad_findings()
  expect book.records.map(record => record.finding is not none) == [true, false, true]
}

test "listing the same prerequisites and equipment in another order isn't a change" {
  lab = lab_of([entry("a"), entry("b"), entry("c", ["a", "b"], on: ["awg", "adc"])])
  book = all_passed(lab)
  shuffled = lab_of([entry("b"), entry("a"), entry("c", ["b", "a"], on: ["adc", "awg"])])
  expect Ledger.open(shuffled, book.to_saved(lab)).to_saved(shuffled).settings
    == book.to_saved(lab).settings
}

test "a value that's set by hand is the next version, and unchecked, whatever was found before" (
  outcomes: List<(u8, Outcome)>,
) {
  lab = lab_of(chain())
  var book = all_passed(lab)
  for (id, outcome) in outcomes { finish(edit book, lab, id % 3, outcome) }
  was = book.records[1]
  value = each(was.value, "by hand")
  after = Ledger.open(lab, book.to_saved(lab).with_value(lab, 1, value))
  expect after.records[1].value == value and after.records[1].version == was.version + 1
  expect after.records[0] == book.records[0] and after.records[2] == book.records[2]
  expect freshness.assess(lab, after, start).map(standing => standing.condition)[1..]
    == [:unchecked, :outdated]
}

test "setting a value by hand brings in none of the lab file's edits to other settings" {
  lab = lab_of([entry("a"), entry("edited"), entry("removed")])
  before = all_passed(lab).to_saved(lab)
  edited = lab_of([entry("a"), entry("edited").replace(`"0"`, `"3"`), entry("added")])
  var after = before.with_value(edited, 0, "7").settings
  expect after["a"].value == "7"
  after["a"] = before.settings["a"]
  expect after == before.settings
}
