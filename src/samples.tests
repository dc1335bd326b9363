// Lab files and ledgers for the tests.
import json
import ./lab { Lab }
import ./ledger { Ledger, Outcome, Saved }

// One setting of a lab file. Its equipment has its own name, unless `on` names some.
pub fn entry(
  name: Str,
  needs: [Text] = [],
  on: [Text] = [],
  lifetime: Str = "1h",
  more: Str = "",
) -> Text {
  equipment: List<Text> = if on.is_empty() { [name] } else { copy on }
  """
    \{"name": "{name}", "needs": {json.encode(needs)}, "equipment": {json.encode(equipment)},
     "lifetime": "{lifetime}", "initial": "0", "check": "check {name}", "tune": "tune {name}"{more}}
    """
}

pub fn lab_file(entries: [Text]) -> Text { "\{\"settings\": [{entries.join(",")}]}" }

pub fn lab_of(entries: [Text]) -> Lab {
  lab.parse(lab_file(entries)) catch e { panic("{e.reason}") }
}

// Three settings, each of which needs the one before: readout is 0, pulse is 1 and gate is 2.
pub fn chain() -> List<Text> {
  [entry("readout"), entry("pulse", ["readout"]), entry("gate", ["pulse"])]
}

pub fn starting_at(initial: Int, setting: Str) -> Text { setting.replace(`"0"`, "\"{initial}\"") }

pub fn biased_lab(bias: Int, q1: Int = 0) -> List<Text> {
  [starting_at(bias, entry("bias")), entry("q0", ["bias"]), starting_at(q1, entry("q1"))]
}

pub const start = Moment.epoch() + 1000h

// Enters an outcome as if its job had started and ended at `now`.
pub fn finish(edit book: Ledger, lab: Lab, id: Size, outcome: Outcome, now: Moment = start) {
  book.enter(lab, id, book.step, outcome, now)
}

// A ledger in which every setting passed its check at `start`.
pub fn all_passed(lab: Lab) -> Ledger {
  var book = Ledger.open(lab, Saved.empty())
  for id in 0..lab.settings.size { finish(edit book, lab, id, :checked(:pass)) }
  book
}
