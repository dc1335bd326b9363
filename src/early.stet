// How an experiment asks the keeper to check a setting early, and when it gives up on that.
//
// An ask is a mark on the setting's value lock, so it takes only leave to read, and goes however
// the experiment ends. Its position names the finding to renew, so it's good for just one check.
//
// An ask is standing until that check is done, and then it's answered. One of these follows:
// - The experiment starts, or comes to wait for something other than checks (`withdraw`). The check
//   doesn't count.
// - The experiment loses its turn while the check is still good enough for it (`put_off`). The
//   check doesn't count either.
// - The experiment has to ask for the same setting again (`ask`). The check counts as too slow.
import io
import ./folder { LabFolder }
import ./lab { Lab }
import ./ledger { Ledger }
import ./line { Place }
import ./locks
import ./marks
import ./request { Checks, Request }

const max_slow_checks = 3

pub data ChecksTakeTooLong { name: Text }

// Each of a setting's jobs begins at a later step than the last.
fn byte_for(ledger: Ledger, id: Size) -> Int {
  marks.early_check(ledger.records[id].finding?.began else 0)
}

// An experiment's asks, by the setting's name, and the times of its last two looks at the lab.
pub type Asks {
  folder: LabFolder,
  request: Request,
  standing: Map<Text, (Int, io.File)> = Map(),
  answered: Set<Text> = Set(),
  too_slow: Map<Text, Int> = Map(),
  this_look: Moment,
  previous_look: Moment,
}

pub fn Asks.new(folder: LabFolder, request: Request) -> Asks {
  now = Clock.now()
  Asks { folder, request, this_look: now, previous_look: now }
}

pub fn Asks.begin_look(edit self) { @previous_look = replace(edit @this_look, Clock.now()) }

pub fn Asks.is_waiting(self) -> Bool { not @standing.is_empty() }

// Says whether no check is on its way, so that the experiment can't start unless it asks.
pub fn Asks.are_needed(self, checks: Checks) -> Bool { checks.due.is_empty() and not @is_waiting() }

// Call this when checks aren't what keeps the experiment waiting.
pub fn Asks.withdraw(edit self) {
  @standing.clear()
  @answered.clear()
}

pub fn Asks.note_answers(edit self, lab: Lab, ledger: Ledger) {
  var unanswered = Set<Text>()
  for id, setting in lab.settings {
    (byte, _) = @standing.get(setting.name) else continue
    if byte == byte_for(ledger, id) {
      _ = unanswered.add(setting.name)
    } else {
      _ = @answered.add(setting.name)
    }
  }

  @standing.retain((name, _) => unanswered.has(name))
}

pub fn Asks.ask(edit self, lab: Lab, ledger: Ledger, ids: [Size]) {
  for id in ids {
    name = lab.settings[id].name
    byte = byte_for(ledger, id)
    if @answered.swap_remove(name) {
      @too_slow.increment(name)
      if @too_slow[name] == max_slow_checks { fail ChecksTakeTooLong { name } }
    }

    file = locks.find(@folder, :reading(name)) else continue
    locks.mark(file.handle, file.name, byte)
    @standing[name] = (byte, file)
  }
}

// Call this at each look at which the experiment lacks only checks, but asks for none.
pub fn Asks.put_off(edit self, lab: Lab, ledger: Ledger, place: Place, checks: Checks) {
  if @answered.is_empty() or not @has_lost_turn(lab, place, checks) { return }
  for id in @request.relies_on(lab) {
    if @was_good_enough(lab, ledger, id) { _ = @answered.swap_remove(lab.settings[id].name) }
  }
}

// The experiment has lost its turn if it needs to ask but may not, if another experiment has its
// equipment, or if an earlier one has that of a check which it lacks. Rule 5: a later one there is
// no excuse, since those could keep its checks apart for ever.
fn Asks.has_lost_turn(self, lab: Lab, place: Place, checks: Checks) -> Bool {
  @are_needed(checks)
    or lab.equipment_of(lab.settings_in(@request.parts))
      .any(name => line.has_experiment(@folder, name))
    or lab.equipment_of(checks.due + checks.early).any(name => place.has_earlier_user(name))
}

// Says whether the setting's latest check would have lasted to the end of a start at the previous
// look. The turn may have been lost at any time since then.
fn Asks.was_good_enough(self, lab: Lab, ledger: Ledger, id: Size) -> Bool {
  ledger.records[id].finding is some(finding)
    and finding.at + lab.settings[id].lifetime - @previous_look > (@request.length else 0s)
}

// Returns the settings that experiments want checked. The notice spares the keeper a look at each.
pub fn asked_for(folder: LabFolder, lab: Lab, ledger: Ledger) -> Set<Size> {
  var ids = Set<Size>()
  if not line.is_posted(folder, :checks_wanted) { return ids }
  for id, setting in lab.settings {
    file = locks.find(folder, :reading(setting.name)) else continue
    if locks.is_marked(file, byte_for(ledger, id), 1) { _ = ids.add(id) }
  }

  ids
}
