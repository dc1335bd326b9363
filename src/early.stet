// How an experiment asks the keeper to check a setting early.
//
// An ask is a mark on the setting's value lock, so it takes only leave to read, and goes however
// the experiment ends. Its position names the finding to renew, so it's good for just one check.
import io
import ./folder { LabFolder }
import ./lab { Lab }
import ./ledger { Ledger }
import ./line
import ./locks

const max_slow_checks = 3

pub data ChecksTakeTooLong { name: Text }

// Each of a setting's jobs begins at a later step than the last. Byte 0 is left to src/locks.stet.
fn byte_for(ledger: Ledger, id: Size) -> Int { 1 + (ledger.records[id].finding?.began else 0) }

// An experiment's asks, by the setting's name. An `answered` one was too slow if it has to be made
// again, unless it has been excused by then.
pub type Asks {
  standing: Map<Text, (Int, io.File)> = Map(),
  answered: Set<Text> = Set(),
  too_slow: Map<Text, Int> = Map(),
}

pub fn Asks.new() -> Asks { Asks {} }

pub fn Asks.is_waiting(self) -> Bool { not @standing.is_empty() }

pub fn Asks.has_answers(self) -> Bool { not @answered.is_empty() }

// Call this when checks aren't what keeps the experiment waiting.
pub fn Asks.withdraw(edit self) {
  @standing.clear()
  @answered.clear()
}

pub fn Asks.excuse(edit self, name: Str) { _ = @answered.swap_remove(name) }

pub fn Asks.drop_answered(edit self, lab: Lab, ledger: Ledger) {
  var unanswered = Set<Text>()
  for id, setting in lab.settings {
    (byte, _) = @standing.get(setting.name) else continue
    if byte == byte_for(ledger, id) {
      _ = unanswered.add(setting.name)
    } else {
      _ = @answered.add(setting.name)
    }
  }

  @standing.retain((name, _) => unanswered.has(name))
}

pub fn Asks.ask(edit self, folder: LabFolder, lab: Lab, ledger: Ledger, ids: [Size]) {
  for id in ids {
    name = lab.settings[id].name
    byte = byte_for(ledger, id)
    if @answered.swap_remove(name) {
      @too_slow.increment(name)
      if @too_slow[name] == max_slow_checks { fail ChecksTakeTooLong { name } }
    }

    file = locks.find(folder, :reading(name)) else continue
    locks.mark(file.handle, file.name, byte)
    @standing[name] = (byte, file)
  }
}

// Returns the settings that experiments want checked. The notice spares the keeper a look at each.
pub fn asked_for(folder: LabFolder, lab: Lab, ledger: Ledger) -> Set<Size> {
  var ids = Set<Size>()
  if not line.is_posted(folder, :checks_wanted) { return ids }
  for id, setting in lab.settings {
    file = locks.find(folder, :reading(setting.name)) else continue
    if locks.is_marked(file, byte_for(ledger, id), 1) { _ = ids.add(id) }
  }

  ids
}
