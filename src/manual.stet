// Sets a value by hand, while no keeper is running.
import system
import ./folder { KeeperIsRunning, LabFolder, OwnLab }
import ./lab { Lab, Value, depends_on }
import ./locks
import ./status { Status }

pub type Refusal = unknown_setting(Text) | bad_value | keeper_is_running | in_use(Text)

// Returns the bytes that were typed as this argument, if they'll do as a value.
pub fn read_value(argument: Str) -> Value {
  text = system.raw_name_bytes(argument).into_text() else fail Refusal.bad_value
  Value.of(text) else fail Refusal.bad_value
}

spec fn withdraws(status: Status, lab: Lab, name: Str) -> Bool {
  every id, setting in lab.settings {
    every below in 0..=id {
      if lab.settings[below].name == name and (below == id or depends_on(lab.settings, id, below)) {
        status.settings.get(setting.name) is some(entry)
          and not entry.ready
          and status.parts.get(setting.part) is some(part)
          and not part.ready
      }
    }
  }
}

// Returns the setting's new version.
pub fn set(take own: OwnLab, name: Str, value: Value) -> Size {
  // Rules 8 and 9: it saves the records at most once, with no change but the one that was asked
  // for. It succeeds just if that save does.
  claim OwnLab.save_records.calls.size <= 1
  claim before OwnLab.save_records(_, saved) {
    last LabFolder.load_records returned was and saved.is_set_from(was, name, value)
  }

  claim succeeds == (OwnLab.save_records returned _)

  // Rules 6 and 8: it reads them only once it has locked out keepers and experiments.
  claim before LabFolder.load_records {
    LabFolder.lock_for_keeper returned _
      and any locks.try_take(_, needs) returned some(_) { needs.has(:tuning(name)) }
  }

  // Rule 1: by the time of the save, the status file vouches neither for the setting nor for any
  // that rests on it.
  claim before OwnLab.save_records {
    last LabFolder.load_lab returned lab
      and last OwnLab.save_status(_, shown) returned _
      and withdraws(shown, lab, name)
  }

  claim never uses programs

  folder = own.folder
  lab = folder.load_lab()
  id = lab.settings.find_where(setting => setting.name == name)
    else fail Refusal.unknown_setting(name)

  _turn = folder.lock_for_set()
  _lab = folder.lock_for_keeper() catch KeeperIsRunning(_) { fail Refusal.keeper_is_running }

  // Rule 6: an experiment can outlast its keeper, so this takes the lock that a tuning would.
  _value = locks.try_take(folder, [:tuning(name)]) else fail Refusal.in_use(name)

  own.adopt_records()

  // Rule 1: if this is killed just after the save, the status file mustn't still vouch for the
  // setting, or for those above it.
  var withdrawn = folder.load_ledger(lab)
  withdrawn.forget_finding(id)
  own.save_status(Status.new(lab, withdrawn, Clock.now()))

  saved = folder.load_records().with_value(lab, id, value)
  own.save_records(saved)

  // The value has been saved, so a failure here mustn't look like a refusal.
  as_cleanup(() => own.save_status(Status.new(lab, folder.load_ledger(lab), Clock.now()))) catch _ {
    Log.line("calkeeper: {name} was set, but status.json couldn't be brought up to date")
  }

  saved.settings[name].version
}
