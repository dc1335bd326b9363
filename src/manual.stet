// Sets a value by hand, while no keeper is running.
import system
import ./folder { KeeperIsRunning, LabFolder }
import ./lab { Value }
import ./locks
import ./status { Status }

pub type Refusal = unknown_setting(Text) | bad_value | keeper_is_running | in_use(Text)

// Returns the bytes that were typed as this argument, if they'll do as a value.
pub fn read_value(argument: Str) -> Value {
  text = system.raw_name_bytes(argument).into_text() else fail Refusal.bad_value
  Value.of(text) else fail Refusal.bad_value
}

// Returns the setting's new version.
pub fn set(folder: LabFolder, name: Str, value: Value) -> Size {
  lab = folder.load_lab()
  id = lab.settings.find_where(setting => setting.name == name)
    else fail Refusal.unknown_setting(name)

  _turn = folder.lock_for_set()
  _lab = folder.lock_for_keeper() catch KeeperIsRunning(_) { fail Refusal.keeper_is_running }

  // Rule 6: an experiment can outlast its keeper, so this takes the lock that a tuning would.
  _value = locks.try_take(folder, [:tuning(name)]) else fail Refusal.in_use(name)

  saved = folder.load_records().with_value(lab, id, value)

  // Rule 1: if this is killed just after the save, the status file mustn't still vouch for the
  // setting, or for those above it.
  var withdrawn = folder.load_ledger(lab)
  withdrawn.forget_finding(id)
  folder.save_status(Status.new(lab, withdrawn, Clock.now()))
  folder.save_records(saved)

  // The value has been saved, so a failure here mustn't look like a refusal.
  as_cleanup(
    () => folder.save_status(Status.new(lab, folder.load_ledger(lab), Clock.now()))
  ) catch _ {
    Log.line("calkeeper: {name} was set, but status.json couldn't be brought up to date")
  }

  saved.settings[name].version
}
