// How the keeper and `set` write to a lab only while its files are still their own (rule 10).
//
// That takes two things, which every save looks at first:
// - LAB still leads to the folder that it led to at the start. LabFolder.top sees to that, so it
//   goes for every other use of the OwnLab's `folder` too.
// - records.json still has what this program read or last wrote.
part of folder

// Which of the two no longer holds.
pub type Replaced = folder | records

// `records` is what records.json held when this program adopted it, or last wrote it.
pub type OwnLab { pub readonly folder: LabFolder, records: List<u8>? = none }
  claim @folder.pinned is not none

// Pins the folder. No records.json is its own until `adopt_records`.
pub fn OwnLab.new(path: Path) -> OwnLab {
  pinned = io.stat(path) else fail io.error("{path}/lab.json", :missing)
  OwnLab { folder: LabFolder { path, pinned } }
}

// Call this once, with the keeper's lock held, and before the records are loaded.
pub fn OwnLab.adopt_records(edit self) {
  @records = file_changes.snapshot("{@folder.top()}/records.json").bytes
}

// A file call can fail just because the folder was replaced as it ran. So this fails with
// Replaced.folder if that has happened, and otherwise with the call's own error.
pub fn OwnLab.fail_with(self, error: io.Error) -> never {
  _ = @folder.top()
  fail error
}

// Fails unless the files are still this program's own. A records.json that's missing will do.
fn OwnLab.look_at_records(self) -> Snapshot {
  found = file_changes.snapshot("{@folder.top()}/records.json")
  if found.bytes is not none and found.bytes != @records { fail Replaced.records }
  found
}

// The file is replaced whole, so after a crash a value and its version are both old or both new.
pub fn OwnLab.save_records(edit self, saved: Saved) {
  claim before Snapshot.replace_if_unchanged(_, _, text) { is_file_of(text, saved) }
  claim if succeeds { Snapshot.replace_if_unchanged returned _ }

  // Rule 10: it replaces only its own records, and only what it has written becomes its own.
  claim before Snapshot.replace_if_unchanged(replaced) {
    replaced.bytes is none or replaced.bytes == old @records
  }

  claim @records == old @records
    or (last Snapshot.replace_if_unchanged(_, _, text) returned _ and @records == text)

  text = json.pretty(json.encode(saved)) + "\n"
  loop {
    found = @look_at_records()
    found.replace_if_unchanged(
      "{@folder.top()}/records.json",
      text,
    ) catch io.Error { reason: :changed, .. } {
      continue  // It may only have been removed.
    }

    break
  }

  @records = text.into_bytes()
}

pub fn OwnLab.save_ledger(edit self, lab: Lab, ledger: Ledger) {
  claim before Snapshot.replace_if_unchanged(_, _, text) {
    any saved: Saved { is_file_of(text, saved) and ledger.is_saved_in(lab, saved) }
  }

  claim if succeeds { Snapshot.replace_if_unchanged returned _ }

  @save_records(ledger.to_saved(lab))
}

pub fn OwnLab.save_status(self, status: Status) {
  text = json.pretty(json.encode(status)) + "\n"
  _ = @look_at_records()
  io.save("{@folder.top()}/status.json", text)
}
