// The files in a lab's folder.
import file_changes { Snapshot }
import io
import json
import ./lab { InvalidLab, Lab }
import ./ledger { Ledger, Saved }
import ./status { Status }

// If it's `pinned`, that's the folder which `path` has to go on leading to.
pub type LabFolder { path: Path, pinned: io.Stat? = none }

// What records.json held when this program first read it, or last wrote it.
pub type OwnRecords { bytes: List<u8>? }

// A file that's there, but can't be used.
pub data BadFile { name: Text, reason: Text }

pub data KeeperIsRunning {}

pub type Replaced = folder | records

pub fn LabFolder.new(path: Path) -> LabFolder { LabFolder { path } }

// Returns a LabFolder that can't be used once the path leads to any other folder than it does now.
pub fn LabFolder.pin(self) -> LabFolder {
  pinned = io.stat(@path) else fail io.error("{@path}/lab.json", :missing)
  LabFolder { path: @path, pinned }
}

// Every path in the lab is made from this one. Use it at once, and don't keep it.
pub fn LabFolder.top(self) -> Path {
  claim if succeeds and @pinned is some(own) {
    last io.stat returned some(found) and found.is_same_file(own)
  }

  if @pinned is some(own) and not (io.stat(@path) is some(found) and found.is_same_file(own)) {
    fail Replaced.folder
  }

  @path
}

pub fn LabFolder.load_lab(self) -> Lab {
  lab.parse(io.read("{@top()}/lab.json")) catch InvalidLab(e) {
    fail BadFile { name: "lab.json", reason: e.reason }
  }
}

// These bytes are a records.json that holds `saved`.
spec fn is_file_of(bytes: [u8], saved: Saved) -> Bool {
  is_utf8(json.unmarked(bytes)) and json.means(json.unmarked(bytes), saved)
}

// Damaged records stop the program. Starting afresh would overwrite the tuned values in them.
pub fn LabFolder.load_records(self) -> Saved {
  // It starts afresh only if there's no file. Otherwise it has what the file holds.
  claim if succeeds {
    io.read returned _ or io.read failed io.Error { reason: :missing, .. }
  }

  claim every io.read returned source {
    every saved: Saved {
      if is_file_of(source, saved) { succeeds and identical(result, saved) }
    }
  }

  proof maps_go_by_entries()
  source = io.read("{@top()}/records.json") catch io.Error { reason: :missing, .. } {
    return Saved.empty()
  }

  json.decode<Saved>(source) catch e { fail BadFile { name: "records.json", reason: "{e}" } }
}

pub fn LabFolder.load_ledger(self, lab: Lab) -> Ledger {
  claim if succeeds { result.records.size == lab.settings.size }

  // It starts afresh only if there's no file. Otherwise it has what the file holds.
  claim if succeeds {
    io.read returned _ or io.read failed io.Error { reason: :missing, .. }
  }

  claim every io.read returned source {
    every saved: Saved {
      if is_file_of(source, saved) { succeeds and result.is_opened_from(lab, saved) }
    }
  }

  Ledger.open(lab, @load_records())
}

// Call this once, with the keeper's lock held, and before the records are loaded.
pub fn LabFolder.own_records(self) -> OwnRecords {
  OwnRecords { bytes: file_changes.snapshot("{@top()}/records.json").bytes }
}

// Fails unless records.json is missing, or is still this program's own.
fn LabFolder.look_at_records(self, own: OwnRecords) -> Snapshot {
  found = file_changes.snapshot("{@top()}/records.json")
  if found.bytes is not none and found.bytes != own.bytes { fail Replaced.records }
  found
}

// The file is replaced whole, so after a crash a value and its version are both old or both new.
pub fn LabFolder.save_records(self, saved: Saved, edit own: OwnRecords) {
  claim before Snapshot.replace_if_unchanged(_, _, text) { is_file_of(text, saved) }
  claim if succeeds { Snapshot.replace_if_unchanged returned _ }

  // Rule 10: it replaces only its own records, and only what it has written becomes its own.
  claim before Snapshot.replace_if_unchanged(replaced) {
    replaced.bytes is none or replaced.bytes == old own.bytes
  }

  claim own.bytes == old own.bytes
    or (last Snapshot.replace_if_unchanged(_, _, text) returned _ and own.bytes == text)

  text = json.pretty(json.encode(saved)) + "\n"
  loop {
    found = @look_at_records(own)
    found.replace_if_unchanged(
      "{@top()}/records.json",
      text,
    ) catch io.Error { reason: :changed, .. } {
      continue  // It may only have been removed.
    }

    break
  }

  own.bytes = text.into_bytes()
}

pub fn LabFolder.save_ledger(self, lab: Lab, ledger: Ledger, edit own: OwnRecords) {
  claim before Snapshot.replace_if_unchanged(_, _, text) {
    any saved: Saved { is_file_of(text, saved) and ledger.is_saved_in(lab, saved) }
  }

  claim if succeeds { Snapshot.replace_if_unchanged returned _ }

  @save_records(ledger.to_saved(lab), edit own)
}

pub fn LabFolder.save_status(self, status: Status, own: OwnRecords) {
  text = json.pretty(json.encode(status)) + "\n"
  _ = @look_at_records(own)
  io.save("{@top()}/status.json", text)
}

// Makes logs/ each time, in case someone has removed it to free some space.
pub fn LabFolder.prepare_log(self, name: Str) -> Path {
  io.make_folders("{@top()}/logs")
  "{@top()}/logs/{name}"
}

// The system releases the lock however the keeper ends, so it's never left stale.
pub fn LabFolder.lock_for_keeper(self) -> io.Lock {
  io.lock("{@top()}/", 0s) catch io.Error { reason: :busy, .. } { fail KeeperIsRunning {} }
}

// Waits for any other `set`, which has the keeper's lock and would otherwise be taken for a keeper.
pub fn LabFolder.lock_for_set(self) -> io.Lock {
  io.make_folders("{@top()}/locks", durable: false)
  io.lock("{@top()}/locks/")
}
