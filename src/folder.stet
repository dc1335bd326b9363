// The files in a lab's folder. Only an OwnLab can save the records or the status.
part own_lab

import file_changes { Snapshot }
import io
import json
import ./lab { InvalidLab, Lab }
import ./ledger { Ledger, Saved }
import ./status { Status }

// If it's `pinned`, that's the folder which `path` has to go on leading to. See OwnLab.
pub type LabFolder { path: Path, pinned: io.Stat? = none }

// A file that's there, but can't be used.
pub data BadFile { name: Text, reason: Text }

pub data KeeperIsRunning {}

pub fn LabFolder.new(path: Path) -> LabFolder { LabFolder { path } }

// Every path in the lab is made from this one. Use it at once, and don't keep it.
pub fn LabFolder.top(self) -> Path {
  claim if succeeds and @pinned is some(own) {
    last io.stat returned some(found) and found.is_same_file(own)
  }

  if @pinned is some(own) and not (io.stat(@path) is some(found) and found.is_same_file(own)) {
    fail Replaced.folder
  }

  @path
}

pub fn LabFolder.load_lab(self) -> Lab {
  lab.parse(io.read("{@top()}/lab.json")) catch InvalidLab(e) {
    fail BadFile { name: "lab.json", reason: e.reason }
  }
}

// These bytes are a records.json that holds `saved`.
spec fn is_file_of(bytes: [u8], saved: Saved) -> Bool {
  is_utf8(json.unmarked(bytes)) and json.means(json.unmarked(bytes), saved)
}

// Damaged records stop the program. Starting afresh would overwrite the tuned values in them.
pub fn LabFolder.load_records(self) -> Saved {
  // It starts afresh only if there's no file. Otherwise it has what the file holds.
  claim if succeeds {
    io.read returned _ or io.read failed io.Error { reason: :missing, .. }
  }

  claim every io.read returned source {
    every saved: Saved {
      if is_file_of(source, saved) { succeeds and identical(result, saved) }
    }
  }

  proof maps_go_by_entries()
  source = io.read("{@top()}/records.json") catch io.Error { reason: :missing, .. } {
    return Saved.empty()
  }

  json.decode<Saved>(source) catch e { fail BadFile { name: "records.json", reason: "{e}" } }
}

pub fn LabFolder.load_ledger(self, lab: Lab) -> Ledger {
  claim if succeeds { result.records.size == lab.settings.size }

  // It starts afresh only if there's no file. Otherwise it has what the file holds.
  claim if succeeds {
    io.read returned _ or io.read failed io.Error { reason: :missing, .. }
  }

  claim every io.read returned source {
    every saved: Saved {
      if is_file_of(source, saved) { succeeds and result.is_opened_from(lab, saved) }
    }
  }

  Ledger.open(lab, @load_records())
}

// Makes logs/ each time, in case someone has removed it to free some space.
pub fn LabFolder.prepare_log(self, name: Str) -> Path {
  io.make_folders("{@top()}/logs")
  "{@top()}/logs/{name}"
}

// The system releases the lock however the keeper ends, so it's never left stale.
pub fn LabFolder.lock_for_keeper(self) -> io.Lock {
  io.lock("{@top()}/", 0s) catch io.Error { reason: :busy, .. } { fail KeeperIsRunning {} }
}

// Waits for any other `set`, which has the keeper's lock and would otherwise be taken for a keeper.
pub fn LabFolder.lock_for_set(self) -> io.Lock {
  io.make_folders("{@top()}/locks", durable: false)
  io.lock("{@top()}/locks/")
}
