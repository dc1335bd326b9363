// The files in a lab's folder.
import io
import json
import ./lab { InvalidLab, Lab }
import ./ledger { Ledger, Saved }
import ./status { Status }

pub data LabFolder { top: Path }

// A file that's there, but can't be used.
pub data BadFile { name: Text, reason: Text }

pub data KeeperIsRunning {}

pub fn LabFolder.load_lab(self) -> Lab {
  lab.parse(io.read("{@top}/lab.json")) catch InvalidLab(e) {
    fail BadFile { name: "lab.json", reason: e.reason }
  }
}

// These bytes are a records.json that holds `saved`.
spec fn is_file_of(bytes: [u8], saved: Saved) -> Bool {
  is_utf8(json.unmarked(bytes)) and json.means(json.unmarked(bytes), saved)
}

// Damaged records stop the program. Starting afresh would overwrite the tuned values in them.
pub fn LabFolder.load_records(self) -> Saved {
  // It starts afresh only if there's no file. Otherwise it has what the file holds.
  claim if succeeds {
    io.read returned _ or io.read failed io.Error { reason: :missing, .. }
  }

  claim every io.read returned source {
    every saved: Saved {
      if is_file_of(source, saved) { succeeds and identical(result, saved) }
    }
  }

  proof maps_go_by_entries()
  source = io.read("{@top}/records.json") catch io.Error { reason: :missing, .. } {
    return Saved.empty()
  }

  json.decode<Saved>(source) catch e { fail BadFile { name: "records.json", reason: "{e}" } }
}

pub fn LabFolder.load_ledger(self, lab: Lab) -> Ledger {
  claim if succeeds { result.records.size == lab.settings.size }

  // It starts afresh only if there's no file. Otherwise it has what the file holds.
  claim if succeeds {
    io.read returned _ or io.read failed io.Error { reason: :missing, .. }
  }

  claim every io.read returned source {
    every saved: Saved {
      if is_file_of(source, saved) { succeeds and result.is_opened_from(lab, saved) }
    }
  }

  Ledger.open(lab, @load_records())
}

// The file is replaced whole, so after a crash a value and its version are both old or both new.
pub fn LabFolder.save_records(self, saved: Saved) {
  claim before io.save(_, text) { is_file_of(text, saved) }
  claim if succeeds { io.save returned _ }

  io.save("{@top}/records.json", json.pretty(json.encode(saved)) + "\n")
}

pub fn LabFolder.save_ledger(self, lab: Lab, ledger: Ledger) {
  claim before io.save(_, text) {
    any saved: Saved { is_file_of(text, saved) and ledger.is_saved_in(lab, saved) }
  }

  claim if succeeds { io.save returned _ }

  @save_records(ledger.to_saved(lab))
}

pub fn LabFolder.save_status(self, status: Status) {
  io.save("{@top}/status.json", json.pretty(json.encode(status)) + "\n")
}

// Makes logs/ each time, in case someone has removed it to free some space.
pub fn LabFolder.prepare_log(self, name: Str) -> Path {
  io.make_folders("{@top}/logs")
  "{@top}/logs/{name}"
}

// The system releases the lock however the keeper ends, so it's never left stale.
pub fn LabFolder.lock_for_keeper(self) -> io.Lock {
  io.lock("{@top}/", 0s) catch io.Error { reason: :busy, .. } { fail KeeperIsRunning {} }
}

// Waits for any other `set`, which has the keeper's lock and would otherwise be taken for a keeper.
pub fn LabFolder.lock_for_set(self) -> io.Lock {
  io.make_folders("{@top}/locks", durable: false)
  io.lock("{@top}/locks/")
}
