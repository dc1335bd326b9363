// The files in a lab's folder.
import io
import json
import ./lab { InvalidLab, Lab }
import ./ledger { Ledger, Saved }

pub data LabFolder { top: Path }

// A file that's there, but can't be used.
pub data BadFile { name: Text, reason: Text }

pub fn LabFolder.load_lab(self) -> Lab {
  lab.parse(io.read("{@top}/lab.json")) catch InvalidLab(e) {
    fail BadFile { name: "lab.json", reason: e.reason }
  }
}

// Damaged records stop the program. Starting afresh would overwrite the tuned values in them.
pub fn LabFolder.load_ledger(self, lab: Lab) -> Ledger {
  source = io.read("{@top}/records.json") catch io.Error { reason: :missing, .. } {
    return Ledger.open(lab, Saved.empty())
  }

  saved = json.decode<Saved>(source) catch e {
    fail BadFile { name: "records.json", reason: "{e}" }
  }

  Ledger.open(lab, saved)
}
