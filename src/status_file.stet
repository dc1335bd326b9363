// What the keeper has in status.json, and when that has to be written again.
import ./folder { OwnLab }
import ./freshness { Standing }
import ./status { Status }

// The ledger's step, and the standings, from which a status was made.
type Basis = (Size, List<Standing>)

// `shown` is what the file has. `basis` is that of the last status to be published.
pub type StatusFile { pub readonly shown: Status, basis: Basis? = none }

// Writes the status that a keeper starts with.
pub fn StatusFile.create(own: OwnLab, take status: Status) -> StatusFile {
  own.save_status(status)
  StatusFile { shown: status }
}

// Says whether nothing has changed since a status was last published.
pub fn StatusFile.is_current(self, step: Size, standings: [Standing]) -> Bool {
  @basis is some((was_at, had)) and was_at == step and had == standings
}

pub fn StatusFile.publish(edit self, own: OwnLab, take status: Status, take basis: Basis) {
  @write(own, status)
  @basis = basis
}

// Takes out of the file whatever readiness `next` lacks, and adds nothing.
pub fn StatusFile.withdraw(edit self, own: OwnLab, next: Status) {
  if @shown.outlasts(next) { @write(own, @shown.limited_by(next)) }
}

fn StatusFile.write(edit self, own: OwnLab, take status: Status) {
  claim if succeeds {
    last OwnLab.save_status(_, written) returned _ and identical(written, @shown)
  }

  own.save_status(status)
  @shown = status
}
