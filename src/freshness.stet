// Decides which settings are fresh, and which are ready to use.
import ./lab { Calibration, Lab, depends_on }
import ./ledger { Ledger, Record }

// How a setting itself stands, whatever its prerequisites do.
pub type Condition =
  | fresh
  | unchecked  // There's no finding.
  | outdated   // A prerequisite has changed since the finding.
  | suspected  // It passed, but a setting that needs it has returned nonsense since.
  | expired    // It passed, longer ago than its lifetime.
  | off
  | nonsense
  | failed  // A command failed, and it's too soon to try again.
  | retry_due

// `waits_for` is a direct prerequisite that isn't ready. `latest_change` is the step of the latest
// change to the setting or to anything below it.
pub data Standing { condition: Condition, waits_for: Size?, latest_change: Size }

pub fn Standing.is_ready(self) -> Bool { @condition is :fresh and @waits_for is none }

// Returns the standing of each setting, in the Lab's order.
pub fn assess(lab: Lab, ledger: Ledger, now: Moment) -> List<Standing> {
  require ledger.records.size == lab.settings.size
  claim result.size == lab.settings.size

  // A fresh setting passed its check within its lifetime, and nothing has put it in doubt.
  claim every id, standing in result {
    if standing.condition is :fresh {
      ledger.records[id].finding is some(finding)
        and finding.conclusion is :passed
        and finding.at <= now
        and now - finding.at < lab.settings[id].lifetime
        and ledger.records[id].suspicion is none
    }
  }

  // That check began after the latest change to every prerequisite, however far down.
  claim every id, standing in result {
    every below in 0..id {
      if standing.condition is :fresh | :off | :nonsense and depends_on(lab.settings, id, below) {
        ledger.records[id].finding is some(finding)
          and finding.began >= ledger.records[below].changed
      }
    }
  }

  // Nothing that rests on a setting that isn't ready is ready, or free to be worked on.
  claim every id, standing in result {
    every below in 0..id {
      if standing.waits_for is none and depends_on(lab.settings, id, below) {
        result[below].is_ready()
      }
    }
  }

  // Only a check that said so makes a setting off or nonsense.
  claim every id, standing in result {
    if standing.condition is :off | :nonsense {
      ledger.records[id].finding is some(finding) and finding.conclusion is :off | :nonsense
    }
  }

  var standings = List<Standing>()
  for id, setting in lab.settings {
    // The loop only looks at direct prerequisites. The lemma below extends that to any depth.
    invariant standings.size == id and follows_needs(lab.settings, ledger.records, standings)

    record = ledger.records[id]
    change_below = latest_change_among(standings, setting.needs)
    standings.push(Standing {
      condition: condition_of(record, change_below, setting.lifetime, lab.retry_after, now),
      waits_for: setting.needs.first_where(need => not standings[need].is_ready()),
      latest_change: max(record.changed, change_below),
    })
  }

  prove every id in 0..standings.size {
    every below in 0..id {
      reaches_down(lab.settings, ledger.records, standings, id, below)
    }
  } by {
    follows_all_the_way(lab.settings, ledger.records, standings, id, below)
  }

  standings
}

// What each standing says about its direct prerequisites.
spec fn follows_needs(settings: [Calibration], records: [Record], standings: [Standing]) -> Bool {
  standings.size <= settings.size == records.size and every id, standing in standings {
    records[id].changed <= standing.latest_change and every need in settings[id].needs {
      need < id and covers(records[id], standing, standings[need].latest_change, standings[need])
    }
  }
}

// The same, about a prerequisite at any depth.
spec fn reaches_down(
  settings: [Calibration],
  records: [Record],
  standings: [Standing],
  id: Int,
  below: Int,
) -> Bool {
  if 0 <= below < id < standings.size <= records.size and depends_on(settings, id, below) {
    covers(records[id], standings[id], records[below].changed, standings[below])
  }
}

spec fn covers(record: Record, standing: Standing, change: Int, prerequisite: Standing) -> Bool {
  change <= standing.latest_change
    and (standing.waits_for is not none or prerequisite.is_ready())
    and (standing.condition is not (:fresh | :off | :nonsense)
      or record.finding is some(finding) and change <= finding.began)
}

proof fn follows_all_the_way(
  settings: [Calibration],
  records: [Record],
  standings: [Standing],
  id: Int,
  below: Int,
) {
  require follows_needs(settings, records, standings), 0 <= id < standings.size
  claim reaches_down(settings, records, standings, id, below)
  decreases id

  prove every need in settings[id].needs {
    reaches_down(settings, records, standings, need, below)
  } by {
    follows_all_the_way(settings, records, standings, need, below)
  }
}

fn latest_change_among(standings: [Standing], ids: [Size]) -> Size {
  claim every id in ids { standings[id].latest_change <= result }

  var latest: Size = 0
  for id in ids { latest = max(latest, standings[id].latest_change) }
  latest
}

fn condition_of(
  record: Record,
  change_below: Size,
  lifetime: Duration,
  retry_after: Duration,
  now: Moment,
) -> Condition {
  finding = record.finding else return :unchecked
  if finding.began < change_below { return :outdated }

  // An age below zero means that the clock was set back, and the real age is unknown.
  age = now - finding.at
  match finding.conclusion {
    :passed if record.suspicion is not none => :suspected
    :passed => if 0s <= age < lifetime { :fresh } else { :expired }
    :off => :off
    :nonsense => :nonsense
    :failed(_) => if 0s <= age < retry_after { :failed } else { :retry_due }
  }
}
