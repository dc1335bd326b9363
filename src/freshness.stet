// Decides which settings are fresh, and which are ready to use.
import ./lab { Calibration, Lab, depends_on }
import ./ledger { Ledger, Record }

// How a setting itself stands, whatever its prerequisites do.
pub type Condition =
  | fresh
  | unchecked  // There's no finding.
  | outdated   // A prerequisite has changed since the finding.
  | suspected  // It passed, but a setting that needs it has returned nonsense since.
  | expired    // It passed, longer ago than its lifetime.
  | off
  | nonsense
  | failed  // A command failed, and it's too soon to try again.
  | retry_due

// `waits_for` is a direct prerequisite that isn't ready. `latest_change` is the step of the latest
// change to the setting or to anything below it.
pub data Standing { condition: Condition, waits_for: Size?, latest_change: Size }

pub fn Standing.is_ready(self) -> Bool { @condition is :fresh and @waits_for is none }

// The setting passed its check within its lifetime, and nothing has put it in doubt since.
pub spec fn has_valid_pass(record: Record, lifetime: Duration, now: Moment) -> Bool {
  record.suspicion is none
    and record.finding is some(finding)
    and finding.conclusion is :passed
    and finding.at <= now
    and now - finding.at < lifetime
}

// That check also began after the latest change to every prerequisite.
pub spec fn is_fresh_at(lab: Lab, records: [Record], id: Int, now: Moment) -> Bool {
  0 <= id < lab.settings.size == records.size
    and has_valid_pass(records[id], lab.settings[id].lifetime, now)
    and every below in 0..id {
      if depends_on(lab.settings, id, below) {
        records[below].changed <= (records[id].finding?.began else 0)
      }
    }
}

// Rule 1: the setting is fresh, and so is everything below it. The claims about the status and
// about experiments are all in these terms, which share no code with what they judge.
pub spec fn is_ready_at(lab: Lab, records: [Record], id: Int, now: Moment) -> Bool {
  is_fresh_at(lab, records, id, now) and every below in 0..id {
    if depends_on(lab.settings, id, below) { is_fresh_at(lab, records, below, now) }
  }
}

// The setting's latest job failed, too recently to try again.
pub spec fn is_resting(record: Record, retry_after: Duration, now: Moment) -> Bool {
  record.finding is some(finding)
    and finding.conclusion is :failed(_)
    and finding.at <= now
    and now - finding.at < retry_after
}

// Returns the standing of each setting, in the Lab's order.
pub fn assess(lab: Lab, ledger: Ledger, now: Moment) -> List<Standing> {
  require ledger.records.size == lab.settings.size
  claim result.size == lab.settings.size

  // A setting is ready exactly when rule 1 says so.
  claim every id, standing in result {
    standing.is_ready() == is_ready_at(lab, ledger.records, id, now)
  }

  // A fresh setting passed its check within its lifetime, and nothing has put it in doubt.
  claim every id, standing in result {
    if standing.condition is :fresh {
      ledger.records[id].finding is some(finding)
        and finding.conclusion is :passed
        and finding.at <= now
        and now - finding.at < lab.settings[id].lifetime
        and ledger.records[id].suspicion is none
    }
  }

  // That check began after the latest change to every prerequisite, however far down.
  claim every id, standing in result {
    every below in 0..id {
      if standing.condition is :fresh | :off | :nonsense and depends_on(lab.settings, id, below) {
        ledger.records[id].finding is some(finding)
          and finding.began >= ledger.records[below].changed
      }
    }
  }

  // Nothing that rests on a setting that isn't ready is ready, or free to be worked on.
  claim every id, standing in result {
    every below in 0..id {
      if standing.waits_for is none and depends_on(lab.settings, id, below) {
        result[below].is_ready()
      }
    }
  }

  // A setting is held up only by a prerequisite that isn't ready, or by its own recent failure.
  claim every id, standing in result {
    if standing.waits_for is some(need) {
      lab.settings[id].needs.has(need) and not is_ready_at(lab, ledger.records, need, now)
    }
  }

  claim every id, standing in result {
    if standing.condition is :failed { is_resting(ledger.records[id], lab.retry_after, now) }
  }

  // Only a check that said so makes a setting off or nonsense.
  claim every id, standing in result {
    if standing.condition is :off | :nonsense {
      ledger.records[id].finding is some(finding) and finding.conclusion is :off | :nonsense
    }
  }

  var standings = List<Standing>()
  for id, setting in lab.settings {
    // The loop only looks at direct prerequisites. The lemma below extends that to any depth.
    invariant standings.size == id and follows_needs(lab.settings, ledger.records, standings)
    invariant every done, standing in standings {
      is_exact(lab, ledger.records, done, now, standing)
    }

    record = ledger.records[id]
    change_below = latest_change_among(standings, setting.needs)
    standings.push(Standing {
      condition: condition_of(record, change_below, setting.lifetime, lab.retry_after, now),
      waits_for: setting.needs.first_where(need => not standings[need].is_ready()),
      latest_change: max(record.changed, change_below),
    })
  }

  prove every id in 0..standings.size {
    every below in 0..id {
      reaches_down(lab.settings, ledger.records, standings, id, below)
    }
  } by {
    follows_all_the_way(lab.settings, ledger.records, standings, id, below)
  }

  standings
}

// The standing neither invents a pass, nor holds anything against the setting that isn't so.
spec fn is_exact(lab: Lab, records: [Record], id: Int, now: Moment, standing: Standing) -> Bool {
  0 <= id < records.size == lab.settings.size
    and (standing.condition is not :fresh
      or has_valid_pass(records[id], lab.settings[id].lifetime, now))
    and (standing.is_ready() or not is_ready_at(lab, records, id, now))
    and (standing.latest_change == records[id].changed or any below in 0..id {
      depends_on(lab.settings, id, below) and standing.latest_change == records[below].changed
    })
}

// What each standing says about its direct prerequisites.
spec fn follows_needs(settings: [Calibration], records: [Record], standings: [Standing]) -> Bool {
  standings.size <= settings.size == records.size and every id, standing in standings {
    records[id].changed <= standing.latest_change and every need in settings[id].needs {
      need < id and covers(records[id], standing, standings[need].latest_change, standings[need])
    }
  }
}

// The same, about a prerequisite at any depth.
spec fn reaches_down(
  settings: [Calibration],
  records: [Record],
  standings: [Standing],
  id: Int,
  below: Int,
) -> Bool {
  if 0 <= below < id < standings.size <= records.size and depends_on(settings, id, below) {
    covers(records[id], standings[id], records[below].changed, standings[below])
  }
}

spec fn covers(record: Record, standing: Standing, change: Int, prerequisite: Standing) -> Bool {
  change <= standing.latest_change
    and (standing.waits_for is not none or prerequisite.is_ready())
    and (standing.condition is not (:fresh | :off | :nonsense)
      or record.finding is some(finding) and change <= finding.began)
}

proof fn follows_all_the_way(
  settings: [Calibration],
  records: [Record],
  standings: [Standing],
  id: Int,
  below: Int,
) {
  require follows_needs(settings, records, standings), 0 <= id < standings.size
  claim reaches_down(settings, records, standings, id, below)
  decreases id

  prove every need in settings[id].needs {
    reaches_down(settings, records, standings, need, below)
  } by {
    follows_all_the_way(settings, records, standings, need, below)
  }
}

fn latest_change_among(standings: [Standing], ids: [Size]) -> Size {
  claim every id in ids { standings[id].latest_change <= result }
  claim result == 0 or any id in ids { standings[id].latest_change == result }

  var latest: Size = 0
  for id in ids { latest = max(latest, standings[id].latest_change) }
  latest
}

fn condition_of(
  record: Record,
  change_below: Size,
  lifetime: Duration,
  retry_after: Duration,
  now: Moment,
) -> Condition {
  finding = record.finding else return :unchecked
  if finding.began < change_below { return :outdated }

  // An age below zero means that the clock was set back, and the real age is unknown.
  age = now - finding.at
  match finding.conclusion {
    :passed if record.suspicion is not none => :suspected
    :passed => if 0s <= age < lifetime { :fresh } else { :expired }
    :off => :off
    :nonsense => :nonsense
    :failed(_) => if 0s <= age < retry_after { :failed } else { :retry_due }
  }
}
