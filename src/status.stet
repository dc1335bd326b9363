// What researchers are told: which parts are ready to use, until when, and if not, why not.
import json { Json }
import time
import unicode
import ./freshness { Condition, Standing }
import ./lab { Lab }
import ./ledger { Ledger, Record }

// `ready_until` is the first expiry among all that the entry rests on. It keeps a status file
// truthful after its keeper has died.
pub data SettingStatus {
  part: Text,
  ready: Bool,
  ready_until: Moment?,
  reason: Text?,
  value: Text,
  version: Size,
  checked_at: Moment?,
}

pub data PartStatus { ready: Bool, ready_until: Moment?, reason: Text? }

pub data Status {
  updated_at: Moment,
  parts: Map<Text, PartStatus>,
  settings: Map<Text, SettingStatus>,
}

pub Status is Json

pub fn Status.new(lab: Lab, ledger: Ledger, now: Moment) -> Status {
  standings = freshness.assess(lab, ledger, now)
  var entries = List<SettingStatus>()
  for id, setting in lab.settings {
    record = ledger.records[id]
    ready = standings[id].is_ready()
    checked_at = record.finding?.at
    var expiries = setting.needs.filter_map(need => entries[need].ready_until)
    if checked_at is some(at) { expiries.push(at + setting.lifetime) }
    entries.push(SettingStatus {
      part: setting.part,
      ready,
      ready_until: if ready { expiries.min() } else { none },
      reason: if ready { none } else { explain(lab, ledger, standings, id) },
      value: record.value,
      version: record.version,
      checked_at,
    })
  }

  var settings = Map<Text, SettingStatus>()
  for id, entry in entries { settings[lab.settings[id].name] = entry }
  Status { updated_at: now, parts: parts_of(settings), settings }
}

// A part is ready when all its settings are. Otherwise the first that isn't gives the reason.
fn parts_of(settings: Map<Text, SettingStatus>) -> Map<Text, PartStatus> {
  var parts = Map<Text, PartStatus>()
  for _, setting in settings {
    own = PartStatus {
      ready: setting.ready,
      ready_until: setting.ready_until,
      reason: setting.reason,
    }

    edit part = parts.get_or_insert(setting.part, own)
    if own.is_worse_than(part) { part = own }
  }

  parts
}

fn PartStatus.is_worse_than(self, other: PartStatus) -> Bool {
  other_end = other.ready_until else return false
  own_end = @ready_until else return true
  own_end < other_end
}

// Names the setting at the bottom of the trouble, which may be far below `id`.
fn explain(lab: Lab, ledger: Ledger, standings: [Standing], id: Size) -> Text {
  var cause = id
  while standings[cause].waits_for is some(below) { cause = below }
  "{lab.settings[cause].name} {describe(standings[cause].condition, ledger.records[cause])}"
}

fn describe(condition: Condition, record: Record) -> Text {
  trace = if record.finding?.traced_from is some(name) { " (traced from {name})" } else { "" }
  match condition {
    :fresh => "is fresh"
    :unchecked => "hasn't been checked"
    :outdated => "hasn't been checked since a prerequisite changed"
    :expired => "has outlived its last check"
    :off => "is off, and needs tuning{trace}"
    :nonsense => "returned nonsense though its prerequisites pass, and needs tuning{trace}"
    :suspected => {
      suspicion = record.suspicion else panic("a suspected setting has a suspicion")
      "is in doubt, since {suspicion.traced_from} returned nonsense"
    }
    :failed | :retry_due => {
      some(:failed(reason)) = record.finding?.conclusion else panic("a failed setting has a reason")
      "failed: {reason}{trace}"
    }
  }
}

// Returns a table of these parts, and one of their settings.
pub fn Status.tables(self, parts: [Text]) -> Text {
  var part_rows: List<List<Text>> = [["PART", "READY"]]
  for name in parts {
    part = @parts[name]
    part_rows.push([name, @readiness(part.ready_until, part.reason)])
  }

  var setting_rows: List<List<Text>> = [["SETTING", "VERSION", "VALUE", "READY"]]
  for name, setting in @settings {
    if not parts.has(setting.part) { continue }
    readiness = @readiness(setting.ready_until, setting.reason)
    setting_rows.push([name, "{setting.version}", setting.value, readiness])
  }

  "{unicode.format_table(part_rows, [])}\n{unicode.format_table(setting_rows, [])}"
}

fn Status.readiness(self, ready_until: Moment?, reason: Text?) -> Text {
  if reason is some(why) { return "no: {why}" }
  left = (ready_until else panic("what's ready has an expiry")) - @updated_at
  "yes, for {time.format_duration(left - left % 1s)}"
}
