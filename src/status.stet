// What researchers are told: which parts are ready to use, until when, and if not, why not.
part proofs/status

import json { Json }
import time
import unicode
import ./freshness { Condition, Standing, is_ready_at }
import ./lab { Lab }
import ./ledger { Ledger, Record }

// `ready_until` is the first expiry among all that the entry rests on. It keeps a status file
// truthful after its keeper has died.
pub data SettingStatus {
  part: Text,
  ready: Bool,
  ready_until: Moment?,
  reason: Text?,
  value: Text,
  version: Size,
  checked_at: Moment?,
}

pub data PartStatus { ready: Bool, ready_until: Moment?, reason: Text? }

pub data Status {
  updated_at: Moment,
  parts: Map<Text, PartStatus>,
  settings: Map<Text, SettingStatus>,
}

pub Status is Json

pub spec fn is_part_ready_at(lab: Lab, records: [Record], part: Str, now: Moment) -> Bool {
  every id, setting in lab.settings {
    if setting.part == part { is_ready_at(lab, records, id, now) }
  }
}

pub spec fn are_parts_ready_at(lab: Lab, records: [Record], parts: [Text], now: Moment) -> Bool {
  every part in parts { is_part_ready_at(lab, records, part, now) }
}

// The entry says whether the setting is ready, and if nothing more is done, when that will end.
pub spec fn is_true_of_setting(
  entry: SettingStatus,
  lab: Lab,
  records: [Record],
  id: Int,
  now: Moment,
) -> Bool {
  entry.ready == is_ready_at(lab, records, id, now)
    and entry.ready == (entry.reason is none)
    and entry.ready == (entry.ready_until is not none)
    and every later: Moment {
      if entry.ready_until is some(until) and now <= later and later != until {
        is_ready_at(lab, records, id, later) == (later < until)
      }
    }
}

// The same, of a part.
pub spec fn is_true_of_part(
  entry: PartStatus,
  lab: Lab,
  records: [Record],
  part: Str,
  now: Moment,
) -> Bool {
  entry.ready == is_part_ready_at(lab, records, part, now)
    and entry.ready == (entry.reason is none)
    and entry.ready == (entry.ready_until is not none)
    and every later: Moment {
      if entry.ready_until is some(until) and now <= later and later != until {
        is_part_ready_at(lab, records, part, later) == (later < until)
      }
    }
}

pub fn Status.new(lab: Lab, ledger: Ledger, now: Moment) -> Status {
  require ledger.records.size == lab.settings.size
  claim result.updated_at == now

  // Every setting is listed truthfully, with its value and its version.
  claim every id, setting in lab.settings {
    result.settings.get(setting.name) is some(entry)
      and is_true_of_setting(entry, lab, ledger.records, id, now)
      and entry.part == setting.part
      and entry.value == ledger.records[id].value
      and entry.version == ledger.records[id].version
  }

  // So is every part.
  claim every setting in lab.settings { result.parts.has(setting.part) }
  claim every name, entry in result.parts { is_true_of_part(entry, lab, ledger.records, name, now) }

  claim result.is_backed_by(lab, ledger.records, now)

  // Nothing else is listed.
  claim every name, _ in result.settings {
    any setting in lab.settings { setting.name == name }
  }

  claim every name, _ in result.parts {
    any setting in lab.settings { setting.part == name }
  }

  entries = entries_of(lab, ledger, now)
  var settings = Map<Text, SettingStatus>()
  for id, entry in entries {
    invariant every done in 0..id { settings.get(lab.settings[done].name) == entries[done] }

    settings[lab.settings[id].name] = entry
  }

  Status { updated_at: now, parts: parts_of(entries), settings }
}

// Rule 12: going by `ready_until`, it calls nothing ready that these records rule out.
pub spec fn Status.is_backed_by(self, lab: Lab, records: [Record], now: Moment) -> Bool {
  (every id, setting in lab.settings {
    every later: Moment {
      if @settings.get(setting.name)?.ready_until is some(until) and now <= later < until {
        is_ready_at(lab, records, id, later)
      }
    }
  })
    and every setting in lab.settings {
      every later: Moment {
        if @parts.get(setting.part)?.ready_until is some(until) and now <= later < until {
          is_part_ready_at(lab, records, setting.part, later)
        }
      }
    }
}

// Says whether it calls anything ready for longer than `next`, a status of the same lab, does.
pub fn Status.outlasts(self, next: Status) -> Bool {
  claim result or @is_within(next)

  @parts.any((name, own) => ends_sooner(next.parts[name].ready_until, own.ready_until))
    or @settings.any((name, own) => ends_sooner(next.settings[name].ready_until, own.ready_until))
}

// Returns this status, less the readiness that `next` takes away. It gains no readiness and no
// values, so it holds both before and after the records behind `next` are saved.
pub fn Status.limited_by(self, next: Status) -> Status {
  claim result.is_within(next) and result.is_within(self)

  var limited = copy self
  for name, edit part in limited.parts {
    limit = next.parts[name]
    if ends_sooner(limit.ready_until, part.ready_until) { part = limit }
  }

  for name, edit entry in limited.settings {
    limit = next.settings[name]
    if ends_sooner(limit.ready_until, entry.ready_until) {
      entry.ready = limit.ready
      entry.ready_until = limit.ready_until
      entry.reason = limit.reason
    }
  }

  limited
}

// Returns each setting's entry, in the Lab's order.
fn entries_of(lab: Lab, ledger: Ledger, now: Moment) -> List<SettingStatus> {
  require ledger.records.size == lab.settings.size
  claim result.size == lab.settings.size and are_true(result, lab, ledger.records, now)

  standings = freshness.assess(lab, ledger, now)
  var entries = List<SettingStatus>()
  for id, setting in lab.settings {
    record = ledger.records[id]
    ready = standings[id].is_ready()
    entries.push(SettingStatus {
      part: setting.part,
      ready,
      ready_until: if ready {
        first_expiry(lab, ledger, entries, id, proof_only(now))
      } else {
        none
      },
      reason: if ready { none } else { explain(lab, ledger, standings, id) },
      value: record.value,
      version: record.version,
      checked_at: record.finding?.at,
    })
  }

  entries
}

// Returns when a setting that's ready, or anything below it, will expire.
fn first_expiry(
  lab: Lab,
  ledger: Ledger,
  earlier: [SettingStatus],
  id: Size,
  now: ProofOnly<Moment>,
) -> Moment {
  proved require is_ready_at(lab, ledger.records, id, now)
  proved require earlier.size == id and are_true(earlier, lab, ledger.records, now)
  claim every later: Moment {
    if now <= later and later != result {
      is_ready_at(lab, ledger.records, id, later) == (later < result)
    }
  }

  setting = lab.settings[id]
  finding = ledger.records[id].finding else panic("what's ready has been checked")
  var first = finding.at + setting.lifetime
  for at, need in setting.needs {
    invariant first <= finding.at + setting.lifetime
    invariant every done in setting.needs[..at] {
      earlier[done].ready_until is some(until) and first <= until
    }

    invariant every later: Moment {
      if now <= later and first < later { not is_ready_at(lab, ledger.records, id, later) }
    }

    first = min(first, earlier[need].ready_until else panic("what's ready rests on what's ready"))
  }

  first
}

// A part is ready when all its settings are. Otherwise the first that isn't gives the reason.
fn parts_of(entries: [SettingStatus]) -> Map<Text, PartStatus> {
  claim every entry in entries { result.has(entry.part) }
  claim every name, part in result { is_worst_of(part, entries, name) }

  var parts = Map<Text, PartStatus>()
  for id, entry in entries {
    invariant every done in entries[..id] { parts.has(done.part) }
    invariant every name, part in parts { is_worst_of(part, entries[..id], name) }

    own = PartStatus { ready: entry.ready, ready_until: entry.ready_until, reason: entry.reason }
    edit part = parts.get_or_insert(entry.part, own)
    if ends_sooner(own.ready_until, part.ready_until) { part = own }
  }

  parts
}

// Compares two entries' `ready_until`.
fn ends_sooner(own: Moment?, other: Moment?) -> Bool {
  other_end = other else return false
  own_end = own else return true
  own_end < other_end
}

// Names the setting at the bottom of the trouble, which may be far below `id`.
fn explain(lab: Lab, ledger: Ledger, standings: [Standing], id: Size) -> Text {
  var cause = id
  while standings[cause].waits_for is some(below) { cause = below }
  "{lab.settings[cause].name} {describe(standings[cause].condition, ledger.records[cause])}"
}

fn describe(condition: Condition, record: Record) -> Text {
  trace = if record.finding?.traced_from is some(name) { " (traced from {name})" } else { "" }
  match condition {
    :fresh => "is fresh"
    :unchecked => "hasn't been checked"
    :outdated => "hasn't been checked since a prerequisite changed"
    :expired => "has outlived its last check"
    :off => "is off, and needs tuning{trace}"
    :nonsense => "returned nonsense though its prerequisites pass, and needs tuning{trace}"
    :suspected => {
      suspicion = record.suspicion else panic("a suspected setting has a suspicion")
      "is in doubt, since {suspicion.traced_from} returned nonsense"
    }
    :failed | :retry_due => {
      some(:failed(reason)) = record.finding?.conclusion else panic("a failed setting has a reason")
      "failed: {reason}{trace}"
    }
  }
}

// Returns a table of these parts, and one of their settings.
pub fn Status.tables(self, parts: [Text]) -> Text {
  var part_rows: List<List<Text>> = [["PART", "READY"]]
  for name in parts {
    part = @parts[name]
    part_rows.push([name, @readiness(part.ready_until, part.reason)])
  }

  var setting_rows: List<List<Text>> = [["SETTING", "VERSION", "VALUE", "READY"]]
  for name, setting in @settings {
    if not parts.has(setting.part) { continue }
    readiness = @readiness(setting.ready_until, setting.reason)
    setting_rows.push([name, "{setting.version}", setting.value, readiness])
  }

  "{unicode.format_table(part_rows, [])}\n{unicode.format_table(setting_rows, [])}"
}

fn Status.readiness(self, ready_until: Moment?, reason: Text?) -> Text {
  if reason is some(why) { return "no: {why}" }
  left = (ready_until else panic("what's ready has an expiry")) - @updated_at
  "yes, for {time.format_duration(left - left % 1s)}"
}
