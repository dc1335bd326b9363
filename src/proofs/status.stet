// Why the status is true.
part of status

// These are the entries of the lab's first few settings.
spec fn are_true(entries: [SettingStatus], lab: Lab, records: [Record], now: Moment) -> Bool {
  entries.size <= lab.settings.size == records.size and every id, entry in entries {
    is_true_of_setting(entry, lab, records, id, now)
      and entry.part == lab.settings[id].part
      and entry.value == records[id].value
      and entry.version == records[id].version
  }
}

// The part's entry is that of one of its settings, and none of the others stops being ready sooner.
spec fn is_worst_of(part: PartStatus, entries: [SettingStatus], name: Str) -> Bool {
  (any entry in entries {
    entry.part == name
      and entry.ready == part.ready
      and entry.ready_until == part.ready_until
      and entry.reason == part.reason
  })
    and every entry in entries {
      if entry.part == name and part.ready_until is some(until) {
        entry.ready_until is some(own) and until <= own
      }
    }
}

// Whatever this status calls ready, the other does for at least as long.
pub spec fn Status.is_within(self, other: Status) -> Bool {
  (every name: Text {
    if @settings.get(name)?.ready_until is some(until) {
      other.settings.get(name)?.ready_until is some(limit) and until <= limit
    }
  })
    and every name: Text {
      if @parts.get(name)?.ready_until is some(until) {
        other.parts.get(name)?.ready_until is some(limit) and until <= limit
      }
    }
}
