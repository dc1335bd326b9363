// The lab file: which settings there are, what each depends on, and how to check and tune it.
import graph
import json { Json }
import time

// A name becomes part of a file's name and of an environment variable's.
pub type Name = Text
  where is_name(it), "must be 1 to 100 lower-case letters, digits and underscores"

// A value reaches commands in an environment variable, so it has to fit in one.
pub const max_value_bytes = 4096
pub type Value = Text where is_value(it), "must be one line of 1 to 4096 bytes"

type ShellLine = Text where not it.is_blank() and not it.has(0), "must be a shell command"
type Equipment = List<Name> where it.size > 0, "must name at least one piece of equipment"

fn is_name(text: Str) -> Bool {
  1 <= text.size <= 100 and text.bytes.all(byte => byte is 'a'..='z' | '0'..='9' | '_')
}

fn is_value(text: Str) -> Bool {
  1 <= text.size <= max_value_bytes and not text.has('\n') and not text.has(0)
}

// A length of time as a person writes it, such as "90s" or "1h30m".
type Span { duration: Duration }

Span is Shown {
  fn text(self) -> Text { time.format_duration(@duration) }
}

Span is FromText {
  misfit = "must be a length of time above zero, such as 90s or 1h30m"

  fn read(text: Str) -> Span? {
    duration = try time.parse_duration(text)
    if duration > 0s { Span { duration } } else { none }
  }
}

data LabFile is Json { settings: List<Entry>, retry_after: Span? }

data Entry is Json {
  name: Name,
  part: Name?,
  needs: List<Name> = [],
  equipment: Equipment,
  lifetime: Span,
  initial: Value,
  check: ShellLine,
  tune: ShellLine,
  check_timeout: Span?,
  tune_timeout: Span?,
}

pub data Step { shell_line: Text, timeout: Duration }

// One setting. `needs` has the positions of its direct prerequisites in the Lab.
pub data Calibration {
  name: Text,
  part: Text,
  needs: List<Size>,
  equipment: List<Text>,
  lifetime: Duration,
  initial: Text,
  check: Step,
  tune: Step,
}

// Each setting comes after its prerequisites, so there's no cycle, and one pass visits them in
// order.
pub type Lab { pub readonly settings: List<Calibration>, pub readonly retry_after: Duration }
  where every id, setting in settings {
    every need in setting.needs { need < id }
  }
  // The records and the status file know a setting by its name, so no two may share one.
  claim every id, setting in @settings {
    every earlier in 0..id { @settings[earlier].name != setting.name }
  }

pub data InvalidLab { reason: Text }

pub fn parse(source: [u8]) -> Lab {
  file = json.decode_strict<LabFile>(source) catch e { fail InvalidLab { reason: "{e}" } }
  if file.settings.is_empty() { fail InvalidLab { reason: "there are no settings" } }
  entries = prerequisites_first(file.settings)
  var ids = Map<Text, Size>()
  for id, entry in entries {
    invariant every earlier in 0..id { ids.get(entries[earlier].name) == earlier }

    if ids.has(entry.name) { panic("sorting doesn't repeat a setting") }
    ids[entry.name] = id
  }

  Lab {
    settings: entries.map(entry => entry.resolve(ids)),
    retry_after: file.retry_after?.duration else 15m,
  }
}

fn prerequisites_first(entries: [Entry]) -> List<Entry> {
  var by_name = Map<Text, Entry>()
  for entry in entries {
    if by_name.has(entry.name) {
      fail InvalidLab { reason: "two settings are named {entry.name}" }
    }

    by_name[entry.name] = entry
  }

  var edges = List<(Text, Text)>()
  for entry in entries {
    for need in entry.needs {
      if not by_name.has(need) {
        fail InvalidLab { reason: "{entry.name} needs {need}, which isn't a setting" }
      }

      edges.push((entry.name, need))
    }
  }

  match graph.dependency_order(by_name.keys(), edges) {
    :sorted(names) => names.map(name => by_name[name])
    :cycle(names) => fail InvalidLab {
      reason: "there's a cycle: {names.join(" needs ")} needs {names[0]}",
    }
  }
}

fn Entry.resolve(self, ids: Map<Text, Size>) -> Calibration {
  Calibration {
    name: @name,
    part: @part else @name,
    needs: Set.of(@needs.map(need => ids[need])).keys(),
    equipment: Set<Text>.of(@equipment.map(name => Text(name))).keys(),
    lifetime: @lifetime.duration,
    initial: @initial,
    check: Step { shell_line: @check, timeout: @check_timeout?.duration else forever },
    tune: Step { shell_line: @tune, timeout: @tune_timeout?.duration else forever },
  }
}

pub data UnknownPart { name: Text }

// Returns the settings of these parts.
pub fn Lab.settings_in(self, parts: [Text]) -> List<Size> {
  claim fails == any name in parts { not @settings.any(setting => setting.part == name) }
  claim if succeeds {
    (every id in result { id < @settings.size })
      and every id, setting in @settings { result.has(id) == parts.has(setting.part) }
  }

  for name in parts {
    if not @settings.any(setting => setting.part == name) { fail UnknownPart { name } }
  }

  var ids = List<Size>()
  for id, setting in @settings {
    if parts.has(setting.part) { ids.push(id) }
  }

  ids
}

pub fn Lab.equipment_of(self, ids: [Size]) -> Set<Text> {
  claim every id in ids {
    every name in @settings[id].equipment { result.has(name) }
  }

  claim every name in result {
    any id in ids { @settings[id].equipment.has(name) }
  }

  Set.of(ids.flat_map(id => @settings[id].equipment))
}

// Returns these settings and all that they depend on, directly or not, with prerequisites first.
pub fn Lab.with_prerequisites(self, ids: [Size]) -> List<Size> {
  claim every id in ids { result.has(id) }
  claim every id in ids {
    every below in 0..id {
      if depends_on(@settings, id, below) { result.has(below) }
    }
  }

  reached = @reachable_from(ids)
  prove every id in ids {
    every below in 0..id {
      if depends_on(@settings, id, below) { reached.has(below) }
    }
  } by {
    has_all_below(@settings, reached, id, below)
  }

  reached.keys().sorted()
}

fn Lab.reachable_from(self, ids: [Size]) -> Set<Size> {
  require every id in ids { id < @settings.size }
  claim every id in ids { result.has(id) }
  claim every id in result {
    if id < @settings.size {
      every need in @settings[id].needs { result.has(need) }
    }
  }

  // Every id is in range, but the search's own proof needs a closure that can't panic.
  graph.reachable(ids, id => if id < @settings.size { @settings[id].needs } else { [] })
}

// A set that has the direct prerequisites of all its settings has the indirect ones too.
proof fn has_all_below(settings: [Calibration], found: Set<Size>, id: Size, below: Size) {
  require found.has(id)
  require every member in found {
    if member < settings.size {
      every need in settings[member].needs { found.has(need) }
    }
  }

  claim if depends_on(settings, id, below) { found.has(below) }
  decreases id

  if id < settings.size {
    prove every need in settings[id].needs {
      if need < id and depends_on(settings, need, below) { found.has(below) }
    } by {
      has_all_below(settings, found, need, below)
    }
  }
}

// Says whether `prerequisite` is below `id`, directly or through other settings.
pub spec fn depends_on(settings: [Calibration], id: Int, prerequisite: Int) -> Bool {
  claim if result { 0 <= prerequisite < id }
  decreases max(id, 0)

  0 <= id < settings.size and any need in settings[id].needs {
    need < id and (need == prerequisite or depends_on(settings, need, prerequisite))
  }
}
