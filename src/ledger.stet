// What's known about each setting: its value, and what its latest check found.
//
// Events are put in order by a count of steps and not by the clock, so "checked after the latest
// change" stays exact when two things happen in one instant, or someone sets the clock.
import json { Json }
import ./lab { Calibration, Lab }

// What a check answers.
pub type Verdict = pass | off | nonsense

// How a job ended. A tuning's new value comes with the verdict of a check on that value.
pub type Outcome = checked(Verdict) | tuned(Text, Verdict) | failed(Text)

pub type Conclusion = passed | off | nonsense | failed(Text)

// `began` is the ledger's step when the job started, so the job saw the changes up to that step.
// `traced_from` is the setting whose nonsense led to this job.
pub data Finding { conclusion: Conclusion, at: Moment, began: Size, traced_from: Text? }

// A doubt that only a check begun at `step` or later can clear.
pub data Suspicion { traced_from: Text, step: Size }

// The parts of the lab file that give a check its meaning.
pub data Definition { check: Text, needs: List<Text>, equipment: List<Text> }

// Version 0 is the lab file's initial value. `changed` is the step of the latest change.
pub data Record {
  value: Text,
  version: Size,
  changed: Size,
  definition: Definition,
  finding: Finding? = none,
  suspicion: Suspicion? = none,
}

pub data Saved { step: Size, settings: Map<Text, Record> }
  where every _, record in settings { record.is_within(step) },
    "a record is ahead of the count of steps"

pub Saved is Json { is_saved = true }

pub fn Saved.empty() -> Saved { Saved { step: 0, settings: Map() } }

fn Record.is_within(self, step: Int) -> Bool {
  @changed <= step and (@finding?.began else 0) <= step and (@suspicion?.step else 0) <= step
}

// The named setting has this value, as its next version. It hasn't been checked, and has changed
// after every check so far. No other record is touched.
pub spec fn Saved.is_set_from(self, was: Saved, name: Text, value: Text) -> Bool {
  @settings.get(name) is some(record)
    and record.value == value
    and record.version == (was.settings.get(name)?.version else 0) + 1
    and record.finding is none
    and record.changed > was.step
    and every other: Text {
      other == name or @settings.get(other) == was.settings.get(other)
    }
}

// Returns the records with setting `id` set by hand. It works on the saved records and not on a
// Ledger, which would bring in the lab file's edits to other settings.
pub fn Saved.with_value(self, lab: Lab, id: Size, value: Text) -> Saved {
  require id < lab.settings.size
  claim result.is_set_from(self, lab.settings[id].name, value)

  setting = lab.settings[id]
  step = @step + 1
  var settings = copy @settings
  settings[setting.name] = Record {
    value,
    version: (@settings.get(setting.name)?.version else 0) + 1,
    changed: step,
    definition: definition_of(lab, setting),
  }

  Saved { step, settings }
}

// How a setting's value, as the ledger was opened, compares with the one that was saved.
pub type Origin = kept | replaced | unrecorded

// `records` and `origins` are in the Lab's order. `retired` keeps the settings that have left the
// lab file, so that a slip there doesn't lose a tuned value.
pub type Ledger {
  pub readonly records: List<Record>,
  pub readonly origins: List<Origin>,
  pub readonly step: Size,
  pub readonly retired: Map<Text, Record>,
}
  claim every record in @records { record.is_within(@step) }
  // Rule 3: nothing but a job's outcome changes a value or a version.
  claim every method except [enter] { has_same_values(old self, self) }
  claim every method { identical(@retired, old @retired) }

pub spec fn has_same_values(was: Ledger, now: Ledger) -> Bool {
  was.records.size == now.records.size and every id, record in now.records {
    record.value == was.records[id].value and record.version == was.records[id].version
  }
}

// The ledger has every tuned value that was saved, with its version, however the lab file has been
// edited. A setting that was never tuned has its initial value, and `origins` is exact.
pub spec fn Ledger.is_opened_from(self, lab: Lab, saved: Saved) -> Bool {
  @records.size == lab.settings.size
    and (every id, setting in lab.settings {
      if saved.settings.get(setting.name) is some(earlier) and earlier.version > 0 {
        @records[id].value == earlier.value and @records[id].version == earlier.version
      } else {
        @records[id].value == setting.initial and @records[id].version == 0
      }
    })
    and @origins.size == lab.settings.size
    and (every id, setting in lab.settings {
      match saved.settings.get(setting.name) {
        some(earlier) => @origins[id]
          == if earlier.value == @records[id].value { :kept } else { :replaced }
        none => @origins[id] is :unrecorded
      }
    })
    and every name, earlier in saved.settings {
      has_setting(lab, name) or @retired.get(name) == earlier
    }
}

// `saved` has all of the ledger's records, each under its setting's name.
pub spec fn Ledger.is_saved_in(self, lab: Lab, saved: Saved) -> Bool {
  @records.size == lab.settings.size
    and saved.step == @step
    and (every id, setting in lab.settings { saved.settings.get(setting.name) == @records[id] })
    and every name, record in @retired {
      has_setting(lab, name) or saved.settings.get(name) == record
    }
}

pub spec fn has_setting(lab: Lab, name: Str) -> Bool {
  any setting in lab.settings { setting.name == name }
}

// A run that tunes nothing saves every tuned value and version that it found, whatever its lab
// file.
pub proof fn restart_keeps_tunings(
  lab: Lab,
  found: Saved,
  opened: Ledger,
  later: Ledger,
  left: Saved,
) {
  require opened.is_opened_from(lab, found), later.is_saved_in(lab, left)
  require has_same_values(opened, later), identical(opened.retired, later.retired)
  claim every name, was in found.settings {
    if was.version > 0 {
      left.settings.get(name) is some(kept)
        and kept.value == was.value
        and kept.version == was.version
    }
  }
}

// Matches saved records with the lab file. A setting that's new, or whose definition was edited,
// counts as changed.
pub fn Ledger.open(lab: Lab, saved: Saved) -> Ledger {
  claim result.is_opened_from(lab, saved)

  claim every id, setting in lab.settings {
    result.records[id].definition == definition_of(lab, setting)
  }

  // A record is kept whole if its check still means the same. Otherwise the setting has no finding,
  // and has changed after every check that was saved.
  claim every id, setting in lab.settings {
    spec record = result.records[id]
    if saved.settings.get(setting.name) is some(earlier)
        and earlier.value == record.value
        and earlier.definition == record.definition {
      record == earlier
    } else {
      record.finding is none and record.changed > saved.step
    }
  }

  step = saved.step + 1
  var records = List<Record>(), origins = List<Origin>(), retired = copy saved.settings
  for setting in lab.settings {
    definition = definition_of(lab, setting)
    var record = Record { value: setting.initial, version: 0, changed: step, definition }
    if saved.settings.get(setting.name) is some(earlier) {
      if earlier.version > 0 {
        record.value = earlier.value
        record.version = earlier.version
      }

      if earlier.value == record.value and earlier.definition == definition { record = earlier }
      origins.push(if earlier.value == record.value { :kept } else { :replaced })
    } else {
      origins.push(:unrecorded)
    }

    records.push(record)
    _ = retired.swap_remove(setting.name)
  }

  Ledger { records, origins, step, retired }
}

fn definition_of(lab: Lab, setting: Calibration) -> Definition {
  Definition {
    check: setting.check.shell_line,
    needs: setting.needs.map(need => lab.settings[need].name).sorted(),
    equipment: setting.equipment.sorted(),
  }
}

pub fn Ledger.to_saved(self, lab: Lab) -> Saved {
  require @records.size == lab.settings.size
  claim @is_saved_in(lab, result)

  var settings = Map<Text, Record>()
  for id, setting in lab.settings {
    invariant every done in 0..id { settings.get(lab.settings[done].name) == @records[done] }

    settings[setting.name] = @records[id]
  }

  for name, record in @retired {
    invariant every id, setting in lab.settings { settings.get(setting.name) == @records[id] }
    invariant every done, kept in @retired {
      has_setting(lab, done)
        or settings.get(done) == if _rest.has(done) { none } else { some(kept) }
    }

    _ = settings.get_or_insert(name, record)
  }

  Saved { step: @step, settings }
}

// A bad result from an earlier run may be days old, or its cause may have been mended. Without it,
// the setting gets a quick check before anything else is done to it.
pub fn Ledger.forget_bad_findings(edit self) {
  // That's all that it forgets. In particular, a doubt outlasts a restart.
  claim @step == old @step and every id, was in old @records {
    @records[id]
      == if was.finding?.conclusion is some(:passed) {
        was
      } else {
        Record { ..was, finding: none }
      }
  }

  for edit record in @records {
    if record.finding?.conclusion != :passed { record.finding = none }
  }
}

pub fn Ledger.forget_finding(edit self, id: Size) {
  require id < @records.size
  claim @records[id].finding is none

  @records[id].finding = none
}

// Enters the outcome of a job on setting `id`, which started at step `began` and ran until `at`.
pub fn Ledger.enter(edit self, lab: Lab, id: Size, began: Size, outcome: Outcome, at: Moment) {
  require id < lab.settings.size == @records.size, began <= @step
  claim @records.size == (old @records).size and @step == old @step + 1

  // Only a tuning that finished, and whose value passed the check, changes a value or a version.
  // The change then comes after every check so far, including those that are still running.
  claim every other in 0..@records.size {
    spec was = (old @records)[other]
    spec record = @records[other]
    if other == id and outcome is :tuned(value, :pass) {
      record.value == value and record.version == was.version + 1 and record.changed > old @step
    } else {
      record.value == was.value and record.version == was.version and record.changed == was.changed
    }
  }

  // The setting gets a finding that says what happened, and no other finding changes.
  claim @records[id].finding is some(finding)
    and finding.began == began
    and finding.at == at
    and (finding.conclusion is :passed) == (outcome is :checked(:pass) | :tuned(_, :pass))
    and (finding.conclusion is :off) == (outcome is :checked(:off))
    and (finding.conclusion is :nonsense) == (outcome is :checked(:nonsense))
  claim every other in 0..@records.size {
    other == id or @records[other].finding == (old @records)[other].finding
  }

  // Nonsense puts each direct prerequisite in doubt, and only a later job on it lifts a doubt.
  claim if outcome is :checked(:nonsense) | :tuned(_, :nonsense) {
    every need in lab.settings[id].needs {
      @records[need].suspicion is some(suspicion) and suspicion.step > old @step
    }
  }

  claim every other in 0..@records.size {
    if (old @records)[other].suspicion is some(doubt) and (other != id or began < doubt.step) {
      @records[other].suspicion is some(kept) and kept.step >= doubt.step
    }
  }

  @step += 1
  edit record = @records[id]
  traced_from = record.traced_from()
  if record.suspicion is some(suspicion) and suspicion.step <= began { record.suspicion = none }
  record.finding = Finding { conclusion: conclude(outcome), at, began, traced_from }
  if outcome is :tuned(value, :pass) {
    record.value = value
    record.version += 1
    record.changed = @step
  }

  if outcome is :checked(:nonsense) | :tuned(_, :nonsense) {
    setting = lab.settings[id]
    doubt = Suspicion { traced_from: traced_from else setting.name, step: @step }
    for need in setting.needs { @records[need].suspicion = doubt }
  }
}

// Returns the setting whose nonsense led to a job on this one. A trace carries on from the check
// that found the drift to the tuning that follows it.
fn Record.traced_from(self) -> Text? {
  if @suspicion is some(suspicion) { return suspicion.traced_from }
  finding = try @finding
  if finding.conclusion is :off | :nonsense { finding.traced_from } else { none }
}

fn conclude(outcome: Outcome) -> Conclusion {
  match outcome {
    :checked(:pass) | :tuned(_, :pass) => :passed
    :checked(:off) => :off
    :checked(:nonsense) => :nonsense
    :tuned(value, verdict) =>
      :failed("tuning gave {value}, but the check on that said {verdict.name}")
    :failed(reason) => :failed(reason)
  }
}
