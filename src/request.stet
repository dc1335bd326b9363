// What an experiment asks for, and what its settings still lack for that.
import ./freshness
import ./lab { Lab, depends_on }
import ./ledger { Ledger, Record }
import ./status { Status, are_parts_ready_at }

// `length` counts from when the command starts.
pub data Request { parts: List<Text>, length: Duration? = none }

// No check of this setting could ever last for the experiment's length.
pub data TooLong { name: Text, lifetime: Duration }

// Rules 6 and 7: the parts are ready, and stay so at every moment of the length.
pub spec fn Request.is_met_at(self, lab: Lab, records: [Record], now: Moment) -> Bool {
  every later: Moment {
    if now <= later and later - now <= (@length else 0s) {
      are_parts_ready_at(lab, records, @parts, later)
    }
  }
}

// Returns the parts' settings, and their prerequisites at every depth.
pub fn Request.relies_on(self, lab: Lab) -> List<Size> {
  lab.with_prerequisites(lab.settings_in(@parts))
}

pub fn Request.refuse_if_too_long(self, lab: Lab) {
  // It lets through no length that one of those settings can't cover.
  claim if succeeds and @length is some(length) {
    every id, setting in lab.settings {
      every below in 0..=id {
        if @parts.has(setting.part) and (below == id or depends_on(lab.settings, id, below)) {
          length < lab.settings[below].lifetime
        }
      }
    }
  }

  length = @length else return
  shortest = @relies_on(lab).min_by(id => lab.settings[id].lifetime) else return
  setting = lab.settings[shortest]
  if setting.lifetime <= length {
    fail TooLong { name: setting.name, lifetime: setting.lifetime }
  }
}

// Returns why the experiment isn't ready, if it isn't.
pub fn Request.obstacle(self, lab: Lab, ledger: Ledger, now: Moment) -> Text? {
  claim if succeeds and result is none { @is_met_at(lab, ledger.records, now) }
  claim if succeeds and @length is none {
    (result is none) == are_parts_ready_at(lab, ledger.records, @parts, now)
  }

  // It isn't kept waiting if its parts will still be ready after its end.
  claim every later: Moment {
    if succeeds
        and later - now > (@length else 0s)
        and are_parts_ready_at(lab, ledger.records, @parts, now)
        and are_parts_ready_at(lab, ledger.records, @parts, later) {
      result is none
    }
  }

  status = Status.new(lab, ledger, now)
  if @parts.filter_map(name => status.parts[name].reason).first() is some(why) { return why }
  length = try @length
  if @parts.all(name => status.parts[name].ready_until is some(until) and length < until - now) {
    return none
  }

  first = @relies_on(lab).min_by(id => expiry(lab, ledger, id)) else panic("a part has a setting")
  "{lab.settings[first].name} runs out first, before the experiment would end"
}

// `due` will be checked anyway. `early` are fresh, but would expire within the length.
pub data Checks { due: List<Size> = [], early: List<Size> = [] }

// Returns the checks that the experiment lacks, or none if it lacks more than checks. `ledger` is
// as it was just opened.
pub fn Request.checks_lacking(self, lab: Lab, ledger: Ledger, now: Moment) -> Checks? {
  // Only a setting that would expire within the length is checked early.
  claim if succeeds and result is some(checks) {
    every id in checks.early {
      @length is some(length)
        and ledger.records[id].finding is some(finding)
        and finding.at + lab.settings[id].lifetime - now <= length
    }
  }

  standings = freshness.assess(lab, ledger, now)
  var checks = Checks {}
  for id in @relies_on(lab) {
    match standings[id].condition {
      :fresh => if @length is some(length) and expiry(lab, ledger, id) - now <= length {
        checks.early.push(id)
      }
      // The lab file has changed since a keeper started, so this also lacks a restart.
      :unchecked if ledger.records[id].changed == ledger.step => return none
      :unchecked | :outdated | :suspected | :expired => checks.due.push(id)
      :off | :nonsense | :failed | :retry_due => return none
    }
  }

  checks
}

fn expiry(lab: Lab, ledger: Ledger, id: Size) -> Moment {
  finding = ledger.records[id].finding else panic("what's fresh has been checked")
  finding.at + lab.settings[id].lifetime
}
