// Waits until an experiment's parts are ready and it's its turn, and then takes its locks.
import exec
import io
import system
import tasks
import ./commands
import ./early { Asks }
import ./folder { LabFolder }
import ./gaps { Survey }
import ./guardian
import ./lab { Lab }
import ./ledger { Ledger }
import ./line { Place }
import ./locks
import ./request { Checks, Request }

const poll_interval = 500ms

// The time that it takes to notice an early check comes off what that check has gained.
const early_poll_interval = 100ms

// An experiment that's standing by takes up to one poll to see that a check has made it ready. So
// just after a check, a later one gives it this long. It might otherwise be passed after each one.
const time_to_notice = 750ms
const just_checked = 2s

pub data GaveUp { reason: Text }

// The locks that an experiment holds, and the values that were ready once it held them.
pub type Booking { held: List<io.Lock>, pub readonly variables: List<exec.Variable> }

type Delay = not_ready(Text) | lacks_checks(Text) | locked_by_hand | in_use | held_back | giving_way

type Availability = booked(Booking) | delayed(Delay, equipment: Set<Text>)

table reason_for(delay: Delay) -> Text {
  :not_ready(why)            => why
  :lacks_checks(why)         => why
  :locked_by_hand or :in_use => "the equipment is in use"
  :held_back or :giving_way  => "the equipment is held back for waiting work"
}

// Every part was ready for the whole length, by records that were read after the locks were taken,
// and by the clock after that. Those locks cover the parts' equipment, and every value that they
// rest on.
pub spec fn is_cleared(request: Request) -> Bool {
  locks.try_take returned some(_)
    and (after locks.try_take returned _ { LabFolder.load_ledger returned _ })
    and (after LabFolder.load_ledger returned _ { Clock.now called })
    and last LabFolder.load_lab returned lab
    and last LabFolder.load_ledger returned ledger
    and last Clock.now returned now
    and request.is_met_at(lab, ledger.records, now)
    and last locks.try_take(_, needs) returned _
    and every id, setting in lab.settings {
      if request.parts.has(setting.part) { locks.protects(needs, lab, id) }
    }
}

// It looked for work that's ahead in line on all of the parts' equipment, and found none that it
// may not pass.
pub spec fn has_its_turn(request: Request) -> Bool {
  last LabFolder.load_lab returned lab
    and last Place.is_behind(_, :holding_back, equipment) returned is_behind
    and (every setting in lab.settings {
      if request.parts.has(setting.part) {
        every name in setting.equipment { equipment.has(name) }
      }
    })
    and (not is_behind or fills_gap(request, equipment) or passes_latecomers(equipment))
}

spec fn fills_gap(request: Request, equipment: Set<Text>) -> Bool {
  last line.end_after(length) returned ends
    and request.length == length
    and last Place.survey returned survey
    and last Survey.has_gap(judged, wanted, until) returned true
    and identical(judged, survey)
    and identical(wanted, equipment)
    and until == ends
}

spec fn passes_latecomers(equipment: Set<Text>) -> Bool {
  last Place.survey returned survey
    and last Survey.is_held_only_by_latecomers(judged, wanted, _) returned true
    and identical(judged, survey)
    and identical(wanted, equipment)
}

pub fn wait_for_booking(folder: LabFolder, request: Request, patience: Duration) -> Booking {
  claim if succeeds { is_cleared(request) and has_its_turn(request) }

  deadline = Clock.monotonic() + patience
  var place = Place.for_experiment(folder), asks = Asks.new(folder, request)
  var gives_way = true, is_last_look = false, told = ""
  loop {
    now = Clock.monotonic()
    (delay, equipment) = match try_to_book(folder, request, edit place, edit asks, gives_way) {
      :booked(booking) => return booking
      :delayed(delay, equipment) => (delay, equipment)
    }

    // Giving way is no reason to give up, and isn't done twice running. Nor is it done just after
    // early checks, which it might undo.
    reason = reason_for(delay)
    gives_way = delay is not :giving_way and not asks.is_waiting()
    if delay is not :giving_way and now >= deadline {
      if delay is not :held_back or is_last_look { fail GaveUp { reason } }

      // The work that's ahead may have just been killed.
      is_last_look = true
      if tasks.sleep(guardian.time_to_leave) is :woke { continue }
      fail GaveUp { reason }
    }

    // It holds its equipment back only while it waits for no more than that, and for checks.
    match delay {
      :lacks_checks(_) | :in_use | :held_back | :giving_way => place.stand(:holding_back, equipment)
      :not_ready(_) | :locked_by_hand => place.stand(:standing_by, equipment)
    }

    if delay is not :lacks_checks(_) { asks.withdraw() }
    if asks.is_waiting() { place.post(:checks_wanted) }

    if delay is not :giving_way and reason != told {
      Log.line("calkeeper: waiting: {system.unquoted_line(reason)}")
      told = reason
    }

    pause = if delay is :giving_way {
      time_to_notice
    } else if asks.is_waiting() {
      early_poll_interval
    } else {
      poll_interval
    }

    if tasks.sleep(pause) is not :woke { fail GaveUp { reason } }
  }
}

// The lab file is read each time, since mending it may be what the experiment is waiting for.
fn try_to_book(
  folder: LabFolder,
  request: Request,
  edit place: Place,
  edit asks: Asks,
  gives_way: Bool,
) -> Availability {
  claim if succeeds and result is :booked(_) { is_cleared(request) and has_its_turn(request) }

  asks.begin_look()
  lab = folder.load_lab()
  ids = lab.settings_in(request.parts)
  request.refuse_if_too_long(lab)
  equipment = lab.equipment_of(ids)

  glance = folder.load_ledger(lab)
  asks.note_answers(lab, glance)
  ends = request.length.map(length => line.end_after(length))
  if request.obstacle(lab, glance, Clock.now()) is some(why) {
    checks =
      checks_to_come(folder, lab, glance, request) else return :delayed(:not_ready(why), equipment)

    // It asks only when nothing else keeps it from starting, which includes what it asked for last.
    if asks.are_needed(checks)
        and hindrance(folder, lab, edit place, equipment, ends) is none
        and may_check_early(lab, place, lab.equipment_of(checks.early)) {
      asks.ask(lab, glance, checks.early)
    } else {
      asks.put_off(lab, glance, place, checks)
    }

    return :delayed(:lacks_checks(why), equipment)
  }

  if hindrance(folder, lab, edit place, equipment, ends) is some(delay) {
    return :delayed(delay, equipment)
  }

  held =
    locks.try_take(folder, locks.for_experiment(lab, ids)) else return :delayed(:in_use, equipment)

  // A job may have ended since the records were read, so only this look at them counts.
  ledger = folder.load_ledger(lab)
  variables = commands.variables(lab, ledger, lab.with_prerequisites(ids))
  must_give_way =
    gives_way and was_just_checked(ledger, Clock.now()) and place.is_behind(:standing_by, equipment)

  // This is the very end that had to fit a gap, so filling one never lengthens it. The locks on the
  // equipment come first.
  if not must_give_way {
    for at, name in equipment.keys().sorted() { place.occupy(held[at], name, ends) }
  }

  // The clock is read last, since the length counts from the start.
  if request.obstacle(lab, ledger, Clock.now()) is some(why) {
    may_hold_back = checks_to_come(folder, lab, ledger, request) is not none
    return :delayed(if may_hold_back { :lacks_checks(why) } else { :not_ready(why) }, equipment)
  }

  if must_give_way {
    :delayed(:giving_way, equipment)
  } else {
    :booked(Booking { held, variables })
  }
}

// Returns what keeps the experiment from its equipment, if anything does. `ends` is its stated end.
fn hindrance(
  folder: LabFolder,
  lab: Lab,
  edit place: Place,
  equipment: Set<Text>,
  ends: Size?,
) -> Delay? {
  usages = equipment.map(name => locks.usage(folder, :equipment(name)))
  if usages.has(:locked_by_hand) { return :locked_by_hand }
  if usages.has(:in_use) { return :in_use }

  // The keeper holds equipment back before it frees it, so this has to come after that look.
  if not place.is_behind(:holding_back, equipment) { return none }
  survey = place.survey(lab)
  if ends is some(end) and survey.has_gap(equipment, end) { return none }
  if survey.is_held_only_by_latecomers(equipment, place.held_since()) { none } else { :held_back }
}

// Returns the checks that the experiment lacks, if that's all that it lacks and they're sure to
// come.
fn checks_to_come(folder: LabFolder, lab: Lab, ledger: Ledger, request: Request) -> Checks? {
  if not line.is_posted(folder, :keeper_runs) { return none }
  checks = try request.checks_lacking(lab, ledger, Clock.now())
  needed = lab.equipment_of(lab.settings_in(request.parts) + checks.due + checks.early)
  if needed.any(name => locks.usage(folder, :equipment(name)) is :locked_by_hand) { return none }
  checks
}

fn may_check_early(lab: Lab, place: Place, equipment: Set<Text>) -> Bool {
  not place.is_behind(:holding_back, equipment) or place.survey(lab).allows_early_checks(equipment)
}

fn was_just_checked(ledger: Ledger, now: Moment) -> Bool {
  ledger.records.any(record => record.finding is some(finding) and now - finding.at < just_checked)
}
