// Waits until an experiment's parts are ready and it's its turn, and then takes its locks.
import exec
import system
import tasks
import ./commands
import ./early { Asks }
import ./folder { LabFolder }
import ./gaps { Survey }
import ./guardian
import ./lab { Lab }
import ./ledger { Ledger }
import ./line { Place }
import ./locks
import ./marks { Stance }
import ./request { Checks, Request }

const poll_interval = 500ms

// The time that it takes to notice an early check comes off what that check has gained.
const early_poll_interval = 100ms

// An experiment that's standing by takes up to one poll to see that a check has made it ready. So
// just after a check, a later one gives it this long. It might otherwise be passed after each one.
const time_to_notice = 750ms
const just_checked = 2s

pub data GaveUp { reason: Text }

// The locks that an experiment holds, and the values that were ready once it held them.
pub type Booking { held: List<locks.Held>, pub readonly variables: List<exec.Variable> }

// An experiment that's waiting to start. `told` is the last reason that it gave for that.
type Applicant {
  folder: LabFolder,
  request: Request,
  place: Place,
  asks: Asks,
  may_give_way: Bool = true,
  told: Text = "",
}

// What an applicant found at one look, before it had any locks. `ids` are its parts' settings, and
// `ends` is the end that it would state if it started now.
data Glance { lab: Lab, ledger: Ledger, ids: List<Size>, equipment: Set<Text>, ends: Size? }

type Delay = not_ready(Text) | lacks_checks(Text) | locked_by_hand | in_use | held_back | giving_way

type Availability = booked(Booking) | delayed(Delay, equipment: Set<Text>)

// How much of its `--wait` an applicant has left.
type Patience = in_time | overdue | on_last_look

type Move = keep_waiting | look_once_more | give_up

// Giving way is no reason to give up. Held-back equipment gets one more look, since the work that's
// ahead may have just been killed.
table next_move(patience: Patience, delay: Delay) -> Move {
  :in_time | _           => :keep_waiting
  _        | :giving_way => :keep_waiting
  :overdue | :held_back  => :look_once_more
  _        | _           => :give_up
}

// An experiment holds its equipment back only while it waits for no more than that, and for checks.
table stance_for(delay: Delay) -> Stance {
  :lacks_checks(_) or :in_use or :held_back or :giving_way => :holding_back
  :not_ready(_) or :locked_by_hand                         => :standing_by
}

table reason_for(delay: Delay) -> Text {
  :not_ready(why)            => why
  :lacks_checks(why)         => why
  :locked_by_hand or :in_use => "the equipment is in use"
  :held_back or :giving_way  => "the equipment is held back for waiting work"
}

// Every part was ready for the whole length, by records that were read after the locks were taken,
// and by the clock after that. Those locks cover the parts' equipment, and every value that they
// rest on.
pub spec fn is_cleared(request: Request) -> Bool {
  locks.try_take returned some(_)
    and (after locks.try_take returned _ { LabFolder.load_ledger returned _ })
    and (after LabFolder.load_ledger returned _ { Clock.now called })
    and last LabFolder.load_lab returned lab
    and last LabFolder.load_ledger returned ledger
    and last Clock.now returned now
    and request.is_met_at(lab, ledger.records, now)
    and last locks.try_take(_, needs) returned _
    and every id, setting in lab.settings {
      if request.parts.has(setting.part) { locks.protects(needs, lab, id) }
    }
}

// It looked for work that's ahead in line on all of the parts' equipment, and found none that it
// may not pass.
pub spec fn has_its_turn(request: Request) -> Bool {
  last LabFolder.load_lab returned lab
    and last Place.is_behind(_, :holding_back, equipment) returned is_behind
    and (every setting in lab.settings {
      if request.parts.has(setting.part) {
        every name in setting.equipment { equipment.has(name) }
      }
    })
    and (not is_behind or fills_gap(request, equipment) or passes_latecomers(equipment))
}

spec fn fills_gap(request: Request, equipment: Set<Text>) -> Bool {
  last line.end_after(length) returned ends
    and request.length == length
    and last Place.survey returned survey
    and last Survey.has_gap(judged, wanted, until) returned true
    and identical(judged, survey)
    and identical(wanted, equipment)
    and until == ends
}

spec fn passes_latecomers(equipment: Set<Text>) -> Bool {
  last Place.survey returned survey
    and last Survey.is_held_only_by_latecomers(judged, wanted, _) returned true
    and identical(judged, survey)
    and identical(wanted, equipment)
}

pub fn wait_for_booking(folder: LabFolder, request: Request, time_to_wait: Duration) -> Booking {
  claim if succeeds { is_cleared(request) and has_its_turn(request) }

  deadline = Clock.monotonic() + time_to_wait
  var applicant = Applicant.new(folder, request), patience = Patience.in_time
  loop {
    if patience is :in_time and Clock.monotonic() >= deadline { patience = :overdue }
    (delay, equipment) = match applicant.try_to_book() {
      :booked(booking) => return booking
      :delayed(delay, equipment) => (delay, equipment)
    }

    // It doesn't give way twice running, nor just after early checks, which that might undo.
    applicant.may_give_way = delay is not :giving_way and not applicant.asks.is_waiting()
    pause = match next_move(patience, delay) {
      :keep_waiting => applicant.stand_in_line(delay, equipment)
      :look_once_more => {
        patience = :on_last_look
        guardian.time_to_leave
      }
      :give_up => fail GaveUp { reason: reason_for(delay) }
    }

    if tasks.sleep(pause) is not :woke { fail GaveUp { reason: reason_for(delay) } }
  }
}

fn Applicant.new(folder: LabFolder, request: Request) -> Applicant {
  Applicant {
    folder,
    request,
    place: Place.for_experiment(folder),
    asks: Asks.new(folder, request),
  }
}

// Renews its marks, and says why it's waiting. Returns the time until its next look.
fn Applicant.stand_in_line(edit self, delay: Delay, equipment: Set<Text>) -> Duration {
  @place.stand(stance_for(delay), equipment)
  if delay is not :lacks_checks(_) { @asks.withdraw() }
  if @asks.is_waiting() { @place.post(:checks_wanted) }
  if delay is :giving_way { return time_to_notice }

  reason = reason_for(delay)
  if reason != @told {
    Log.line("calkeeper: waiting: {system.unquoted_line(reason)}")
    @told = reason
  }

  if @asks.is_waiting() { early_poll_interval } else { poll_interval }
}

// The lab file is read each time, since mending it may be what the experiment is waiting for.
fn Applicant.try_to_book(edit self) -> Availability {
  claim if succeeds and result is :booked(_) { is_cleared(@request) and has_its_turn(@request) }

  @asks.begin_look()
  lab = @folder.load_lab()
  ids = lab.settings_in(@request.parts)
  @request.refuse_if_too_long(lab)
  equipment = lab.equipment_of(ids)
  ledger = @folder.load_ledger(lab)
  @asks.note_answers(lab, ledger)
  ends = @request.length.map(length => line.end_after(length))
  glance = Glance { lab, ledger, ids, equipment, ends }

  if @request.obstacle(glance.lab, glance.ledger, Clock.now()) is some(why) {
    return :delayed(@seek_checks(glance, why), glance.equipment)
  }

  if @hindrance(glance) is some(delay) { return :delayed(delay, glance.equipment) }
  @take_locks(glance)
}

// Call this if the parts aren't ready for the whole length, and say `why`.
fn Applicant.seek_checks(edit self, glance: Glance, why: Str) -> Delay {
  checks = @checks_to_come(glance.lab, glance.ledger) else return :not_ready(why)

  // It asks only when nothing else keeps it from starting, which includes what it asked for last.
  if @asks.are_needed(checks) and @hindrance(glance) is none and @may_ask(glance.lab, checks) {
    @asks.ask(glance.lab, glance.ledger, checks.early)
  } else {
    @asks.put_off(glance.lab, glance.ledger, @place, checks)
  }

  :lacks_checks(why)
}

// Takes the locks, and keeps them if the experiment can still start then.
fn Applicant.take_locks(self, glance: Glance) -> Availability {
  Glance { lab, ids, equipment, ends, .. } = glance
  held =
    locks.try_take(@folder, locks.for_experiment(lab, ids)) else return :delayed(:in_use, equipment)

  // A job may have ended since the glance, so only this look at the records counts.
  ledger = @folder.load_ledger(lab)
  variables = commands.variables(lab, ledger, lab.with_prerequisites(ids))
  must_give_way = @may_give_way
    and was_just_checked(ledger, Clock.now())
    and @place.is_behind(:standing_by, equipment)

  // This is the very end that had to fit a gap, so filling one never lengthens it.
  if not must_give_way {
    for own in held {
      if own.need is :equipment(name) { @place.occupy(own.lock, name, ends) }
    }
  }

  // The clock is read last, since the length counts from the start.
  if @request.obstacle(lab, ledger, Clock.now()) is some(why) {
    may_hold_back = @checks_to_come(lab, ledger) is not none
    return :delayed(if may_hold_back { :lacks_checks(why) } else { :not_ready(why) }, equipment)
  }

  if must_give_way {
    :delayed(:giving_way, equipment)
  } else {
    :booked(Booking { held, variables })
  }
}

// Returns what keeps the experiment from its equipment, if anything does.
fn Applicant.hindrance(edit self, glance: Glance) -> Delay? {
  Glance { lab, equipment, ends, .. } = glance
  usages = equipment.map(name => locks.usage(@folder, :equipment(name)))
  if usages.has(:locked_by_hand) { return :locked_by_hand }
  if usages.has(:in_use) { return :in_use }

  // The keeper holds equipment back before it frees it, so this has to come after that look.
  if not @place.is_behind(:holding_back, equipment) { return none }
  survey = @place.survey(lab)
  if ends is some(end) and survey.has_gap(equipment, end) { return none }
  if survey.is_held_only_by_latecomers(equipment, @place.held_since()) { none } else { :held_back }
}

// Returns the checks that the experiment lacks, if that's all that it lacks and they're sure to
// come.
fn Applicant.checks_to_come(self, lab: Lab, ledger: Ledger) -> Checks? {
  if not line.is_posted(@folder, :keeper_runs) { return none }
  checks = try @request.checks_lacking(lab, ledger, Clock.now())
  needed = lab.equipment_of(lab.settings_in(@request.parts) + checks.due + checks.early)
  if needed.any(name => locks.usage(@folder, :equipment(name)) is :locked_by_hand) { return none }
  checks
}

// Says whether the work that's ahead in line lets the early checks use their equipment.
fn Applicant.may_ask(self, lab: Lab, checks: Checks) -> Bool {
  equipment = lab.equipment_of(checks.early)
  not @place.is_behind(:holding_back, equipment)
    or @place.survey(lab).allows_early_checks(equipment)
}

fn was_just_checked(ledger: Ledger, now: Moment) -> Bool {
  ledger.records.any(record => record.finding is some(finding) and now - finding.at < just_checked)
}
