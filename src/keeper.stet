// The keeper's loop. It alone changes the ledger, while the commands that it starts run side by
// side.
import system
import tasks
import ./commands { Commands, Ended }
import ./early
import ./folder { LabFolder, OwnLab }
import ./freshness { Standing, is_ready_at }
import ./lab { Lab }
import ./ledger { Ledger, Outcome, Record, has_same_values }
import ./line { Place }
import ./locks
import ./marks { job_ticket, shared_ticket }
import ./schedule { Bench, Job }
import ./status { Status }
import ./status_file { StatusFile }

// How often the keeper looks for settings that have expired, and equipment that has come free.
const tick = 250ms

// Starting would change the values of these settings, which running experiments rely on.
pub data ValuesInUse { names: List<Text> }

pub type Mode = once | until_stopped

// Who else has a piece of equipment.
type Other = nobody | experiment | by_hand

type Keeper {
  own: OwnLab,
  lab: Lab,
  mode: Mode,
  ledger: Ledger,
  status_file: StatusFile,
  bench: Bench,
  commands: Commands,
  // The running jobs' locks, by the position of their setting.
  held: Map<Size, List<locks.Held>> = Map(),
  // What's been seen of the equipment in this tick. Looking after every job would slow a large lab.
  others: Map<Text, Other> = Map(),
  tick_began: MonotonicTime = MonotonicTime.distant_past(),
}

// Works until the task is canceled or, for `:once`, until there's nothing left to do. Returns
// whether every setting is then ready.
pub fn run(take own: OwnLab, mode: Mode) -> Bool {
  // The records are read once, when no other keeper can be writing them. Rule 10: what the file
  // holds later is never taken for this keeper's own.
  claim OwnLab.adopt_records.calls.size <= 1
  claim before LabFolder.load_ledger { OwnLab.adopt_records returned _ }
  claim LabFolder.load_ledger.calls.size <= 1
  claim before LabFolder.load_ledger { LabFolder.lock_for_keeper returned _ }

  // Rule 3: until a job's outcome is entered, what's saved has the values that were read.
  claim before OwnLab.save_ledger(_, _, ledger) {
    last LabFolder.load_ledger returned loaded
      and (Ledger.enter called or has_same_values(loaded, ledger))
  }

  // Rule 12: the first save comes after its own status. Keeper.finish_jobs makes the rest.
  claim before OwnLab.save_ledger(_, lab, ledger) {
    Ledger.enter called
      or (last OwnLab.save_status(_, shown) returned _
        and last Clock.now returned now
        and last Status.new(_, _, now) returned truth
        and identical(shown, truth)
        and shown.is_backed_by(lab, ledger.records, now))
  }

  // Rule 6: nothing is saved or run until the values that the start changes have been locked.
  claim before OwnLab.save_ledger { lock_changing_values returned _ }
  claim before Keeper.work { lock_changing_values returned _ }
  claim before lock_changing_values(_, lab, ledger) {
    last LabFolder.load_ledger(_, opened_for) returned loaded
      and identical(opened_for, lab)
      and identical(loaded, ledger)
  }

  folder = own.folder
  lab = folder.load_lab()
  _lock = folder.lock_for_keeper()
  own.adopt_records()
  var ledger = folder.load_ledger(lab)
  locks.prepare_all(folder, lab)
  changing = lock_changing_values(folder, lab, ledger)
  ledger.forget_bad_findings()

  // Rule 12: saving turns the lab file's edits into changes, so the status file goes first.
  status_file = StatusFile.create(own, Status.new(lab, ledger, Clock.now()))
  own.save_ledger(lab, ledger)
  _ = take changing

  var keeper = Keeper {
    own,
    lab,
    mode,
    ledger,
    status_file,
    bench: Bench.new(),
    commands: Commands.new(folder),
  }

  all_ready = keeper.work() catch e {
    keeper.commands.stop_all()
    fail e
  }

  keeper.commands.stop_all()
  all_ready
}

// Locks each value that saving this ledger would replace, as a tuning does.
fn lock_changing_values(folder: LabFolder, lab: Lab, ledger: Ledger) -> List<locks.Held> {
  require ledger.origins.size == lab.settings.size
  claim if succeeds {
    every id, setting in lab.settings {
      if ledger.origins[id] is :replaced {
        any locks.try_take(_, needs) returned some(_) { needs.has(:tuning(setting.name)) }
      }
    }
  }

  var held = List<locks.Held>(), in_use = List<Text>()
  for id, setting in lab.settings {
    need: locks.Need = :tuning(setting.name)
    match ledger.origins[id] {
      :kept => {}
      :replaced => match take locks.try_take(folder, [need]) {
        some(lock) => held.append(lock)
        none => in_use.push(setting.name)
      }
      // No experiment can start on this one, but one may be running if the records were lost.
      :unrecorded => if locks.usage(folder, need) is :in_use { in_use.push(setting.name) }
    }
  }

  if not in_use.is_empty() { fail ValuesInUse { names: in_use } }
  held
}

fn Keeper.work(edit self) -> Bool {
  // Rules 2 and 4: a job starts only if it's due by the ledger as it stands.
  claim before Commands.start(_, lab, ledger, running) {
    last schedule.due_jobs(judged_lab, judged, _) returned due
      and identical(judged_lab, lab)
      and identical(judged, ledger)
      and due.has(running.job)
  }

  claim before schedule.due_jobs(_, _, now) { last Clock.now returned clock and clock == now }

  // The status file is written from Status.new, as of the present, or just withdraws readiness.
  claim before OwnLab.save_status(_, status) {
    last Status.new(_, _, now) returned truth
      and (identical(status, truth)
        or (last Status.limited_by(_, limit) returned limited
          and identical(limit, truth)
          and identical(status, limited)))
      and last Clock.now returned clock
      and clock == now
  }

  // It reports success only if every setting is ready.
  claim if succeeds and result {
    last Clock.now returned now
      and every id in 0..@lab.settings.size { is_ready_at(@lab, @ledger.records, id, now) }
  }

  // This goes when the work ends, so nothing is held back while the commands are being stopped.
  var place = Place.for_keeper(@own.folder)
  while not tasks.is_canceled() {
    place.post(:keeper_runs)
    @finish_jobs(edit place)
    now = Clock.now()
    standings = freshness.assess(@lab, @ledger, now)
    @publish(standings, now)

    jobs = @due_jobs(now)
    if @mode is :once and jobs.is_empty() and @bench.running.is_empty() {
      return standings.all(standing => standing.is_ready())
    }

    for at, job in jobs {
      if job.is_early and @is_needed_by(jobs[..at], job) { continue }
      @start_if_free(job, edit place)
    }

    place.stand_with(:holding_back, @equipment_awaited_by(jobs))
    tasks.limit_waits(tick, () => @commands.wait())
  }

  false
}

// With retries, a run over broken equipment might never end.
fn Keeper.due_jobs(self, now: Moment) -> List<Job> {
  asked = early.asked_for(@own.folder, @lab, @ledger)
  schedule.due_jobs(@lab, @ledger, now, asked)
    .filter(job => @mode is :until_stopped or not job.is_retry)
}

// Says whether one of the jobs `ahead` needs this job's equipment, and is waiting for a running
// job. Early checks could otherwise take its pieces by turns, for as long as experiments keep
// coming.
fn Keeper.is_needed_by(self, ahead: [Job], job: Job) -> Bool {
  wanted = @lab.settings[job.id].equipment
  ahead.any(other => {
    equipment = @lab.settings[other.id].equipment
    equipment.any(name => wanted.has(name))
      and not @bench.has_room(@lab, other)
      and not @waits_for_value(other)
      and not @has_other(equipment, :by_hand)
  })
}

fn Keeper.has_other(self, equipment: [Text], other: Other) -> Bool {
  equipment.any(name => @others.get(name) == other)
}

// Returns the equipment of those jobs that wait only for equipment, none of which is locked by
// hand, with their tickets. It leaves out what the running jobs have, to spare open files.
fn Keeper.equipment_awaited_by(edit self, jobs: [Job]) -> Map<Text, List<Size>> {
  running = Set.of(@bench.running.map(other => other.job.id))
  waiting =
    jobs.filter(job => not running.has(job.id) and not @waits_for_value(job)).map(job => job.id)
  wanted = @lab.equipment_of(waiting).difference(@lab.equipment_of(running.keys()))
  @look_for_others(wanted)
  var awaited = Map<Text, List<Size>>()
  for id in waiting {
    equipment = @lab.settings[id].equipment
    if @has_other(equipment, :by_hand) { continue }
    ticket = if @has_other(equipment, :experiment) { job_ticket(id) } else { shared_ticket }
    for name in equipment {
      if wanted.has(name) { awaited.get_or_insert(name, []).push_unique(ticket) }
    }
  }

  awaited
}

fn Keeper.look_for_others(edit self, equipment: Set<Text>) {
  now = Clock.monotonic()
  if now - @tick_began >= tick {
    @others.clear()
    @tick_began = now
  }

  for name in equipment {
    if @others.has(name) { continue }
    @others[name] = match locks.usage(@own.folder, :equipment(name)) {
      :locked_by_hand => :by_hand
      :in_use if line.has_experiment(@own.folder, name) => :experiment
      :in_use | :free => :nobody
    }
  }
}

// Says whether this is a tuning of a value that a running job or experiment relies on.
fn Keeper.waits_for_value(self, job: Job) -> Bool {
  job.action is :tune
    and (@bench.running.any(other => other.relies_on.has(job.id))
      or locks.usage(@own.folder, :tuning(@lab.settings[job.id].name)) is not :free)
}

fn Keeper.start_if_free(edit self, job: Job, edit place: Place) {
  // A job is dated with the step of the values that it's given, and starts with its locks held.
  claim before Commands.start(_, lab, ledger, running) {
    running.job == job
      and running.began == ledger.step
      and any locks.try_take(_, needs) returned some(_) { needs == locks.for_job(lab, job) }
  }

  if not @bench.has_room(@lab, job) { return }
  @held[job.id] = locks.try_take(@own.folder, locks.for_job(@lab, job)) else return
  running = @bench.start(@lab, job, @ledger.step)
  place.leave(running.equipment)
  if job.action is :tune { log("{@lab.settings[job.id].name}: tuning") }
  @commands.start(@lab, @ledger, running)
}

// Enters the outcomes of all the jobs that have ended, with one save.
fn Keeper.finish_jobs(edit self, edit place: Place) {
  // An outcome is entered as the command gave it, for its own setting, with the step at which its
  // job began and the time at which it was last seen running.
  claim before Ledger.enter(_, _, id, began, outcome, at) {
    last Commands.next_outcome returned some(ended)
      and ended == Ended { id, outcome, at }
      and last Bench.finish returned running
      and running.job.id == id
      and running.began == began
  }

  // Every outcome is saved, and no lock is released unless that has succeeded.
  claim if succeeds {
    after Ledger.enter returned _ { OwnLab.save_ledger returned _ }
  }

  // Rule 12: by the time of the save, the status file calls nothing ready that it rules out.
  claim before OwnLab.save_ledger(_, lab, ledger) {
    last Clock.now returned now
      and ((last OwnLab.save_status(_, shown) returned _
          and shown.is_backed_by(lab, ledger.records, now))
        or (OwnLab.save_status never called
          and (old @status_file.shown).is_backed_by(lab, ledger.records, now)))
  }

  claim if fails {
    every id: Size { @held.has(id) == old @held.has(id) }
  }

  var ended = List<Size>(), news = List<Text>()
  while @commands.next_outcome() is some(Ended { id, outcome, at }) {
    @ledger.enter(@lab, id, @bench.finish(id).began, outcome, at)
    ended.push(id)
    news.push(describe(@lab, id, @ledger.records[id], outcome))
  }

  if ended.is_empty() { return }

  // Rule 12: the keeper may be killed or held up just after the save, so bad news goes out first.
  @status_file.withdraw(@own, Status.new(@lab, @ledger, Clock.now()))
  @own.save_ledger(@lab, @ledger)
  for event in news { log(event) }

  // The locks go last, so that whoever gets the equipment next reads the new records, and can't
  // pass the jobs that are now due.
  place.stand_with(:holding_back, @equipment_awaited_by(@due_jobs(Clock.now())))
  for id in ended { _ = @held.swap_remove(id) }
}

fn Keeper.publish(edit self, standings: [Standing], now: Moment) {
  claim before Status.new(lab, ledger, _) {
    identical(lab, old @lab) and identical(ledger, old @ledger)
  }

  if @status_file.is_current(@ledger.step, standings) { return }
  @status_file.publish(@own, Status.new(@lab, @ledger, now), (@ledger.step, copy standings))
}

fn describe(lab: Lab, id: Size, record: Record, outcome: Outcome) -> Text {
  finding = record.finding else panic("an outcome always leaves a finding")
  needs = lab.settings[id].needs.map(need => lab.settings[need].name)
  event = match finding.conclusion {
    :passed if outcome is :tuned(value, _) => "tuned to {value}, version {record.version}"
    :passed => "pass"
    :off => "off"
    :nonsense if needs.is_empty() => "nonsense"
    :nonsense => "nonsense, so investigating {needs.join(", ")}"
    :failed(reason) => "failed: {reason}"
  }

  trace = if finding.traced_from is some(name) { " (traced from {name})" } else { "" }
  "{lab.settings[id].name}: {event}{trace}"
}

fn log(event: Str) { Log.line("{system.unquoted_line(event)}") }
