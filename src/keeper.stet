// The keeper's loop. It alone changes the ledger, while the commands that it starts run side by
// side.
import io
import system
import tasks
import ./commands { Commands }
import ./folder { LabFolder }
import ./freshness { Standing }
import ./lab { Lab }
import ./ledger { Ledger, Outcome, Record }
import ./locks
import ./schedule { Bench, Job }
import ./status { Status }

// How often the keeper looks for settings that have expired, and equipment that has come free.
const tick = 250ms

pub type Mode = once | until_stopped

type Keeper {
  folder: LabFolder,
  lab: Lab,
  mode: Mode,
  ledger: Ledger,
  bench: Bench,
  commands: Commands,
  // The running jobs' locks, by the position of their setting.
  held: Map<Size, List<io.Lock>> = Map(),
  // The ledger's step and the standings that the status file was last written from.
  published: (Size, List<Standing>)? = none,
}

// Works until the task is canceled or, for `:once`, until there's nothing left to do. Returns
// whether every setting is then ready.
pub fn run(folder: LabFolder, mode: Mode) -> Bool {
  lab = folder.load_lab()
  _lock = folder.lock_for_keeper()
  var ledger = folder.load_ledger(lab)
  ledger.forget_bad_findings()
  folder.save_ledger(lab, ledger)

  var keeper = Keeper {
    folder,
    lab,
    mode,
    ledger,
    bench: Bench.new(),
    commands: Commands.new(folder),
  }

  all_ready = keeper.work() catch e {
    keeper.commands.stop_all()
    fail e
  }

  keeper.commands.stop_all()
  all_ready
}

fn Keeper.work(edit self) -> Bool {
  while not tasks.is_canceled() {
    @finish_jobs()
    now = Clock.now()
    standings = freshness.assess(@lab, @ledger, now)
    @publish(standings, now)

    // With retries, a run over broken equipment might never end.
    jobs = schedule.due_jobs(@lab, @ledger, now)
      .filter(job => @mode is :until_stopped or not job.is_retry)
    if @mode is :once and jobs.is_empty() and @bench.running.is_empty() {
      return standings.all(standing => standing.is_ready())
    }

    for job in jobs { @start_if_free(job) }
    tasks.limit_waits(tick, () => @commands.wait())
  }

  false
}

fn Keeper.start_if_free(edit self, job: Job) {
  if not @bench.has_room(@lab, job) { return }
  @held[job.id] = locks.try_take(@folder, locks.for_job(@lab, job)) else return
  running = @bench.start(@lab, job, @ledger.step)
  if job.action is :tune { log("{@lab.settings[job.id].name}: tuning") }
  @commands.start(@lab, @ledger, running)
}

// Enters the outcomes of all the jobs that have ended, with one save.
fn Keeper.finish_jobs(edit self) {
  var ended = List<Size>(), news = List<Text>()
  while @commands.next_outcome() is some((id, outcome)) {
    @ledger.enter(@lab, id, @bench.finish(id).began, outcome, Clock.now())
    ended.push(id)
    news.push(describe(@lab, id, @ledger.records[id], outcome))
  }

  if ended.is_empty() { return }
  @folder.save_ledger(@lab, @ledger)
  for line in news { log(line) }

  // This comes after the save, so that whoever gets the equipment next reads the new records.
  for id in ended { _ = @held.swap_remove(id) }
}

fn Keeper.publish(edit self, standings: [Standing], now: Moment) {
  if @published is some((step, shown)) and step == @ledger.step and shown == standings { return }
  @folder.save_status(Status.new(@lab, @ledger, now))
  @published = (@ledger.step, copy standings)
}

fn describe(lab: Lab, id: Size, record: Record, outcome: Outcome) -> Text {
  finding = record.finding else panic("an outcome always leaves a finding")
  needs = lab.settings[id].needs.map(need => lab.settings[need].name)
  event = match finding.conclusion {
    :passed if outcome is :tuned(value, _) => "tuned to {value}, version {record.version}"
    :passed => "pass"
    :off => "off"
    :nonsense if needs.is_empty() => "nonsense"
    :nonsense => "nonsense, so investigating {needs.join(", ")}"
    :failed(reason) => "failed: {reason}"
  }

  trace = if finding.traced_from is some(name) { " (traced from {name})" } else { "" }
  "{lab.settings[id].name}: {event}{trace}"
}

fn log(line: Str) { Log.line("{system.unquoted_line(line)}") }
