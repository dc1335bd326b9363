// Decides what work is due, and which of it can run side by side.
import ./freshness { Condition, is_ready_at, is_resting }
import ./lab { Lab, depends_on }
import ./ledger { Ledger }

pub type Action = check | tune

pub data Job { id: Size, action: Action, is_retry: Bool = false, is_early: Bool = false }

// Doubt of any kind calls for the quick check. Only a bad check calls for the slow tuning.
table action_for(condition: Condition) -> Action? {
  :unchecked or :outdated or :suspected or :expired or :retry_due => :check
  :off or :nonsense => :tune
  :fresh or :failed => none
}

// Returns the jobs whose prerequisites are ready. The setting that has waited longest comes first,
// so a tuning lets the checks that were already due go ahead of it. Last come early checks of the
// settings that are ready, but have been `asked` for.
pub fn due_jobs(lab: Lab, ledger: Ledger, now: Moment, asked: Set<Size> = Set()) -> List<Job> {
  require ledger.records.size == lab.settings.size

  // A setting is tuned only if its latest check was bad, and no prerequisite has changed since.
  claim every job in result {
    job.id < lab.settings.size
      and if job.action is :tune {
        ledger.records[job.id].finding is some(finding)
          and finding.conclusion is :off | :nonsense
          and every below in 0..job.id {
            if depends_on(lab.settings, job.id, below) {
              ledger.records[below].changed <= finding.began
            }
          }
      }
  }

  // Nothing is measured with the help of a setting that's bad, expired or in doubt.
  claim every job in result {
    every below in 0..job.id {
      if depends_on(lab.settings, job.id, below) {
        ledger.records[below].suspicion is none
          and ledger.records[below].finding is some(finding)
          and finding.conclusion is :passed
          and now - finding.at < lab.settings[below].lifetime
      }
    }
  }

  // No work is overlooked. A setting that isn't ready gets a job once its prerequisites are, unless
  // it has just failed.
  claim every id, setting in lab.settings {
    is_ready_at(lab, ledger.records, id, now)
      or (any need in setting.needs { not is_ready_at(lab, ledger.records, need, now) })
      or is_resting(ledger.records[id], lab.retry_after, now)
      or any job in result { job.id == id }
  }

  // A setting that's ready is never tuned, so researchers are never offered a value that's being
  // tuned. It's checked just if that has been asked for.
  claim every job in result {
    if is_ready_at(lab, ledger.records, job.id, now) { job.action is :check and asked.has(job.id) }
  }

  claim every id in 0..lab.settings.size {
    if asked.has(id) and is_ready_at(lab, ledger.records, id, now) {
      any job in result { job.id == id }
    }
  }

  var jobs = List<Job>()
  for id, standing in freshness.assess(lab, ledger, now) {
    if standing.waits_for is none and action_for(standing.condition) is some(action) {
      jobs.push(Job { id, action, is_retry: standing.condition is :retry_due })
    } else if standing.is_ready() and asked.has(id) {
      jobs.push(Job { id, action: :check, is_early: true })
    }
  }

  jobs.sorted_by(job => (job.is_early, ledger.records[job.id].finding?.began else 0))
}

// `relies_on` has the setting and its prerequisites at every depth.
pub data Running { job: Job, began: Size, equipment: List<Text>, relies_on: List<Size> }

// The jobs that are running.
pub type Bench { pub readonly running: List<Running> = [] }
  // No piece of equipment is in two jobs.
  claim every later in 0..@running.size {
    every earlier in 0..later {
      every name in @running[later].equipment { not @running[earlier].equipment.has(name) }
    }
  }

pub fn Bench.new() -> Bench { Bench {} }

// A job waits only for its equipment, or if it would change a value that a running job relies on.
pub fn Bench.has_room(self, lab: Lab, job: Job) -> Bool {
  require job.id < lab.settings.size
  claim (not result) == any other in @running {
    (any name in other.equipment { lab.settings[job.id].equipment.has(name) })
      or (job.action is :tune and other.relies_on.has(job.id))
  }

  @running.all(other => {
    lab.settings[job.id].equipment.all(name => not other.equipment.has(name))
      and not (job.action is :tune and other.relies_on.has(job.id))
  })
}

pub fn Bench.start(edit self, lab: Lab, job: Job, began: Size) -> Running {
  require job.id < lab.settings.size, @has_room(lab, job)
  claim result.job == job and result.equipment == lab.settings[job.id].equipment
  claim result.began == began and @running == old @running + [result]

  // The job is known to rely on everything below it, so none of that is tuned until it ends.
  claim every below in 0..job.id {
    if depends_on(lab.settings, job.id, below) { result.relies_on.has(below) }
  }

  equipment = lab.settings[job.id].equipment
  started = Running { job, began, equipment, relies_on: lab.with_prerequisites([job.id]) }
  @running.push(started)
  started
}

pub fn Bench.finish(edit self, id: Size) -> Running {
  // It hands back the job as it was started, and leaves the others.
  claim result.job.id == id
    and any at, was in old @running { was == result and @running == (old @running).without(at) }

  position = @running.find_where(other => other.job.id == id) else panic("only a running job ends")
  @running.remove(position)
}
