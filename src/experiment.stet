// Runs a researcher's command once its parts are ready, and keeps the keeper off them meanwhile.
import exec
import io
import sockets
import system
import tasks
import unix { SignalKind }
import ./commands
import ./folder { LabFolder }
import ./lab { Lab }
import ./ledger { Ledger }
import ./locks
import ./orphans { CannotSupervise, Orphans }
import ./schedule
import ./status { Status, are_parts_ready_at }

const poll_interval = 500ms

// How long free equipment is left for the keeper, if it has work to do there. Without this pause,
// back-to-back experiments would leave no gap for the checks of other parts on that equipment.
const keepers_turn = 2s

pub data GaveUp { reason: Text }
pub data CannotStart { reason: Text }

// The locks that an experiment holds, and the values that were ready once it held them.
type Booking { held: List<io.Lock>, variables: List<exec.Variable> }

type Availability = booked(Booking) | not_ready(Text) | in_use | wanted_by_keeper

// Every part was ready, by records that were read after the locks were taken, and by the clock
// after that. Those locks cover the parts' equipment, and every value that they rest on.
spec fn is_cleared(parts: [Text]) -> Bool {
  locks.try_take returned some(_)
    and (after locks.try_take returned _ { LabFolder.load_ledger returned _ })
    and (after LabFolder.load_ledger returned _ { Clock.now called })
    and last LabFolder.load_lab returned lab
    and last LabFolder.load_ledger returned ledger
    and last Clock.now returned now
    and are_parts_ready_at(lab, ledger.records, parts, now)
    and last locks.try_take(_, needs) returned _
    and every id, setting in lab.settings {
      if parts.has(setting.part) { locks.protects(needs, lab, id) }
    }
}

// Returns the command's exit code.
pub fn run(folder: LabFolder, parts: [Text], patience: Duration, words: [Text]) -> u8 {
  claim before exec.start { is_cleared(parts) }

  booking = wait_for_booking(folder, parts, patience)

  // Ctrl-C and Ctrl-\ are the command's to handle, and don't cut the cleanup short either.
  ending = sockets.ignore_signals([:int, :quit], () => supervise(words, booking.variables))
  _ = take booking  // Only now is the equipment free.
  match ending {
    :exited(code) => u8(code)
    :killed(signal) => {
      // A shell script stops at Ctrl-C only if what it was running dies of it.
      if signal == SignalKind.int.number { Signals.exit_with_signal(:int) }
      u8(128 + signal)
    }
    :timed_out => fail CannotSupervise { cause: :busy }
    :gone => panic("the command is waited for only until it ends")
  }
}

// Returns when the command, and all that it started, have ended.
fn supervise(words: [Text], variables: [exec.Variable]) -> exec.StopResult {
  var orphans = Orphans.adopt()
  command = start(words, variables)
  var ending = orphans.reap_until_end(command)

  // It's still running only if calkeeper has been told to stop.
  if ending is :timed_out {
    _ = Exec.signal(command, :term, group: false)
    ending = tasks.uncanceled(commands.grace, () => orphans.reap_until_end(command))
  }

  if ending is :timed_out { ending = exec.stop(command, :kill, 0s) }
  orphans.stop(commands.grace)
  ending
}

fn start(words: [Text], variables: [exec.Variable]) -> exec.Child {
  options = exec.Start {
    input: :inherit,
    output: :inherit,
    error: :inherit,
    group: :inherit,
    passes_inherited_fds: true,
    env: variables,
    input_permit: exec.any_input(),
  }

  // The shell looks the program up, and reports one that's missing.
  match exec.start(exec.any_program("sh", ["-c", `exec "$@"`, "calkeeper"] + words), options) {
    :started(command) => command
    :not_runnable => fail CannotStart { reason: "sh isn't a program" }
    :failed(cause) => fail CannotStart { reason: "{cause}" }
  }
}

fn wait_for_booking(folder: LabFolder, parts: [Text], patience: Duration) -> Booking {
  claim if succeeds { is_cleared(parts) }

  deadline = Clock.monotonic() + patience
  var turn_ends = Clock.monotonic() + keepers_turn, told = ""
  loop {
    now = Clock.monotonic()
    availability = try_to_book(folder, parts, gives_way: now < min(turn_ends, deadline))
    if availability is not :wanted_by_keeper { turn_ends = now + poll_interval + keepers_turn }
    reason: Text = match take availability {
      :booked(booking) => return booking
      :not_ready(why) => why
      :in_use => "the equipment is in use"
      :wanted_by_keeper => "the keeper has work to do on the equipment"
    }

    if now >= deadline { fail GaveUp { reason } }
    if reason != told {
      Log.line("calkeeper: waiting: {system.unquoted_line(reason)}")
    }

    if tasks.sleep(poll_interval) is not :woke { fail GaveUp { reason } }
    told = reason
  }
}

// The lab file is read each time, since mending it may be what the experiment is waiting for.
fn try_to_book(folder: LabFolder, parts: [Text], gives_way: Bool) -> Availability {
  claim if succeeds and result is :booked(_) { is_cleared(parts) }

  lab = folder.load_lab()
  ids = lab.settings_in(parts)

  // Parts that aren't ready need the keeper, so their equipment is left alone.
  if obstacle(lab, folder.load_ledger(lab), parts, Clock.now()) is some(why) {
    return :not_ready(why)
  }

  held = locks.try_take(folder, locks.for_experiment(lab, ids)) else return :in_use

  // A job may have ended between that look and the locks, so only this one counts.
  ledger = folder.load_ledger(lab)
  now = Clock.now()
  if obstacle(lab, ledger, parts, now) is some(why) { return :not_ready(why) }
  if gives_way and has_work_due(lab, ledger, ids, now) { return :wanted_by_keeper }
  :booked(Booking { held, variables: commands.variables(lab, ledger, lab.with_prerequisites(ids)) })
}

fn obstacle(lab: Lab, ledger: Ledger, parts: [Text], now: Moment) -> Text? {
  claim (result is none) == are_parts_ready_at(lab, ledger.records, parts, now)

  status = Status.new(lab, ledger, now)
  parts.filter_map(name => status.parts[name].reason).first()
}

// Says whether a job is due on any equipment that these settings use.
fn has_work_due(lab: Lab, ledger: Ledger, ids: [Size], now: Moment) -> Bool {
  equipment = lab.equipment_of(ids)
  schedule.due_jobs(lab, ledger, now).any(job => equipment.has_any(lab.equipment_of([job.id])))
}
