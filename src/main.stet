// The command line, the messages for failures, and the exit codes.
import cli
import exec
import io
import sockets
import system
import tasks
import time
import unix { SignalKind }
import ./booking { GaveUp }
import ./commands
import ./early { ChecksTakeTooLong }
import ./experiment { CannotStart }
import ./keeper { ValuesInUse }
import ./folder { BadFile, KeeperIsRunning, LabFolder, OwnLab, Replaced }
import ./freshness { is_ready_at }
import ./guardian { CannotStartGuardian }
import ./lab { UnknownPart, max_value_bytes }
import ./ledger { Ledger }
import ./locks
import ./manual { Refusal }
import ./orphans { CannotSupervise }
import ./request { Request, TooLong }
import ./status { Status }
import ./stopping { OutOfTime }

// Keeps a lab's calibrations fresh. LAB is a folder that has a lab.json.
type Calkeeper =
  | run(lab: cli.File, Run)  // check and tune the settings, until stopped
  | status(lab: cli.File, parts: List<Text>)  // say which parts are ready to use
  | experiment(lab: cli.File, command: Words, Experiment)  // run a command once its parts are ready
  | set(lab: cli.File, setting: Text, value: Text)  // set a value by hand, with the keeper stopped

data Run {
  once: Bool,  // exit when there's nothing left to do
}

data Experiment {
  parts: Words,     // a part that the command uses
  wait: Duration?,  // give up if it can't start within this long
  length: Length?,  // how long the command takes, after which it's stopped
}

type Words = List<Text> where it.size > 0
type Length = Duration where it > 0s, "must be above zero"

Calkeeper is cli.Cli

Experiment is cli.Cli {
  parts as "-p --part PART", wait as "--wait DURATION", length as "--for DURATION"
}

Run is cli.Cli

// There's no way around the functions that carry the claims.
claim never uses OwnLab.save_ledger except [keeper.run]
claim never uses OwnLab.save_records except [OwnLab.save_ledger, manual.set]
claim never uses Ledger.enter except [keeper.Keeper.finish_jobs]
claim never uses Ledger.open except [LabFolder.load_ledger]
claim never uses exec.start_detached except [guardian.delegate]

claim never uses files except [
  files.read,
  OwnLab.save_records,
  OwnLab.save_status,
  LabFolder.prepare_log,
  LabFolder.lock_for_keeper,
  LabFolder.lock_for_set,
  locks.prepare_all,
  locks.try_take,
  locks.usage,
  locks.mark,
  exec.start,
  exec.start_detached,
]

const not_ready: u8 = 1
const trouble: u8 = 2
const try_later: u8 = 75     // EX_TEMPFAIL, which an experiment's own command is unlikely to use.
const out_of_time: u8 = 124  // As with timeout(1).

fn keep(own: OwnLab, options: Run) -> u8 {
  mode: keeper.Mode = if options.once { :once } else { :until_stopped }
  all_ready = keeper.run(own, mode) catch io.Error(e) { own.fail_with(e) }
  if all_ready { 0 } else { not_ready }
}

fn show_status(folder: LabFolder, named_parts: [Text]) -> u8 {
  // It exits with 0 just when all that was asked about is ready, by the files and the clock.
  claim if succeeds {
    last LabFolder.load_lab returned lab
      and last LabFolder.load_ledger returned ledger
      and last Clock.now returned now
      and (result == 0) == every id, setting in lab.settings {
        if named_parts.is_empty() or named_parts.has(setting.part) {
          is_ready_at(lab, ledger.records, id, now)
        }
      }
  }

  lab = folder.load_lab()
  _ = lab.settings_in(named_parts)  // This refuses a part that isn't in the lab.
  status = Status.new(lab, folder.load_ledger(lab), Clock.now())
  parts = if named_parts.is_empty() { status.parts.keys() } else { copy named_parts }
  io.with_stdout(add => add(status.tables(parts)))
  if parts.all(name => status.parts[name].ready) { 0 } else { not_ready }
}

fn set_by_hand(own: OwnLab, name: Str, argument: Str) -> u8 {
  value = manual.read_value(argument)
  version = manual.set(own, name, value)

  // The value has been saved, so this failure mustn't look like a refusal.
  io.write_stdout("{name}: set to {value}, version {version}\n") catch e {
    return report(0, "{name} was set, but {e.unquoted()}")
  }

  0
}

fn perform(command: Calkeeper) -> u8 {
  match command {
    :run(top, options) => keep(OwnLab.new(top.path()), options)
    :status(top, parts) => show_status(LabFolder.new(top.path()), parts)
    :experiment(top, words, options) => {
      request = Request { parts: options.parts, length: options.length }
      experiment.run(LabFolder.new(top.path()), request, options.wait else forever, words)
    }
    :set(top, name, value) => set_by_hand(OwnLab.new(top.path()), name, value)
  }
}

fn report(exit_code: u8, message: Str) -> u8 {
  io.report(exit_code, "calkeeper: {system.unquoted_line(message)}")
}

table reason_for(refusal: Refusal) -> Text {
  :unknown_setting(name) => "there's no setting named {name}"
  :bad_value             => "the value must be one line of 1 to {max_value_bytes} bytes of UTF-8"
  :keeper_is_running     => "a keeper is running in this lab, so stop it first"
  :in_use(name)          => "a running experiment relies on {name}"
}

fn perform_and_report(command: Calkeeper) -> u8 {
  perform(command) catch failure {
    // A signal also makes file calls fail, which isn't worth reporting.
    if tasks.is_canceled() { return trouble }
    match failure {
      io.Error(e) => report(trouble, "{e.unquoted()}")
      BadFile(e) => report(trouble, "{e.name}: {e.reason}")
      UnknownPart(e) => report(trouble, "there's no part named {e.name}")
      KeeperIsRunning(_) => report(trouble, "another keeper is running in this lab")
      Replaced(:folder) => report(trouble, "stopped, since the lab's folder was moved or replaced")
      Replaced(:records) => report(trouble, "stopped, since something else changed records.json")
      ValuesInUse(e) => report(
        trouble,
        "starting would change what a running experiment relies on: {e.names.join(", ")}",
      )
      Refusal(refusal) => report(trouble, reason_for(refusal))
      TooLong(e) => report(
        trouble,
        "--for has to be shorter than the lifetime of {e.name}, {time.format_duration(e.lifetime)}",
      )
      GaveUp(e) => report(try_later, "the experiment didn't start: {e.reason}")
      ChecksTakeTooLong(e) => report(
        try_later,
        "the experiment didn't start: the checks take too long for {e.name} to last until its end",
      )
      OutOfTime(_) => report(out_of_time, "the experiment was stopped, since its time was up")
      CannotSupervise(e) =>
        report(trouble, "can't stop what the experiment leaves running: {e.cause}")
      CannotStart(e) => report(trouble, "the experiment's shell couldn't be started: {e.reason}")
    }
  }
}

const stop_signals: List<SignalKind> = [:int, :term, :hup, :quit, :xcpu]
const harmless_signals: List<SignalKind> = [:chld, :cont, :tstp, :urg, :winch]

// Left alone, these would end the program at once, and free equipment that's still in use.
const ignored_signals: List<SignalKind> = SignalKind.all.filter(signal => {
  signal.can_be_received and not stop_signals.has(signal) and not harmless_signals.has(signal)
})

fn main() -> u8 {
  command = cli.read<Calkeeper>("calkeeper") catch e { return cli.report(e) }

  sockets.receive_signals(ignored_signals, _ => {
    if command is :experiment(_, _, _) and not guardian.is_guardian() {
      return guardian.delegate(stop_signals) catch CannotStartGuardian(e) {
        report(trouble, "the experiment's guardian couldn't be started: {e.reason}")
      }
    }

    // A signal to stop cancels the work, which then needs long enough to stop its commands, and
    // what they left running. An experiment waits for that however long it takes.
    grace = if command is :experiment(_, _, _) { forever } else { commands.grace * 3 }
    (exit_code, received) = sockets.until_signal(stop_signals, grace, () => {
      guardian.until_abandoned(() => perform_and_report(command))
    })

    if received is some(signal) { Signals.exit_with_signal(signal) }
    exit_code
  })
}
