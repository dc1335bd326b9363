// How an experiment and what it leaves running are stopped, with its locks still held (rule 11).
import exec { Orphan, Script }
import io
import unix
import server/scenarios { start_command, wait }
import ./machine { is_locked, run_once, start_experiment, with_new_lab }
import ./samples { entry }

with scenarios

// A process that the experiment has left without a parent.
data Stray { ignores_signals: Bool }

const stubborn_leftover = [Stray { ignores_signals: true }]

// Each stray's process ID is 1000 plus its position.
fn add_strays(strays: [Stray]) {
  for index, Stray { ignores_signals } in strays {
    Exec.orphans.push(Orphan { pid: 1000 + index, is_running: true, ignores_signals })
  }
}

fn is_running(pid: Int) -> Bool {
  Exec.orphans.any(orphan => orphan.pid == pid and orphan.is_running)
}

table Ending | signal: unix.SignalKind? | exit_code: Int {
  finished   | none                     | 7
  stopped    | :term                    | 143
  killed     | :kill                    | 137
}

test "an experiment that's stopped keeps the equipment until its command has ended" {
  with_new_lab([entry("a")], () => {
    _ = run_once()
    Exec.register("sh", Script { steps: [:sleep(1h)], ignores_signals: true }, ["measure"])
    trial = start_command("experiment lab -p a -- measure")
    wait(5s)
    trial.signal(each(:term, :hup))
    wait(9s)
    expect is_locked("a")
    expect trial.wait_for_exit(2s) is not none and not is_locked("a")
  })
}

test "however an experiment ends, what it started is stopped, before its locks are free" (
  strays: [Stray; 4],
  ending: Ending,
) {
  with_new_lab([entry("a")], () => {
    _ = run_once()
    trial = start_experiment("-p a")
    wait(5s)
    add_strays(strays)
    if ending.signal is some(signal) { trial.signal(signal) } else { wait(15s) }

    // One that ignores SIGTERM has 10 seconds.
    wait(9s)
    for index, stray in strays { expect is_running(1000 + index) == stray.ignores_signals }

    is_driven = strays.any(stray => stray.ignores_signals)
    expect is_locked("a") == is_driven and is_locked("a", kind: "values") == is_driven
    wait(2s)
    expect trial.exit_code() == ending.exit_code
    expect not is_locked("a") and not is_locked("a", kind: "values")
    expect Exec.orphans.is_empty()
  })
}

test "when its length is up, an experiment and all that it started are stopped as at SIGTERM" (
  strays: [Stray; 2],
  ignores_signals: Bool,
) {
  with_new_lab([entry("a")], () => {
    _ = run_once()
    Exec.register("sh", Script { steps: [:sleep(1h)], ignores_signals }, ["measure"])
    trial = start_command("experiment lab -p a --for 5100ms -- measure")
    wait(5050ms)
    add_strays(strays)
    expect Exec.signals.is_empty()
    wait(100ms)
    witness_signals: List<unix.SignalKind> = [:vtalrm, :cont, :kill]
    expect Exec.signals == witness_signals + List.filled(3, unix.SignalKind.term)

    // The command and its leftovers have the same 10 seconds.
    if ignores_signals or strays.any(stray => stray.ignores_signals) {
      wait(9s)
      expect is_locked("a") and is_locked("a", kind: "values")
      wait(1s)
    }

    expect trial.wait_for_exit(200ms) == 124 and not is_locked("a") and Exec.orphans.is_empty()
    expect trial.stderr() == "calkeeper: the experiment was stopped, since its time was up\n"
  })
}

test "a command that ends in time keeps its code, though its leftovers outlast the length" {
  with_new_lab([entry("a")], () => {
    _ = run_once()
    trial = start_experiment("-p a --for 21s")
    wait(5s)
    add_strays(stubborn_leftover)
    expect trial.wait_for_exit(30s) == 7
  })
}

test "however an experiment ends, it keeps its equipment for as long as a leftover can't be stopped" {
  with_new_lab([entry("a")], () => {
    _ = run_once()
    trial = start_experiment("-p a")
    wait(5s)
    add_strays(stubborn_leftover)

    // It refuses signals, as one under sudo does, for 40 seconds.
    for _ in 0..1500 { Exec.signal_adopted.answer_next(:failed(:denied)) }
    ending = each(Ending.all)
    if ending.signal is some(signal) { trial.signal(signal) } else { wait(15s) }
    wait(35s)
    expect is_running(1000) and is_locked("a") and is_locked("a", kind: "values")

    // The simulation keeps no output from after a kill.
    if ending is not :killed {
      expect trial.exit_code() is none
      expect trial.stderr()
        == "calkeeper: waiting: can't stop what the experiment left running: [1000]\n"
    }

    wait(10s)
    expect not is_running(1000) and not is_locked("a") and trial.exit_code() == ending.exit_code
  })
}

test "an experiment and its strays are still stopped if there's no /proc" {
  with_new_lab([entry("a")], () => {
    _ = run_once()
    trial = start_experiment("-p a")
    wait(5s)
    add_strays([Stray { ignores_signals: false }])
    io.remove_tree("/proc")
    trial.signal(:term)
    expect trial.wait_for_exit(1s) == 143 and not is_running(1000) and not is_locked("a")
    expect trial.stderr().starts_with("calkeeper: can't find all that the experiment started")
  })
}

test "whenever a stray process ends during an experiment, it's gone within a second" (
  pauses: [u8; 4],
  strays: [Stray; 4],
) {
  with_new_lab([entry("a")], () => {
    _ = run_once()
    trial = start_experiment("-p a")
    wait(1s)
    add_strays(strays)
    for index, pause in pauses {
      wait(10ms * pause)
      for edit orphan in Exec.orphans {
        if orphan.pid == 1000 + index { orphan.is_running = false }
      }

      wait(1s)
      expect Exec.orphans.size == 3 - index and Exec.orphans.all(orphan => orphan.is_running)
    }

    expect trial.wait_for_exit(20s) == 7
  })
}

test "an experiment that's being stopped can still wait for a daemon to go" {
  with_new_lab([entry("a")], () => {
    _ = run_once()
    Exec.register("sh", Script { steps: [:sleep(1h)], ignores_signals: true }, ["measure"])
    trial = start_command("experiment lab -p a -- measure")
    wait(5s)
    trial.signal(:term)
    wait(each(1s, 8s))
    Exec.orphans.push(Orphan { pid: 1000 })
    wait(1s)
    expect Exec.orphans.is_empty() and trial.wait_for_exit(10s) == 143
  })
}

test "an experiment handles Ctrl-\\ itself" {
  with_new_lab([entry("a")], () => {
    _ = run_once()
    trial = start_experiment("-p a")
    wait(5s)
    trial.signal(:quit)
    wait(5s)
    expect is_locked("a") and trial.wait_for_exit(15s) == 7
  })
}

test "pressing Ctrl-C again and again doesn't cut an experiment's cleanup short" {
  with_new_lab([entry("a")], () => {
    _ = run_once()
    trial = start_experiment("-p a")
    wait(5s)
    add_strays(stubborn_leftover)
    wait(16s)
    for _ in 0..3 {
      trial.signal(:int)
      wait(1s)
    }

    expect is_locked("a") and trial.wait_for_exit(10s) == 7 and not is_running(1000)
  })
}
