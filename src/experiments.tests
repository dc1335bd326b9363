// When an experiment starts, what it's given, and that its values then stay as they are (rule 6).
import exec { Script }
import file_details
import io
import sim
import server/scenarios { CommandResult, move_clock, run_command, start_command, wait, write_file }
import ./machine {
  answer, commands_run, measure, refusal, run_once, says, start_experiment, value_of, with_new_lab,
}
import ./samples { chain, entry, lab_file }

with scenarios

// Only `above` is ever due here, and its nonsense makes `a` unready.
fn pair_on_shared_equipment() -> List<Text> {
  [entry("a"), entry("above", ["a"], on: ["a"], lifetime: "1m")]
}

test "an experiment waits until its part is ready, gets the values, and passes on its exit code" {
  with_new_lab(chain(), () => {
    trial = start_experiment("--part pulse")
    wait(10s)
    expect commands_run().is_empty()
    expect trial.stderr() == "calkeeper: waiting: readout hasn't been checked\n"

    answer("check readout", ["off"])
    answer("tune readout", ["7.2"])
    _ = start_command("run lab")
    expect trial.wait_for_exit(1m) == 7
    start = Exec.start_settings.last_where(start => start.input is :inherit) else panic("it ran")
    expect start.env.map(variable => "{variable.name}={variable.value}")
      == ["CAL_readout=7.2", "CAL_pulse=0"]
  })
}

test "an experiment gives up when its time to wait is over" {
  with_new_lab(chain(), () => {
    expect run_command("experiment lab -p gate --wait 0s -- measure") == CommandResult {
      exit_code: 75,
      stderr: "calkeeper: the experiment didn't start: readout hasn't been checked\n",
    }

    expect run_command("experiment lab -p qubit -- measure")
      == refusal("there's no part named qubit")
    expect commands_run().is_empty()
  })
}

test "an experiment doesn't start while any of its parts isn't ready" {
  with_new_lab([entry("a"), entry("broken"), entry("c")], () => {
    Exec.register("sh", Script { code: 3 }, ["check broken"])
    _ = run_once()
    _ = commands_run()
    parts = each("-p a -p broken", "-p broken -p a", "-p a -p broken -p c")
    expect run_command("experiment lab {parts} --wait 5s -- measure").exit_code == 75
    expect commands_run().is_empty()
    expect start_experiment("-p a -p c").wait_for_exit(30s) == 7
  })
}

test "an experiment goes by the records as they are once it has the equipment" {
  with_new_lab(pair_on_shared_equipment(), () => {
    _ = run_once()
    move_clock(2m)
    answer("check above", ["nonsense"])
    Exec.register("sh", Script { code: 3 }, ["check a"])
    Exec.register("sh", Script { code: 7 }, ["measure"])
    _ = commands_run()

    // The keeper runs while the experiment is paused before one of its file operations.
    operation = each(1..=40)
    (trial, keeper) = sim.pause_at_file_operation(
      operation,
      1m,
      () => run_command("experiment lab -p a --wait 0s -- measure"),
      _ => start_command("run lab --once").wait_for_exit(10s),
    )

    if operation == 40 { expect keeper is none }  // So no operation was left out.
    if keeper is some(some(_)) {
      expect trial.exit_code == 75 and commands_run() == ["check above", "check a"]
    } else {
      expect trial.exit_code == 7 and commands_run().first() == measure
    }
  })
}

test "whoever gets the equipment after a job sees its result" {
  with_new_lab(pair_on_shared_equipment(), () => {
    _ = run_once()
    move_clock(2m)
    Exec.register_once("sh", says("nonsense", after: 10s), ["check above"])
    Exec.register("sh", Script { code: 3 }, ["check a"])
    keeper = start_command("run lab --once")
    wait(5s)

    // An experiment tries its luck before each of the keeper's file operations from here on.
    operation = each(1..=230)
    (_, trial) = sim.pause_at_file_operation(
      operation,
      1m,
      () => keeper.wait_for_exit(2m),
      _ => run_command("experiment lab -p a --wait 0s -- measure").exit_code,
    )

    if operation == 230 { expect trial is none }  // So no operation was left out.
    expect (trial is none or trial == 75) and not commands_run().has(measure)
  })
}

test "during an experiment, its equipment isn't checked and its prerequisites aren't tuned" {
  with_new_lab(
    [
      entry("amplifier", lifetime: "10s"),
      entry("a", ["amplifier"]),
      entry("neighbor", on: ["a"], lifetime: "10s"),
    ],
    () => {
      _ = run_once()
      _ = commands_run()
      answer("check amplifier", ["off"])
      trial = start_experiment("-p a")
      _ = start_command("run lab")
      wait(19s)
      expect commands_run() == [measure, "check amplifier"]
      expect trial.wait_for_exit(5s) == 7
      wait(500ms)
      expect commands_run().sorted() == ["check neighbor", "tune amplifier"]
    },
  )
}

test "an experiment's setting isn't tuned, even if the lab file moves it to other equipment" {
  with_new_lab([entry("a")], () => {
    _ = run_once()
    _ = commands_run()
    trial = start_experiment("-p a")
    wait(1s)
    write_file("lab/lab.json", lab_file([entry("a", on: ["spare"])]))
    answer("check a", ["off"])
    answer("tune a", ["5"])
    keeper = start_command("run lab --once")
    wait(15s)
    expect commands_run() == [measure, "check a"] and value_of("a") == ("0", 0)
    expect trial.wait_for_exit(10s) == 7 and keeper.wait_for_exit(10s) == 0
    expect value_of("a") == ("5", 1)
  })
}

test "a researcher who may only read the keeper's files can run an experiment" {
  with_new_lab([entry("a")], () => {
    _ = run_once()
    file_details.chmod("lab/locks", 0o555)
    expect start_experiment("-p a").wait_for_exit(30s) == 7
  })
}

test "once a keeper has run, researchers need to write nothing in the lab, whatever was tuned" {
  with_new_lab(chain(), () => {
    for name in ["readout", "pulse", "gate"] {
      if each(true, false) {
        answer("check {name}", ["off"])
        answer("tune {name}", ["5"])
      }
    }

    expect run_once().exit_code == 0
    for below in io.walk("lab", _ => true) { file_details.chmod(below.path, 0o555) }
    file_details.chmod("lab", 0o555)
    expect run_command("status lab").exit_code == 0
    expect start_experiment("-p readout -p pulse -p gate").wait_for_exit(30s) == 7
  })
}
