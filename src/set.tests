// Values that are set by hand (rules 8 and 9).
import exec { Script }
import file_details
import shlex
import sim
import system
import server/scenarios {
  CommandResult, check_concurrent, run_command, start_command, wait, write_file,
}
import ./machine {
  answer, commands_run, keepers_files, refusal, run_once, start_experiment, status_file, value_of,
  with_new_lab,
}
import ./samples { biased_lab, chain, entry, lab_file, starting_at }

with scenarios

fn set(name: Str, value: Str) -> CommandResult {
  run_command(shlex.join(["set", "lab", name, "--", value]))
}

test "a value can be set where no keeper has run, and is then kept whatever initial says" {
  with_new_lab([entry("q0")], () => {
    expect run_command("set lab q0 5013")
      == CommandResult { stdout: "q0: set to 5013, version 1\n" }
    expect run_command("status lab") == CommandResult {
      exit_code: 1,
      stdout: """
        PART  READY
        q0    no: q0 hasn't been checked

        SETTING  VERSION  VALUE  READY
        q0       1        5013   no: q0 hasn't been checked

        """,
    }

    write_file("lab/lab.json", lab_file([starting_at(77, entry("q0"))]))
    expect commands_run().is_empty() and run_once().exit_code == 0
    expect value_of("q0") == ("5013", 1)
  })
}

test "after a set, the keeper checks the setting and those above it, and tunes only if it has to" {
  with_new_lab(chain(), () => {
    answer("check pulse", [each("pass", "off", "nonsense", "garbage")])
    Exec.register_once("sh", Script { code: 1 }, ["tune pulse"])
    _ = run_once()
    _ = commands_run()
    expect set("pulse", "0").stdout == "pulse: set to 0, version 1\n"
    expect run_command("status lab readout").exit_code == 0
    expect run_command("experiment lab -p {each("pulse", "gate")} --wait 0s -- measure").stderr
      == "calkeeper: the experiment didn't start: pulse hasn't been checked\n"
    expect run_once().exit_code == 0 and commands_run() == ["check pulse", "check gate"]
    expect value_of("pulse") == ("0", 1)
  })
}

test "a value that was set by hand is replaced by a finished tuning, and not by a failed one" {
  with_new_lab([entry("a")], () => {
    _ = set("a", "8")
    (verdict, expected) = each(("pass", ("9", 2)), ("off", ("8", 1)))
    answer("check a", ["off", verdict])
    answer("tune a", ["9"])
    _ = run_once()
    expect commands_run() == ["check a", "tune a", "check a"] and value_of("a") == expected
  })
}

test "a value is taken exactly as it's given" {
  with_new_lab([entry("a")], () => {
    value = each(`-0.25  $HOME "V"`, " 5\t", " ", "--", "--help", "5 µs", "é".repeat(2048))
    expect set("a", value) == CommandResult { stdout: "a: set to {value}, version 1\n" }
    expect value_of("a") == (value, 1)
  })
}

test "a bad value, an unknown setting and damaged records are refused, and nothing changes" {
  with_new_lab([entry("a", more: `, "part": "qubit"`)], () => {
    _ = run_once()
    before = keepers_files()
    not_utf8 = system.decode_file_name([0xb5])
    for value in ["", "1\n2", "1\n", "x".repeat(4097), "é".repeat(2049), not_utf8] {
      expect set("a", value) == refusal("the value must be one line of 1 to 4096 bytes of UTF-8")
    }

    for name in ["q9", "qubit", "../a"] {
      expect set(name, "7") == refusal("there's no setting named {name}")
    }

    expect keepers_files() == before
    write_file("lab/records.json", `{}`)
    expect set("a", "7").exit_code == 2 and keepers_files() == (`{}`, before.1)
  })
}

test "set refuses while a keeper is running, even a suspended one" {
  with_new_lab([entry("a")], () => {
    keeper = start_command("run lab")
    wait(5s)
    if each(true, false) { keeper.signal(:stop) }
    wait(5s)
    before = keepers_files()
    expect set("a", "2") == refusal("a keeper is running in this lab, so stop it first")
    expect keepers_files() == before
    keeper.signal(:kill)
    expect keeper.wait_for_exit(1s) is not none and set("a", "2").exit_code == 0
  })
}

test "set refuses just the settings that a running experiment relies on, until it has ended" {
  with_new_lab(chain() + [entry("neighbor", on: ["pulse"])], () => {
    _ = run_once()
    trial = start_experiment("-p pulse")
    wait(1s)
    before = keepers_files()
    for name in ["readout", "pulse"] {
      expect set(name, each("0", "7")) == refusal("a running experiment relies on {name}")
    }

    expect keepers_files() == before
    expect set("gate", "7").exit_code == 0 and set("neighbor", "7").exit_code == 0
    expect trial.wait_for_exit(30s) == 7 and set("readout", "7").exit_code == 0
  })
}

test "setting one value doesn't slip an edited initial in under a running experiment" {
  with_new_lab(biased_lab(1), () => {
    _ = run_once()
    _ = start_experiment("-p q0")
    wait(1s)
    write_file("lab/lab.json", lab_file(biased_lab(2)))
    expect set("q1", "7").exit_code == 0 and value_of("bias") == ("1", 0)
    expect run_once() == refusal("starting would change what a running experiment relies on: bias")
  })
}

test "sets that come together take turns, and none is lost" {
  with_new_lab([entry("a"), entry("b")], () => {
    other = each("a", "b")
    check_concurrent("set lab a 1", "set lab {other} 2", reads: ["status lab"])
  })
}

test "the status file has the new value at once, and withdraws the setting and those above it" {
  with_new_lab(chain(), () => {
    _ = run_once()
    _ = set("pulse", "7")
    expect status_file().settings.map((_, setting) => (setting.value, setting.version))
      == [("0", 0), ("7", 1), ("0", 0)]
    expect status_file().parts.map((_, part) => part.reason)
      == [none, "pulse hasn't been checked", "pulse hasn't been checked"]
  })
}

test "whatever fails during a set, no value is lost, and nothing is wrongly called ready" {
  set_time_limit(120s)
  with_new_lab(chain(), () => {
    _ = set("readout", "3")
    _ = set("pulse", "5")
    _ = run_once()
    result = simulate(() => set("pulse", "7"))
    is_set = value_of("pulse") == ("7", 2)
    expect is_set or value_of("pulse") == ("5", 1)
    expect value_of("readout") == ("3", 1) and value_of("gate") == ("0", 0)
    if result.exit_code == 0 { expect is_set }
    if result.exit_code == 2 and is_set {
      expect result.stderr.starts_with("calkeeper: lab/records.json: ")
    }

    shown = status_file().settings
    expect shown["readout"].ready and shown["pulse"].version <= value_of("pulse").1
    if is_set { expect not shown["pulse"].ready and not shown["gate"].ready }
    expect set("pulse", "8").exit_code == 0 and run_once().exit_code == 0
  })
}

test "a set that can't write the status file is refused, and changes no value" {
  with_new_lab([entry("a")], () => {
    _ = run_once()
    before = keepers_files()
    file_details.chmod("lab/status.json", 0o444)
    expect set("a", "7").exit_code == 2 and keepers_files() == before
  })
}

test "an experiment or a keeper that starts during a set neither undoes it nor has the old value" {
  with_new_lab([entry("a"), entry("b", ["a"])], () => {
    _ = run_once()
    is_keeper = each(true, false)
    operation = each(1..=100)
    (result, rival) = sim.pause_at_file_operation(
      operation,
      1m,
      () => set("a", "7"),
      _ => {
        process = if is_keeper {
          start_command("run lab")
        } else {
          start_experiment("-p b --wait 0s")
        }

        process.wait_for_exit(1s)
      },
    )

    if operation == 100 { expect rival is none }  // So no operation was left out.
    wait(5s)
    is_rival_running = rival is some(none)
    expect (result.exit_code, value_of("a"))
      == if is_rival_running { (2, ("0", 0)) } else { (0, ("7", 1)) }
  })
}
