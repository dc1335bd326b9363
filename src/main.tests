// These tests run the real main on a simulated machine.
import exec { Script }
import file_details
import io
import shlex
import sim
import system
import server/scenarios {
  CommandResult, check_concurrent, read_file, run_command, start_command, wait, write_file,
}
import ./machine {
  answer, commands_run, keepers_files, refusal, run_once, says, start_experiment, status_file,
  value_of, with_new_lab,
}
import ./samples { biased_lab, chain, entry, lab_file, starting_at }

with scenarios

test "nothing is ready in a new lab" {
  with_new_lab(chain(), () => {
    expect run_command("status lab gate") == CommandResult {
      exit_code: 1,
      stdout: """
        PART  READY
        gate  no: readout hasn't been checked

        SETTING  VERSION  VALUE  READY
        gate     0        0      no: readout hasn't been checked

        """,
    }
  })
}

test "status exits with 0 only if every part that was asked for is ready" {
  with_new_lab([entry("a"), entry("broken"), entry("c")], () => {
    Exec.register("sh", Script { code: 3 }, ["check broken"])
    expect run_once().exit_code == 1
    for parts in ["", "broken", "a broken", "broken a", "a broken c"] {
      expect run_command("status lab {parts}").exit_code == 1
    }

    expect run_command("status lab c a") == CommandResult {
      stdout: """
        PART  READY
        c     yes, for 59m59s
        a     yes, for 59m59s

        SETTING  VERSION  VALUE  READY
        a        0        0      yes, for 59m59s
        c        0        0      yes, for 59m59s

        """,
    }
  })
}

test "a missing lab, a bad lab file and an unknown part are refused" {
  with_new_lab(chain(), () => {
    expect run_command("status nowhere") == refusal("nowhere/lab.json: no such file or folder")
    expect run_command("status lab qubit") == refusal("there's no part named qubit")
    write_file("lab/lab.json", lab_file([entry("a", ["b"])]))
    expect run_command("status lab") == refusal("lab.json: a needs b, which isn't a setting")
  })
}

test "a keeper records an edit of the lab file as it starts, before any check ends" {
  with_new_lab([entry("a")], () => {
    _ = run_once()
    write_file("lab/lab.json", lab_file([entry("a").replace(`"0"`, `"3"`)]))
    Exec.register("sh", says("pass", after: 10s))
    _ = start_command("run lab")
    wait(5s)
    expect value_of("a") == ("3", 0) and not status_file().parts["a"].ready
  })
}

test "a keeper won't start with a new initial value under an experiment that relies on it" {
  with_new_lab(biased_lab(1), () => {
    _ = run_once()
    trial = start_experiment("-p q0")
    wait(1s)
    _ = commands_run()
    before = keepers_files()
    write_file("lab/lab.json", lab_file(biased_lab(2)))
    keeper = start_command(each("run lab", "run lab --once"))
    expect keeper.wait_for_exit(1s) == 2 and keepers_files() == before and commands_run().is_empty()
    expect keeper.stderr()
      == "calkeeper: starting would change what a running experiment relies on: bias\n"

    expect trial.wait_for_exit(30s) == 7
    expect run_once().exit_code == 0 and value_of("bias") == ("2", 0)
  })
}

test "a keeper starts with a new initial value that no running experiment relies on" {
  with_new_lab(biased_lab(1), () => {
    _ = run_once()
    trial = start_experiment("-p q0")
    wait(1s)
    write_file("lab/lab.json", lab_file(biased_lab(1, q1: 2)))
    expect run_once().exit_code == 0 and value_of("q1") == ("2", 0) and trial.exit_code() is none
  })
}

// What happens to one setting's entry in lab.json.
type Edit = unchanged | new_initial | new_check | new_equipment | no_needs | removed

fn edited(name: Str, needs: [Text], change: Edit) -> Text? {
  match change {
    :unchanged => entry(name, needs)
    :new_initial => starting_at(3, entry(name, needs))
    :new_check => entry(name, needs).replace("check {name}", "test {name}")
    :new_equipment => entry(name, needs, on: ["spare"])
    :no_needs => starting_at(3, entry(name))
    :removed => none
  }
}

test "however the lab is edited, a keeper starts just if that keeps an experiment's values" (
  was_tuned: [Bool; 3],
  rounds: [[Edit; 3]; 2],
  top: u8,
) {
  names: List<Text> = ["readout", "pulse", "gate"]
  relied_on = names.first_items(top % 3 + 1)
  with_new_lab(chain(), () => {
    for id, name in names {
      if was_tuned[id] {
        answer("check {name}", ["off"])
        answer("tune {name}", ["5"])
      }
    }

    _ = run_once()
    given = relied_on.map(name => value_of(name))
    _ = start_experiment("-p {names[top % 3]}")
    wait(1s)
    for edits in rounds {
      var entries: List<Text> = [entry("other")], needs = List<Text>()
      for id, name in names {
        entries.push(edited(name, needs, edits[id]) else continue)
        needs = [name]
      }

      write_file("lab/lab.json", lab_file(entries))
      before = keepers_files()
      _ = commands_run()
      keeper = start_command("run lab")
      is_refused = keeper.wait_for_exit(5s) == 2
      expect relied_on.map(name => value_of(name)) == given

      var at_risk = List<Text>()
      for id, name in relied_on {
        if edits[id] is :new_initial | :no_needs and not was_tuned[id] { at_risk.push(name) }
      }

      expect is_refused == not at_risk.is_empty()
      if is_refused {
        expect keeper.stderr().ends_with(": {at_risk.join(", ")}\n")
        expect keepers_files() == before and commands_run().is_empty()
      }

      keeper.signal(:term)
      expect keeper.wait_for_exit(1s) is not none
    }
  })
}

test "losing the records doesn't let a keeper reset a value under an experiment" {
  with_new_lab([entry("a")], () => {
    answer("check a", ["off"])
    answer("tune a", ["5"])
    _ = run_once()
    _ = start_experiment("-p a")
    wait(1s)
    io.remove("lab/records.json")
    expect start_command("run lab").wait_for_exit(1s) == 2 and read_file("lab/records.json") is none
  })
}

test "an experiment and a keeper with a new initial value can't both start, however they race" {
  with_new_lab(biased_lab(1), () => {
    _ = run_once()
    write_file("lab/lab.json", lab_file(biased_lab(2)))

    // The edit is undone, and an experiment starts, before each of the keeper's file operations.
    operation = each(1..=60)
    (_, trial) = sim.pause_at_file_operation(
      operation,
      1m,
      () => start_command("run lab").wait_for_exit(500ms),
      _ => {
        write_file("lab/lab.json", lab_file(biased_lab(1)))
        start_experiment("-p q0 --wait 0s").wait_for_exit(1s)
      },
    )

    if operation == 60 { expect trial == some(some(75)) }  // So the whole start is covered.
    wait(5s)
    if trial is some(none) { expect value_of("bias") == ("1", 0) }
  })
}

fn set(name: Str, value: Str) -> CommandResult {
  run_command(shlex.join(["set", "lab", name, "--", value]))
}

test "a value can be set where no keeper has run, and is then kept whatever initial says" {
  with_new_lab([entry("q0")], () => {
    expect run_command("set lab q0 5013")
      == CommandResult { stdout: "q0: set to 5013, version 1\n" }
    expect run_command("status lab") == CommandResult {
      exit_code: 1,
      stdout: """
        PART  READY
        q0    no: q0 hasn't been checked

        SETTING  VERSION  VALUE  READY
        q0       1        5013   no: q0 hasn't been checked

        """,
    }

    write_file("lab/lab.json", lab_file([starting_at(77, entry("q0"))]))
    expect commands_run().is_empty() and run_once().exit_code == 0
    expect value_of("q0") == ("5013", 1)
  })
}

test "after a set, the keeper checks the setting and those above it, and tunes only if it has to" {
  with_new_lab(chain(), () => {
    answer("check pulse", [each("pass", "off", "nonsense", "garbage")])
    Exec.register_once("sh", Script { code: 1 }, ["tune pulse"])
    _ = run_once()
    _ = commands_run()
    expect set("pulse", "0").stdout == "pulse: set to 0, version 1\n"
    expect run_command("status lab readout").exit_code == 0
    expect run_command("experiment lab -p {each("pulse", "gate")} --wait 0s -- measure").stderr
      == "calkeeper: the experiment didn't start: pulse hasn't been checked\n"
    expect run_once().exit_code == 0 and commands_run() == ["check pulse", "check gate"]
    expect value_of("pulse") == ("0", 1)
  })
}

test "a value that was set by hand is replaced by a finished tuning, and not by a failed one" {
  with_new_lab([entry("a")], () => {
    _ = set("a", "8")
    (verdict, expected) = each(("pass", ("9", 2)), ("off", ("8", 1)))
    answer("check a", ["off", verdict])
    answer("tune a", ["9"])
    _ = run_once()
    expect commands_run() == ["check a", "tune a", "check a"] and value_of("a") == expected
  })
}

test "a value is taken exactly as it's given" {
  with_new_lab([entry("a")], () => {
    value = each(`-0.25  $HOME "V"`, " 5\t", " ", "--", "--help", "5 µs", "é".repeat(2048))
    expect set("a", value) == CommandResult { stdout: "a: set to {value}, version 1\n" }
    expect value_of("a") == (value, 1)
  })
}

test "a bad value, an unknown setting and damaged records are refused, and nothing changes" {
  with_new_lab([entry("a", more: `, "part": "qubit"`)], () => {
    _ = run_once()
    before = keepers_files()
    not_utf8 = system.decode_file_name([0xb5])
    for value in ["", "1\n2", "1\n", "x".repeat(4097), "é".repeat(2049), not_utf8] {
      expect set("a", value) == refusal("the value must be one line of 1 to 4096 bytes of UTF-8")
    }

    for name in ["q9", "qubit", "../a"] {
      expect set(name, "7") == refusal("there's no setting named {name}")
    }

    expect keepers_files() == before
    write_file("lab/records.json", `{}`)
    expect set("a", "7").exit_code == 2 and keepers_files() == (`{}`, before.1)
  })
}

test "set refuses while a keeper is running, even a suspended one" {
  with_new_lab([entry("a")], () => {
    keeper = start_command("run lab")
    wait(5s)
    if each(true, false) { keeper.signal(:stop) }
    wait(5s)
    before = keepers_files()
    expect set("a", "2") == refusal("a keeper is running in this lab, so stop it first")
    expect keepers_files() == before
    keeper.signal(:kill)
    expect keeper.wait_for_exit(1s) is not none and set("a", "2").exit_code == 0
  })
}

test "set refuses just the settings that a running experiment relies on, until it has ended" {
  with_new_lab(chain() + [entry("neighbor", on: ["pulse"])], () => {
    _ = run_once()
    trial = start_experiment("-p pulse")
    wait(1s)
    before = keepers_files()
    for name in ["readout", "pulse"] {
      expect set(name, each("0", "7")) == refusal("a running experiment relies on {name}")
    }

    expect keepers_files() == before
    expect set("gate", "7").exit_code == 0 and set("neighbor", "7").exit_code == 0
    expect trial.wait_for_exit(30s) == 7 and set("readout", "7").exit_code == 0
  })
}

test "setting one value doesn't slip an edited initial in under a running experiment" {
  with_new_lab(biased_lab(1), () => {
    _ = run_once()
    _ = start_experiment("-p q0")
    wait(1s)
    write_file("lab/lab.json", lab_file(biased_lab(2)))
    expect set("q1", "7").exit_code == 0 and value_of("bias") == ("1", 0)
    expect run_once() == refusal("starting would change what a running experiment relies on: bias")
  })
}

test "sets that come together take turns, and none is lost" {
  with_new_lab([entry("a"), entry("b")], () => {
    other = each("a", "b")
    check_concurrent("set lab a 1", "set lab {other} 2", reads: ["status lab"])
  })
}

test "the status file has the new value at once, and withdraws the setting and those above it" {
  with_new_lab(chain(), () => {
    _ = run_once()
    _ = set("pulse", "7")
    expect status_file().settings.map((_, setting) => (setting.value, setting.version))
      == [("0", 0), ("7", 1), ("0", 0)]
    expect status_file().parts.map((_, part) => part.reason)
      == [none, "pulse hasn't been checked", "pulse hasn't been checked"]
  })
}

test "whatever fails during a set, no value is lost, and nothing is wrongly called ready" {
  set_time_limit(120s)
  with_new_lab(chain(), () => {
    _ = set("readout", "3")
    _ = set("pulse", "5")
    _ = run_once()
    result = simulate(() => set("pulse", "7"))
    is_set = value_of("pulse") == ("7", 2)
    expect is_set or value_of("pulse") == ("5", 1)
    expect value_of("readout") == ("3", 1) and value_of("gate") == ("0", 0)
    if result.exit_code == 0 { expect is_set }
    if result.exit_code == 2 and is_set {
      expect result.stderr.starts_with("calkeeper: lab/records.json: ")
    }

    shown = status_file().settings
    expect shown["readout"].ready and shown["pulse"].version <= value_of("pulse").1
    if is_set { expect not shown["pulse"].ready and not shown["gate"].ready }
    expect set("pulse", "8").exit_code == 0 and run_once().exit_code == 0
  })
}

test "a set that can't write the status file is refused, and changes no value" {
  with_new_lab([entry("a")], () => {
    _ = run_once()
    before = keepers_files()
    file_details.chmod("lab/status.json", 0o444)
    expect set("a", "7").exit_code == 2 and keepers_files() == before
  })
}

test "an experiment or a keeper that starts during a set neither undoes it nor has the old value" {
  with_new_lab([entry("a"), entry("b", ["a"])], () => {
    _ = run_once()
    is_keeper = each(true, false)
    operation = each(1..=100)
    (result, rival) = sim.pause_at_file_operation(
      operation,
      1m,
      () => set("a", "7"),
      _ => {
        process = if is_keeper {
          start_command("run lab")
        } else {
          start_experiment("-p b --wait 0s")
        }

        process.wait_for_exit(1s)
      },
    )

    if operation == 100 { expect rival is none }  // So no operation was left out.
    wait(5s)
    is_rival_running = rival is some(none)
    expect (result.exit_code, value_of("a"))
      == if is_rival_running { (2, ("0", 0)) } else { (0, ("7", 1)) }
  })
}
