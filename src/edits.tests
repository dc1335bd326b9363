// A keeper that starts after lab.json was edited, and perhaps during an experiment (rule 6).
import io
import sim
import server/scenarios { read_file, start_command, wait, write_file }
import ./machine {
  answer, commands_run, keepers_files, run_once, says, start_experiment, status_file, value_of,
  with_new_lab,
}
import ./samples { biased_lab, chain, entry, lab_file, starting_at }

with scenarios

// What happens to one setting's entry in lab.json.
type Edit = unchanged | new_initial | new_check | new_equipment | no_needs | removed

fn edited(name: Str, needs: [Text], change: Edit) -> Text? {
  match change {
    :unchanged => entry(name, needs)
    :new_initial => starting_at(3, entry(name, needs))
    :new_check => entry(name, needs).replace("check {name}", "test {name}")
    :new_equipment => entry(name, needs, on: ["spare"])
    :no_needs => starting_at(3, entry(name))
    :removed => none
  }
}

test "a keeper records an edit of the lab file as it starts, before any check ends" {
  with_new_lab([entry("a")], () => {
    _ = run_once()
    write_file("lab/lab.json", lab_file([entry("a").replace(`"0"`, `"3"`)]))
    Exec.register("sh", says("pass", after: 10s))
    _ = start_command("run lab")
    wait(5s)
    expect value_of("a") == ("3", 0) and not status_file().parts["a"].ready
  })
}

test "a keeper won't start with a new initial value under an experiment that relies on it" {
  with_new_lab(biased_lab(1), () => {
    _ = run_once()
    trial = start_experiment("-p q0")
    wait(1s)
    _ = commands_run()
    before = keepers_files()
    write_file("lab/lab.json", lab_file(biased_lab(2)))
    keeper = start_command(each("run lab", "run lab --once"))
    expect keeper.wait_for_exit(1s) == 2 and keepers_files() == before and commands_run().is_empty()
    expect keeper.stderr()
      == "calkeeper: starting would change what a running experiment relies on: bias\n"

    expect trial.wait_for_exit(30s) == 7
    expect run_once().exit_code == 0 and value_of("bias") == ("2", 0)
  })
}

test "a keeper starts with a new initial value that no running experiment relies on" {
  with_new_lab(biased_lab(1), () => {
    _ = run_once()
    trial = start_experiment("-p q0")
    wait(1s)
    write_file("lab/lab.json", lab_file(biased_lab(1, q1: 2)))
    expect run_once().exit_code == 0 and value_of("q1") == ("2", 0) and trial.exit_code() is none
  })
}

test "however the lab is edited, a keeper starts just if that keeps an experiment's values" (
  was_tuned: [Bool; 3],
  rounds: [[Edit; 3]; 2],
  top: u8,
) {
  names: List<Text> = ["readout", "pulse", "gate"]
  relied_on = names.first_items(top % 3 + 1)
  with_new_lab(chain(), () => {
    for id, name in names {
      if was_tuned[id] {
        answer("check {name}", ["off"])
        answer("tune {name}", ["5"])
      }
    }

    _ = run_once()
    given = relied_on.map(name => value_of(name))
    _ = start_experiment("-p {names[top % 3]}")
    wait(1s)
    for edits in rounds {
      var entries: List<Text> = [entry("other")], needs = List<Text>()
      for id, name in names {
        entries.push(edited(name, needs, edits[id]) else continue)
        needs = [name]
      }

      write_file("lab/lab.json", lab_file(entries))
      before = keepers_files()
      _ = commands_run()
      keeper = start_command("run lab")
      is_refused = keeper.wait_for_exit(5s) == 2
      expect relied_on.map(name => value_of(name)) == given

      var at_risk = List<Text>()
      for id, name in relied_on {
        if edits[id] is :new_initial | :no_needs and not was_tuned[id] { at_risk.push(name) }
      }

      expect is_refused == not at_risk.is_empty()
      if is_refused {
        expect keeper.stderr().ends_with(": {at_risk.join(", ")}\n")
        expect keepers_files() == before and commands_run().is_empty()
      }

      keeper.signal(:term)
      expect keeper.wait_for_exit(1s) is not none
    }
  })
}

test "losing the records doesn't let a keeper reset a value under an experiment" {
  with_new_lab([entry("a")], () => {
    answer("check a", ["off"])
    answer("tune a", ["5"])
    _ = run_once()
    _ = start_experiment("-p a")
    wait(1s)
    io.remove("lab/records.json")
    expect start_command("run lab").wait_for_exit(1s) == 2 and read_file("lab/records.json") is none
  })
}

test "an experiment and a keeper with a new initial value can't both start, however they race" {
  with_new_lab(biased_lab(1), () => {
    _ = run_once()
    write_file("lab/lab.json", lab_file(biased_lab(2)))

    // The edit is undone, and an experiment starts, before each of the keeper's file operations.
    operation = each(1..=60)
    (_, trial) = sim.pause_at_file_operation(
      operation,
      1m,
      () => start_command("run lab").wait_for_exit(500ms),
      _ => {
        write_file("lab/lab.json", lab_file(biased_lab(1)))
        start_experiment("-p q0 --wait 0s").wait_for_exit(1s)
      },
    )

    if operation == 60 { expect trial == some(some(75)) }  // So the whole start is covered.
    wait(5s)
    if trial is some(none) { expect value_of("bias") == ("1", 0) }
  })
}
