// Who has the equipment's locks, and for how long (rule 5). src/turns.tests has the order in which
// waiting work gets them.
import exec { Script }
import io
import unix
import server/scenarios { move_clock, set_disk_fault, start_command, wait, write_file }
import ./machine {
  answer, commands_run, is_locked, measure, run_once, says, start_experiment, status_file, value_of,
  with_new_lab,
}
import ./samples { entry, lab_file }

with scenarios

test "work on separate equipment proceeds together, and on shared equipment in turn" {
  with_new_lab([entry("a", on: ["awg"]), entry("b", on: ["awg", "adc"]), entry("c")], () => {
    Exec.register("sh", says("pass", after: 10s))
    keeper = start_command("run lab --once")
    wait(5s)
    expect commands_run() == ["check a", "check c"]
    wait(10s)
    expect commands_run() == ["check b"]
    expect keeper.wait_for_exit(10s) == 0
  })
}

test "the end of one job frees only its own equipment" {
  with_new_lab([entry("quick"), entry("slow")], () => {
    Exec.register("sh", says("pass", after: 20s), ["check slow"])
    _ = start_command("run lab")
    wait(10s)
    expect not is_locked("quick") and is_locked("slow")
  })
}

test "experiments take turns on equipment, and share a prerequisite" {
  with_new_lab([entry("amplifier"), entry("a", ["amplifier"]), entry("b", ["amplifier"])], () => {
    _ = run_once()
    _ = commands_run()
    trials = ["a", "a", "b"].map(part => start_experiment("-p {part}"))
    wait(10s)
    expect commands_run().size == 2 and trials[2].wait_for_exit(15s) == 7
    expect trials.all(trial => trial.wait_for_exit(1m) == 7) and commands_run().size == 1
  })
}

test "an experiment doesn't wait for work that's due on other equipment" {
  with_new_lab([entry("a"), entry("other", lifetime: "1m")], () => {
    _ = run_once()
    _ = commands_run()
    move_clock(2m)
    _ = start_experiment("-p a")
    wait(1s)
    expect commands_run() == [measure]
  })
}

test "a check that's due runs between experiments, but they go on if there's no keeper" {
  with_new_lab([entry("a"), entry("neighbor", on: ["a"], lifetime: "15s")], () => {
    _ = run_once()
    _ = commands_run()
    has_keeper = each(true, false)
    if has_keeper { _ = start_command("run lab") }
    for _ in 0..2 { expect start_experiment("-p a").wait_for_exit(30s) == 7 }
    expected: List<Text> = if has_keeper {
      [measure, "check neighbor", measure]
    } else {
      [measure, measure]
    }

    expect commands_run().first_items(3) == expected
  })
}

test "the keeper works around equipment that someone else has locked, until it's released" {
  with_new_lab([entry("a"), entry("b")], () => {
    io.make_folders("lab/locks/equipment/a")
    lock = io.lock("lab/locks/equipment/a/")
    keeper = start_command("run lab --once")
    wait(10s)
    expect commands_run() == ["check b"]
    _ = take lock
    expect keeper.wait_for_exit(10s) == 0 and commands_run() == ["check a"]
  })
}

test "equipment that was locked by hand before the keeper ever used it is used once it's free" {
  with_new_lab([entry("a")], () => {
    _ = run_once()
    _ = commands_run()
    write_file("lab/lab.json", lab_file([entry("a"), entry("new")]))
    lock = io.lock("lab/locks/equipment/new")  // As with flock(1), this makes a plain file.
    keeper = start_command("run lab --once")
    expect keeper.wait_for_exit(10s) is none and commands_run().is_empty()
    _ = take lock
    expect keeper.wait_for_exit(10s) == 0 and commands_run() == ["check new"]
  })
}

test "a lock keeps out a tuning, and then lets it and an experiment in, whatever is at its path" {
  with_new_lab([entry("a")], () => {
    path: Path = "lab/locks/{each("equipment", "values")}/a"
    io.make_folders("lab/locks/equipment")
    io.make_folders("lab/locks/values")
    if each(true, false) { io.make_folders(path) }
    lock = io.lock(path)  // If there's no folder, this makes a file.
    answer("check a", ["off"])
    answer("tune a", ["5"])
    keeper = start_command("run lab --once")
    expect keeper.wait_for_exit(10s) is none and not commands_run().has("tune a")
    _ = take lock
    expect keeper.wait_for_exit(10s) == 0 and value_of("a") == ("5", 1)

    trial = start_experiment("-p a")
    wait(1s)
    expect io.lock(path, 0s) fails io.Error { reason: :busy, .. }
    expect trial.wait_for_exit(30s) == 7
  })
}

test "a keeper that's stopped keeps the equipment locked until its commands have ended" {
  names: List<Text> = ["a", "b", "c", "d", "e"]
  with_new_lab(names.map(name => entry(name)), () => {
    Exec.register("sh", Script { steps: [:sleep(1h)], ignores_signals: true })
    keeper = start_command("run lab")
    wait(5s)
    (signal, exit_code) = each((unix.SignalKind.term, 143), (:int, 130), (:hup, 129))
    keeper.signal(signal)
    wait(9s)
    expect names.all(name => is_locked(name))
    expect keeper.wait_for_exit(2s) == exit_code
    expect not names.any(name => is_locked(name))
  })
}

test "a keeper that can't save stops, and keeps the equipment until its commands have ended" {
  with_new_lab([entry("a"), entry("b", ["a"]), entry("stubborn")], () => {
    Exec.register("sh", says("pass", after: 10s), ["check a"])
    Exec.register("sh", Script { steps: [:sleep(1h)], ignores_signals: true }, ["check stubborn"])
    keeper = start_command("run lab")
    wait(5s)
    set_disk_fault(:full)
    wait(10s)
    expect is_locked("a") and is_locked("stubborn")
    expect keeper.wait_for_exit(10s) == 2
      and keeper.stderr().starts_with("calkeeper: lab/records.json")
    expect commands_run() == ["check a", "check stubborn"] and not is_locked("stubborn")
  })
}

test "a keeper holds nothing back while it's stopping its commands" {
  with_new_lab([entry("a"), entry("b")], () => {
    _ = run_once()
    slow = [entry("stubborn", on: ["a"]), entry("both", on: ["a", "b"])]
    write_file("lab/lab.json", lab_file([entry("a"), entry("b")] + slow))
    Exec.register("sh", Script { steps: [:sleep(1h)], ignores_signals: true }, ["check stubborn"])
    keeper = start_command("run lab")
    wait(1s)
    expect start_experiment("-p b --wait 0s").wait_for_exit(1s) == 75
    keeper.signal(:term)
    wait(500ms)
    expect is_locked("a") and start_experiment("-p b --wait 0s").wait_for_exit(30s) == 7
  })
}

test "a tuning holds nothing back while it waits for an experiment that relies on its value" {
  with_new_lab(
    [entry("bias", lifetime: "5s"), entry("a", ["bias"]), entry("neighbor", on: ["bias"])],
    () => {
      _ = run_once()
      _ = start_experiment("-p a")
      answer("check bias", ["off"])
      _ = start_command("run lab")
      wait(10s)
      expect status_file().parts["bias"].reason == "bias is off, and needs tuning"
      expect start_experiment("-p neighbor --wait 0s").wait_for_exit(30s) == 7
    },
  )
}
