// What becomes of a value and its version when a tuning, the keeper or the disk fails (rule 3).
import exec { Script }
import server/scenarios { move_clock, power_loss, read_file, start_command, wait, write_file }
import ./machine {
  answer, commands_run, refusal, run_once, says, status_file, value_of, with_new_lab,
}
import ./samples { chain, entry, lab_file }

with scenarios

test "a value that's printed in pieces is adopted whole" {
  with_new_lab([entry("a")], () => {
    answer("check a", ["off"])
    Exec.register("sh", Script { steps: [:stdout("50"), :sleep(1s), :stdout("13\n")] }, ["tune a"])
    expect run_once().exit_code == 0 and value_of("a") == ("5013", 1)
  })
}

test "a tuning that crashes, hangs or gives a bad value changes nothing" {
  with_new_lab([entry("a", more: `, "tune_timeout": "20s"`)], () => {
    (tuning, verdict, reason) = each(
      (Script { steps: [:stdout("9\n")], code: 1 }, "pass", "the tuning exited with code 1"),
      (says("9", after: 1h), "pass", "the tuning took too long"),
      (says("9"), "off", "tuning gave 9, but the check on that said off"),
    )

    answer("check a", ["off", verdict])
    Exec.register("sh", tuning, ["tune a"])
    expect run_once().exit_code == 1
    expect value_of("a") == ("0", 0) and status_file().parts["a"].reason == "a failed: {reason}"
  })
}

test "a keeper that's stopped during a tuning, or the check after it, keeps the earlier tuning's value" {
  with_new_lab([entry("a")], () => {
    answer("check a", ["off", "pass", "off"])
    answer("tune a", ["5"])
    _ = run_once()
    move_clock(2h)

    Exec.register("sh", says("9", after: 10s), ["tune a"])
    Exec.register("sh", says("pass", after: 10s), ["check a"])
    keeper = start_command("run lab")
    wait(each(5s, 15s))
    keeper.signal(each(:term, :int, :kill))
    expect keeper.wait_for_exit(1m) is not none
    expect value_of("a") == ("5", 1) and not status_file().parts["a"].ready

    // The next run begins with the quick check, and that passes.
    _ = commands_run()
    expect run_once().exit_code == 0 and commands_run() == ["check a"] and value_of("a") == ("5", 1)
  })
}

test "a tuned value and its version outlast restarts, whatever is found and however the lab is edited" {
  with_new_lab([entry("a"), entry("b")], () => {
    answer("check a", ["off"])
    answer("tune a", ["5"])
    _ = run_once()
    power_loss()
    move_clock(2h)

    edited = each(
      entry("a"),
      entry("a", ["b"]),
      entry("a", on: ["awg"]),
      entry("a").replace(`"0"`, `"3"`),
      entry("renamed"),
    )

    write_file("lab/lab.json", lab_file([entry("b"), edited]))
    Exec.register("sh", says(each("off", "nonsense", "garbage")), ["check a"])
    Exec.register("sh", Script { code: 1 }, ["tune a"])
    for _ in 0..2 {
      _ = run_once()
      expect value_of("a") == ("5", 1)
    }

    // The next tuning carries on the count.
    write_file("lab/lab.json", lab_file([entry("a"), entry("b")]))
    answer("check a", ["off", "pass"])
    answer("tune a", ["6"])
    expect run_once().exit_code == 0 and value_of("a") == ("6", 2)
  })
}

test "whatever fails, a value and its version change together, and the next run finishes the work" {
  set_time_limit(120s)
  with_new_lab([entry("a"), entry("b", ["a"])], () => {
    _ = run_once()
    move_clock(2h)
    answer("check a", ["off"])
    Exec.register("sh", says("9"), ["tune a"])
    _ = simulate(() => run_once())
    expect value_of("a") == ("0", 0) or value_of("a") == ("9", 1)

    // The status file may be behind the records, but never ahead of them.
    expect status_file().settings["a"].version <= value_of("a").1
    expect run_once().exit_code == 0 and value_of("b") == ("0", 0)
  })
}

test "damaged records stop the keeper, and aren't overwritten" {
  with_new_lab(chain(), () => {
    damaged = each(`{"step": 3, "sett`, `{}`)
    write_file("lab/records.json", damaged)
    result = run_once()
    expect result.exit_code == 2 and result.stderr.starts_with("calkeeper: records.json: ")
    expect read_file("lab/records.json") == damaged and commands_run().is_empty()
  })
}

test "a second keeper is refused" {
  with_new_lab(chain(), () => {
    _ = start_command("run lab")
    wait(1s)
    expect run_once() == refusal("another keeper is running in this lab")
  })
}
