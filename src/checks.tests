// Which checks and tunings the keeper runs, and what it then calls ready (rules 1, 2 and 4).
import exec { Script }
import server/scenarios { CommandResult, move_clock, run_command, start_command, wait, write_file }
import ./machine { answer, commands_run, run_once, says, status_file, with_new_lab }
import ./samples { chain, entry, lab_file }

with scenarios

test "a healthy lab is checked in order, never tuned, and then left alone" {
  with_new_lab(chain(), () => {
    expect run_once().exit_code == 0
    expect commands_run() == ["check readout", "check pulse", "check gate"]
    expect status_file().parts.all((_, part) => part.ready)
    expect run_once().exit_code == 0 and commands_run().is_empty()
    expect run_command("status lab").exit_code == 0
  })
}

test "a running keeper withdraws a setting when it expires, and checks it again" {
  with_new_lab([entry("a", lifetime: "30s")], () => {
    Exec.register("sh", says("pass", after: 10s))
    _ = start_command("run lab")
    wait(35s)
    expect status_file().parts["a"].ready and commands_run() == ["check a"]
    wait(10s)
    expect status_file().parts["a"].reason == "a has outlived its last check"
    wait(10s)
    expect status_file().parts["a"].ready and commands_run() == ["check a"]
  })
}

test "a check's lifetime counts from its end, even if the keeper was suspended then" {
  with_new_lab([entry("a", lifetime: "1m")], () => {
    Exec.register("sh", says("pass", after: 10s))
    keeper = start_command("run lab")
    wait(5s)
    keeper.signal(:stop)
    wait(2m)
    keeper.signal(:cont)
    wait(1s)
    expect run_command("status lab").exit_code == 1 and not status_file().parts["a"].ready
    wait(10s)
    expect run_command("status lab").exit_code == 0
  })
}

test "the status file has the latest reason, even if a setting stands as it did" {
  with_new_lab([], () => {
    source = lab_file([entry("a")]).replace(`"settings"`, `"retry_after": "1us", "settings"`)
    write_file("lab/lab.json", source)
    for code in [3, 4, 5] {
      Exec.register_once("sh", Script { steps: [:sleep(10s)], code })
    }

    _ = start_command("run lab")
    wait(25s)
    expect status_file().parts["a"].reason == "a failed: the check exited with code 4"
  })
}

test "nonsense is traced to the setting that drifted, and only that is tuned" {
  with_new_lab(
    [entry("readout"), entry("pulse", ["readout"]), entry("gate", ["pulse"], lifetime: "1m")],
    () => {
      _ = run_once()
      move_clock(2m)
      answer("check gate", ["nonsense"])
      answer("check pulse", ["nonsense"])
      answer("check readout", ["off"])
      answer("tune readout", ["7.2"])
      expect run_once() == CommandResult {
        stderr: """
          gate: nonsense, so investigating pulse
          pulse: nonsense, so investigating readout (traced from gate)
          readout: off (traced from gate)
          readout: tuning
          readout: tuned to 7.2, version 1 (traced from gate)
          pulse: pass (traced from gate)
          gate: pass

          """,
      }

      expect status_file().settings.map((_, setting) => (setting.value, setting.version))
        == [("7.2", 1), ("0", 0), ("0", 0)]
    },
  )
}

test "a check that was already running when the nonsense came doesn't vouch for its setting" {
  with_new_lab([entry("a", lifetime: "1m"), entry("b", ["a"], lifetime: "30s")], () => {
    _ = run_once()
    _ = commands_run()

    // The check of b runs from 30 s to 70 s, and that of a from 60 s to 80 s.
    Exec.register_once("sh", says("nonsense", after: 40s), ["check b"])
    Exec.register_once("sh", says("pass", after: 20s), ["check a"])
    _ = start_command("run lab")
    wait(65s)
    expect commands_run() == ["check b", "check a"]
    wait(25s)
    expect commands_run() == ["check a", "tune b", "check b"]
  })
}

test "a command gets its own value and its prerequisites', and the last check gets the new value" {
  with_new_lab(chain() + [entry("other")], () => {
    answer("check readout", ["off"])
    answer("tune readout", ["7.2"])
    _ = run_once()
    var given = List<Text>()
    for index, words in Exec.calls {
      variables = Exec.start_settings[index].env.map(variable => "{variable.name}={variable.value}")
      if words[2] is "check readout" | "check gate" { given.push(variables.join(" ")) }
    }

    expect given == [
      "CAL_SETTING=readout CAL_VALUE=0 CAL_readout=0",
      "CAL_SETTING=readout CAL_VALUE=7.2 CAL_readout=7.2",
      "CAL_readout=7.2 CAL_pulse=0 CAL_SETTING=gate CAL_VALUE=0 CAL_gate=0",
    ]
  })
}

test "a failure holds up only what depends on it, and is retried later" {
  with_new_lab([entry("a"), entry("b", ["a"]), entry("other")], () => {
    Exec.register_once("sh", Script { code: 3 }, ["check a"])
    _ = start_command("run lab")
    wait(30s)
    expect commands_run() == ["check a", "check other"] and status_file().parts["other"].ready
    expect status_file().parts["b"].reason == "a failed: the check exited with code 3"
    move_clock(15m)
    wait(5s)
    expect commands_run() == ["check a", "check b"] and status_file().parts["b"].ready
  })
}

test "a check is stopped at its own time limit, and is retried after the lab's retry_after" {
  with_new_lab([], () => {
    source = lab_file([entry("a", more: `, "check_timeout": "20s", "tune_timeout": "1h"`)])
    write_file("lab/lab.json", source.replace(`"settings"`, `"retry_after": "1m", "settings"`))
    Exec.register_once("sh", says("pass", after: 30s))
    _ = start_command("run lab")
    wait(75s)
    expect status_file().parts["a"].reason == "a failed: the check took too long"
    wait(10s)
    expect status_file().parts["a"].ready and commands_run() == ["check a", "check a"]
  })
}

test "with --once, a failure isn't retried, however long the rest takes" {
  with_new_lab([entry("a"), entry("slow")], () => {
    Exec.register("sh", Script { code: 3 }, ["check a"])
    Exec.register("sh", says("pass", after: 10s), ["check slow"])
    keeper = start_command("run lab --once")
    wait(5s)
    move_clock(20m)
    expect keeper.wait_for_exit(10s) == 1 and commands_run() == ["check a", "check slow"]
  })
}
