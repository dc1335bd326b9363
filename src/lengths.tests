// Experiments that say how long they take, and their early checks (rule 7). src/turns.tests has
// gaps, and early checks among other experiments.
import exec { Script }
import sim
import server/scenarios { CommandResult, move_clock, run_command, start_command, wait }
import ./machine {
  answer, commands_run, is_locked, measure, refusal, run_once, says, start_experiment, with_new_lab,
}
import ./samples { entry }

with scenarios

// q0 rests on a bias, two steps down, that lasts a minute.
fn short_lived_bias() -> List<Text> {
  [entry("bias", lifetime: "1m"), entry("freq", ["bias"], on: ["q0"]), entry("q0", ["freq"])]
}

test "with no keeper, an experiment starts only if all that it relies on will last for its length" {
  with_new_lab(short_lived_bias(), () => {
    _ = run_once()
    expect start_experiment("-p q0 --for 50s --wait 0s").wait_for_exit(30s) == 7
    _ = commands_run()
    expect run_command("experiment lab -p q0 --for 50s --wait 0s -- measure") == CommandResult {
      exit_code: 75,
      stderr: "calkeeper: the experiment didn't start: bias runs out first, before the experiment would end\n",
    }

    // One that waits for that holds nothing back.
    trial = start_experiment("-p q0 --for 50s")
    wait(2s)
    expect commands_run().is_empty() and trial.stderr().contains("bias runs out first")
    expect start_experiment("-p q0 --wait 0s").wait_for_exit(30s) == 7
  })
}

test "a length that's not above zero, or that a lifetime can't cover, is refused at once" {
  with_new_lab(short_lived_bias(), () => {
    expect run_command("experiment lab -p q0 --for {each("1m", "2h")} -- measure")
      == refusal("--for has to be shorter than the lifetime of bias, 1m0s")
    refused = run_command("experiment lab -p q0 --for={each("0s", "-1s", "soon")} -- measure")
    expect refused.exit_code == 2 and refused.stderr.contains("--for") and commands_run().is_empty()
  })
}

test "an experiment that's held up as it takes its locks doesn't start with too little time left" {
  with_new_lab(short_lived_bias(), () => {
    _ = run_once()
    Exec.register("sh", Script { code: 7 }, ["measure"])
    operation = each(1..=70)
    (trial, pause) = sim.pause_at_file_operation(
      operation,
      1m,
      () => run_command("experiment lab -p q0 --for 50s --wait 0s -- measure"),
      _ => wait(10s),
    )

    if operation == 70 { expect pause is none }  // So no operation was left out.
    expect trial.exit_code == if pause is none { 7 } else { 75 }
  })
}

test "a length counts from the command's start, and ending sooner frees the equipment at once" {
  with_new_lab([entry("a")], () => {
    _ = run_once()
    _ = start_experiment("-p a")
    wait(1s)
    trial = start_experiment("-p a --for {each("20100ms", "30m")}")
    expect trial.wait_for_exit(40s) == 7 and not is_locked("a")
  })
}

test "an early check that finds drift has its usual effects, and the experiment gets the new value" {
  with_new_lab(short_lived_bias(), () => {
    _ = run_once()
    _ = commands_run()
    move_clock(30s)
    answer("check bias", [each("off", "nonsense")])
    answer("tune bias", ["9"])
    _ = start_command("run lab")
    expect start_experiment("-p q0 --for 50s").wait_for_exit(30s) == 7
    expect commands_run()
      == ["check bias", "tune bias", "check bias", "check freq", "check q0", measure]
    start = Exec.start_settings.last_where(start => start.input is :inherit) else panic("it ran")
    expect start.env.any(variable => "{variable.name}={variable.value}" == "CAL_bias=9")
  })
}

test "a quick early check isn't used up while a slow one is still running" {
  with_new_lab([entry("slow", lifetime: "2m"), entry("a", ["slow"], lifetime: "65s")], () => {
    _ = run_once()
    _ = commands_run()
    move_clock(1m)
    Exec.register("sh", says("pass", after: 30s), ["check slow"])
    _ = start_command("run lab")
    expect start_experiment("-p a --for 1m").wait_for_exit(1m) == 7
    expect commands_run() == ["check slow", "check a", "check a", measure]
  })
}
