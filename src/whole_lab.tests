// Runs a keeper and several experiments at once, as processes, in a lab that drifts. A stand-in for
// the shell plays the instruments, and checks the rules from there, without the keeper's code.
import io
import json
import tasks
import server/scenarios { HostProcess, becomes_true, read_file, run_command, start_command, wait }
import ./ledger { Saved }
import ./machine { run_once, with_machine }
import ./samples { entry, lab_file }
import ./status { Status }

table Knob  | lifetime: Duration | check_time: Duration {
  amplifier | 50s                | 7s
  left      | 70s                | 2s
  right     | 90s                | 3s
  gate      | 30s                | 5s
}

table needs(knob: Knob) -> List<Knob> {
  :amplifier      => []
  :left or :right => [:amplifier]
  :gate           => [:left, :right]
}

table equipment(knob: Knob) -> List<Text> {
  :amplifier => ["amplifier"]
  :left      => ["drive0"]
  :right     => ["drive1"]
  :gate      => ["drive0", "drive1"]
}

fn below(knob: Knob) -> List<Knob> { needs(knob).flat_map(need => below(need) + [need]) }

// The values that a command was given, for its setting and all below it.
type Values = Map<Knob, Text>

data Check { knob: Knob, values: Values, began: Moment, ended: Moment, verdict: Text }

port Instruments {
  check(knob: Knob, values: Values, began: Moment, now: Moment) -> Text
  begin_tuning(knob: Knob) -> Text
  rely_on(values: Values, now: Moment)
}

// Each drift adds one to the value that a setting should have.
shared type Rig { drifts: List<Knob> = [], checks: List<Check> = [] }

fn Rig.truth(self, knob: Knob) -> Text { "{@drifts.count(drifted => drifted == knob)}" }

Rig is Instruments {
  fn check(edit self, knob: Knob, values: Values, began: Moment, now: Moment) -> Text {
    verdict: Text = if below(knob).any(other => values[other] != @truth(other)) {
      "nonsense"
    } else if values[knob] != @truth(knob) {
      "off"
    } else {
      "pass"
    }

    @checks.push(Check { knob, values, began, ended: now, verdict })
    verdict
  }

  fn begin_tuning(edit self, knob: Knob) -> Text {
    latest = @checks.last_where(check => check.knob == knob) else panic("tuned without a check")
    expect latest.verdict != "pass"  // Rule 2

    // Rule 4
    if latest.verdict == "nonsense" {
      for need in needs(knob) {
        expect @checks.any(
          check => check.knob == need and check.verdict == "pass" and check.began >= latest.ended
        )
      }
    }

    @truth(knob)
  }

  // Rules 1 and 3: each value has passed a check lately, along with the values below it.
  fn rely_on(edit self, values: Values, now: Moment) {
    for knob, _ in values {
      expect @checks.any(check => {
        check.knob == knob
          and check.verdict == "pass"
          and now - check.ended <= knob.lifetime
          and check.values.all((other, value) => values[other] == value)
      })
    }
  }
}

with scenarios, Instruments = Rig {}

fn saved_value(knob: Knob) -> Text {
  saved = json.decode<Saved>(read_file("lab/records.json") else "") catch e { panic("{e}") }
  saved.settings[knob.name].value
}

fn given_value(knob: Knob) -> Text {
  variable = match knob {
    :amplifier => Env.get("CAL_amplifier")
    :left => Env.get("CAL_left")
    :right => Env.get("CAL_right")
    :gate => Env.get("CAL_gate")
  }

  copy Str(variable else panic("the command wasn't given {knob.name}"))
}

// Plays `check KNOB`, `tune KNOB` or an experiment's `measure KNOB`. One with a length has its
// seconds in place of `measure`.
fn shell() -> u8 {
  words = Env.args().flat_map(argument => argument.words().map(word => Text(word)))
  knob = Knob.from_name(words[words.size - 1]) else panic("each command names a setting")
  values = Map.of(below(knob) + [knob], other => (other, given_value(other)))

  // Rule 5. These locks aren't the keeper's, and are released even if the command is killed.
  _in_use = equipment(knob).map(name => {
    io.lock("/tmp/{name}", 0s) catch e { panic("{name} is in use: {e}") }
  })

  began = Clock.now()
  match words[words.size - 2] {
    "check" => {
      _ = tasks.sleep(knob.check_time)
      Console.print(Instruments.check(knob, values, began, Clock.now()))
    }
    "tune" => {
      Console.print(Instruments.begin_tuning(knob))
      _ = tasks.sleep(10s)
    }
    else => {
      length = 1s * (words[words.size - 2].to_int() else 0)
      Instruments.rely_on(values, began + length)  // Rule 7
      _ = tasks.sleep(35s)
      expect values.all((other, value) => saved_value(other) == value)  // Rule 6
    }
  }

  0
}

// Plays a researcher, who uses whatever the status file calls ready, up to the last moment.
fn trust_status_file() {
  status = json.decode<Status>(read_file("lab/status.json") else "") catch e { panic("{e}") }
  now = Clock.now()
  for knob in Knob.all {
    if status.parts[knob.name].ready_until is some(until) and now < until {
      Instruments.rely_on(
        Map.of(below(knob) + [knob], other => (other, status.settings[other.name].value)),
        until,
      )
    }
  }
}

// Only a running experiment may keep the value out. That experiment checks rule 6 for itself.
fn set_by_hand(knob: Knob, value: Str) {
  before = saved_value(knob)
  result = run_command("set lab {knob.name} {value}")
  if result.exit_code == 0 {
    expect saved_value(knob) == value
  } else {
    expect result.stderr == "calkeeper: a running experiment relies on {knob.name}\n"
    expect saved_value(knob) == before
  }

  trust_status_file()
}

type Action =
  | drift(Knob)
  | experiment(Knob)
  | timed_experiment(Knob, seconds: u8)
  | stop_keeper
  | kill_keeper
  | suspend_keeper(seconds: u8)
  | set_by_hand(Knob, is_right: Bool)

data Turn { action: Action, then_seconds: u8 }

fn play(turns: [Turn]) {
  source = lab_file(Knob.all.map(knob => {
    entry(knob.name, needs(knob).map(need => Text(need.name)), equipment(knob), "{knob.lifetime}")
  })).replace(`{"settings"`, `{"retry_after": "10s", "settings"`)

  with_machine([("lab/lab.json", source.bytes)], shell, () => {
    expect run_once().exit_code == 0
    var keeper = start_command("run lab"), trials = List<(HostProcess, Int)>()
    for turn in turns {
      match turn.action {
        :drift(knob) => Instruments.drifts.push(knob)
        :experiment(knob) =>
          trials.push((start_command("experiment lab -p {knob.name} -- measure {knob.name}"), 0))
        :timed_experiment(knob, seconds) => {
          length = 20 - seconds % 20
          words = "-p {knob.name} --for {length}s -- {length} {knob.name}"
          trials.push((start_command("experiment lab {words}"), 124))
        }
        :stop_keeper | :kill_keeper => {
          keeper.signal(if turn.action is :stop_keeper { :term } else { :kill })
          expect keeper.wait_for_exit(1m) is not none
          keeper = start_command("run lab")
        }
        :suspend_keeper(seconds) => {
          keeper.signal(:stop)
          wait(1s * seconds)
          keeper.signal(:cont)
        }
        :set_by_hand(knob, is_right) => {
          keeper.signal(:term)
          expect keeper.wait_for_exit(1m) is not none
          set_by_hand(knob, if is_right { Instruments.truth(knob) } else { "wrong" })
          keeper = start_command("run lab")
        }
      }

      wait(1s * (turn.then_seconds % 40))
      trust_status_file()
    }

    // Every experiment gets its turn, and every drift is mended.
    for (trial, exit_code) in trials { expect trial.wait_for_exit(9m) == exit_code }
    expect becomes_true(
      5m,
      () => Knob.all.all(knob => saved_value(knob) == Instruments.truth(knob)),
    )
  })
}

test "the rules hold while settings drift, experiments compete and the keeper is killed or suspended" (
  turns: [Turn; 10],
) {
  set_time_limit(120s)
  play(turns)
}

test "the rules hold when the bottom setting drifts under a queue of experiments" {
  play([
    Turn { action: :experiment(:left), then_seconds: 0 },
    Turn { action: :experiment(:gate), then_seconds: 0 },
    Turn { action: :experiment(:right), then_seconds: 1 },
    Turn { action: :drift(:amplifier), then_seconds: 20 },
    Turn { action: :experiment(:right), then_seconds: 0 },
    Turn { action: :drift(:gate), then_seconds: each(15, 25, 35) },
    Turn { action: each(:stop_keeper, :kill_keeper), then_seconds: 0 },
    Turn { action: :experiment(:gate), then_seconds: 0 },
  ])
}

test "the rules hold when values are set by hand before, during and after an experiment" {
  is_right = each(true, false)
  play([
    Turn { action: :drift(:amplifier), then_seconds: 0 },
    Turn { action: :set_by_hand(:amplifier, is_right), then_seconds: 39 },
    Turn { action: :experiment(:left), then_seconds: 10 },
    Turn { action: :set_by_hand(each(Knob.all), false), then_seconds: 39 },
    Turn { action: :set_by_hand(:left, is_right), then_seconds: 0 },
    Turn { action: :experiment(:gate), then_seconds: 0 },
  ])
}
