// Runs experiments and a keeper that compete for equipment, and looks at who gets it when.
import io
import tasks
import server/scenarios {
  CommandResult, HostProcess, move_clock, run_command, start_command, wait, write_file,
}
import ./main
import ./samples { entry, lab_file }

// A command's time on the equipment. Its label is a check's setting, or an experiment's own word.
data Run { label: Text, began: Moment, ended: Moment }

port Logbook {
  note(run: Run)
}

shared type Runs { runs: List<Run> = [] }

Runs is Logbook {
  fn note(edit self, run: Run) { @runs.push(run) }
}

with scenarios, Logbook = Runs {}

// Plays `check SETTING`, which takes a second, or an experiment's `measure LABEL MILLISECONDS`.
fn shell() -> u8 {
  words = Env.args().flat_map(argument => argument.words().map(word => Text(word)))
  (label, length) = if words[words.size - 1].to_int() is some(ms) {
    (words[words.size - 2], Duration.from_ms(ms))
  } else {
    Console.print("pass")
    (words[words.size - 1], 1s)
  }

  began = Clock.now()
  Logbook.note(Run { label, began, ended: began + length })
  _ = tasks.sleep(length)
  0
}

// Three qubits and a gate between the first two, all just checked. No keeper is running.
fn with_chip(gate_lifetime: Str, scene: fn()) {
  qubits = [0, 1, 2].map(n => entry("q{n}", on: ["d{n}"]))
  source = lab_file(qubits + [entry("cz", ["q0", "q1"], ["d0", "d1"], gate_lifetime)])
  files: [(Str, [u8])] = [("lab/lab.json", source.bytes)]
  scenarios.run(main.main, autostart: false, files: files, other_programs: _ => shell(), () => {
    expect run_command("run lab --once").exit_code == 0
    Logbook.runs.clear()
    scene()
  })
}

fn start(label: Str, options: Str, length: Duration) -> HostProcess {
  start_command("experiment lab {options} -- measure {label} {length.ms()}")
}

// Runs an experiment that doesn't wait, and takes no time.
fn try_now(part: Str) -> CommandResult {
  run_command("experiment lab -p {part} --wait 0s -- measure try 0")
}

fn labels() -> List<Text> {
  Logbook.runs.map(run => run.label).filter(label => label != "try")
}

const held_back = CommandResult {
  exit_code: 75,
  stderr: "calkeeper: the experiment didn't start: the equipment is held back for waiting work\n",
}

// What waits for both d0 and d1.
type Waiter = keeper | experiment

// Starts an experiment of 30 s on q0, and then work on the gate, which has to wait for it.
fn with_waiter(waiter: Waiter, scene: fn(HostProcess)) {
  with_chip("10m", () => {
    _ = start("first", "-p q0", 30s)
    wait(1s)
    if waiter is :keeper { move_clock(10m) }
    process = if waiter is :keeper { start_command("run lab") } else { start("cz", "-p cz", 1s) }
    wait(1s)
    scene(process)
  })
}

test "waiting work holds its free equipment back and goes first, and other equipment stays free" {
  with_waiter(each(Waiter.all), _ => {
    expect try_now("q1") == held_back and try_now("q2").exit_code == 0
    later = start("later", "-p q1", 1s)
    expect later.wait_for_exit(40s) == 0 and labels() == ["first", "cz", "later"]
    expect later.stderr().starts_with("calkeeper: waiting: the equipment is held back")
  })
}

// Runs back-to-back experiments on q0 and on q1.
fn keep_busy(lengths: [Duration; 2], period: Duration) {
  ends = Clock.now() + period
  var trials = [0, 1].map(n => start("q{n}", "-p q{n}", lengths[n]))
  while Clock.now() < ends {
    wait(20ms)
    for n in 0..2 {
      if trials[n].exit_code() is not none { trials[n] = start("q{n}", "-p q{n}", lengths[n]) }
    }
  }
}

test "a gate between two busy qubits is checked again and again" {
  with_chip("3s", () => {
    _ = start_command("run lab")
    keep_busy([7s, 9s], 40s)
    expect labels().count(label => label == "cz") >= 3
  })
}

test "an experiment on a gate between two busy qubits waits only for those already there" {
  with_chip("1h", () => {
    _ = tasks.all(
      () => keep_busy([1s, 1.3s], 10s),
      () => {
        wait(500ms)
        expect start("cz", "-p cz --wait 2s", 1s).wait_for_exit(5s) == 0
      },
    )
  })
}
