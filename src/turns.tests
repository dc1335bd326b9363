// Runs experiments and a keeper that compete for equipment, and looks at who gets it when.
import file_details
import io
import sim
import tasks
import unix
import server/scenarios {
  CommandResult, HostProcess, move_clock, read_file, run_command, start_command, wait, write_file,
}
import ./machine { run_once, with_machine }
import ./samples { entry, lab_file }

// A command's time on the equipment. Its label is a check's setting, or an experiment's own word.
data Run { label: Text, began: Moment, ended: Moment }

port Logbook {
  note(run: Run)
}

shared type Runs { runs: List<Run> = [] }

Runs is Logbook {
  fn note(edit self, run: Run) { @runs.push(run) }
}

with scenarios, Logbook = Runs {}

// Plays `check SETTING`, which takes a second, or an experiment's `measure LABEL MILLISECONDS`. A
// check passes, unless there's a file with another verdict.
fn shell() -> u8 {
  words = Env.args().flat_map(argument => argument.words().map(word => Text(word)))
  (label, length) = if words[words.size - 1].to_int() is some(ms) {
    (words[words.size - 2], Duration.from_ms(ms))
  } else {
    name = words[words.size - 1]
    Console.print(read_file("verdict_{name}") else "pass")
    (name, 1s)
  }

  began = Clock.now()
  Logbook.note(Run { label, began, ended: began + length })
  _ = tasks.sleep(length)
  0
}

// Three qubits, and a gate between the first two.
fn chip(gate_lifetime: Str) -> List<Text> {
  qubits = [0, 1, 2].map(n => entry("q{n}", on: ["d{n}"]))
  qubits + [entry("cz", ["q0", "q1"], ["d0", "d1"], gate_lifetime)]
}

fn with_chip(gate_lifetime: Str, scene: fn()) { with_checked_lab(chip(gate_lifetime), scene) }

// The scene begins with the lab just checked, and no keeper running.
fn with_checked_lab(entries: [Text], scene: fn()) {
  source = lab_file(entries)
  with_machine([("lab/lab.json", source.bytes)], shell, () => {
    expect run_once().exit_code == 0
    Logbook.runs.clear()
    scene()
  })
}

fn start(label: Str, options: Str, length: Duration) -> HostProcess {
  start_command("experiment lab {options} -- measure {label} {length.ms()}")
}

// Runs an experiment that doesn't wait, and takes no time.
fn try_now(part: Str, length: Duration? = none) -> CommandResult {
  limit = if length is some(stated) { "--for {stated}" } else { "" }
  run_command("experiment lab -p {part} {limit} --wait 0s -- measure try 0")
}

fn labels() -> List<Text> {
  Logbook.runs.map(run => run.label).filter(label => label != "try")
}

const held_back = CommandResult {
  exit_code: 75,
  stderr: "calkeeper: the experiment didn't start: the equipment is held back for waiting work\n",
}

// What waits for both d0 and d1.
type Waiter = keeper | experiment

fn start_waiter(waiter: Waiter) -> HostProcess {
  if waiter is :experiment { return start("cz", "-p cz", 1s) }
  move_clock(10m)
  start_command("run lab")
}

// Starts an experiment of 30 s on q0, and then work on the gate, which has to wait for it.
fn with_waiter(waiter: Waiter, scene: fn(HostProcess)) {
  with_chip("10m", () => {
    _ = start("first", "-p q0", 30s)
    wait(1s)
    process = start_waiter(waiter)
    wait(1s)
    scene(process)
  })
}

test "waiting work holds its free equipment back and goes first, and other equipment stays free" {
  with_waiter(each(Waiter.all), _ => {
    expect try_now("q1") == held_back and try_now("q2").exit_code == 0
    later = start("later", "-p q1", 1s)
    expect later.wait_for_exit(40s) == 0 and labels() == ["first", "cz", "later"]
    expect later.stderr().starts_with("calkeeper: waiting: the equipment is held back")
  })
}

test "nothing is held back for work that has ended, however it ended" {
  with_waiter(each(Waiter.all), waiter => {
    waiter.signal(each(unix.SignalKind.term, :int, :hup, :kill))
    expect waiter.wait_for_exit(1s) is not none and try_now("q1").exit_code == 0
  })
}

test "nothing is held back for suspended work, until it's resumed" {
  kind = each(Waiter.all)
  with_waiter(kind, waiter => {
    // Ctrl-Z also reaches an experiment's guardian, which is the process that was started next.
    var group: List<HostProcess> = [waiter]
    if kind is :experiment { group.push(HostProcess { n: waiter.n + 1 }) }
    for process in group { process.signal(:stop) }
    wait(3s)
    expect try_now("q1").exit_code == 0
    for process in group { process.signal(:cont) }
    wait(1s)
    expect try_now("q1") == held_back
  })
}

test "nothing is held back for an experiment once it has given up, or is no longer ready" {
  with_chip("5s", () => {
    _ = start("first", "-p q0", 30s)
    wait(1s)
    _ = start("both", each("-p cz", "-p q0 -p q1 --wait 4s"), 1s)
    wait(3s)
    expect try_now("q1") == held_back
    wait(2s)
    expect try_now("q1").exit_code == 0
  })
}

test "setting the clock doesn't change whose turn it is" {
  with_chip("1h", () => {
    move_clock(20m)
    _ = start("first", "-p q0", 30s)
    wait(1s)
    _ = start("cz", "-p cz", 1s)
    wait(1s)
    move_clock(each(-10m, 10m))
    expect try_now("q1") == held_back
  })
}

test "work that needs a piece which is locked by hand holds nothing back while that lasts" {
  with_chip("10m", () => {
    repair = io.lock("lab/locks/equipment/d0")
    _ = start_waiter(each(Waiter.all))
    wait(1s)
    expect try_now("q1").exit_code == 0
    _ = start("first", "-p q1", 30s)
    wait(1s)
    _ = take repair
    wait(1s)
    expect try_now("q0") == held_back
  })
}

test "the keeper's jobs use equipment that's held back for an experiment" {
  with_waiter(:experiment, _ => {
    write_file("lab/lab.json", lab_file(chip("10m") + [entry("new", on: ["d1"])]))
    expect run_once().exit_code == 0 and labels() == ["first", "new"]
    expect try_now("q1") == held_back
  })
}

test "no experiment slips in between a check and the one that it makes due" {
  with_chip("1h", () => {
    move_clock(1h)
    write_file("lab/lab.json", lab_file(chip("1h").map(line => {
      if line.contains("check q1") { line.replace("1h", "9h") } else { line }
    })))

    keeper = start_command("run lab --once")
    wait(900ms)

    // An experiment tries its luck before each of the keeper's file operations from here on.
    operation = each(1..=140)
    (_, trial) = sim.pause_at_file_operation(
      operation,
      1m,
      () => keeper.wait_for_exit(600ms),
      _ => try_now("q0").exit_code,
    )

    if operation == 140 { expect trial is none }  // So no operation was left out.
    expect trial is none or trial == 75
  })
}

test "researchers who may only read the lab take turns, and can wait for a new part" {
  with_chip("1h", () => {
    write_file("lab/lab.json", lab_file(chip("1h") + [entry("new")]))
    for below in io.walk("lab", _ => true) { file_details.chmod(below.path, 0o555) }
    file_details.chmod("lab", 0o555)
    _ = start("first", "-p q0", 5s)
    wait(1s)
    gate = start("cz", "-p cz", 1s)
    expect start("new", "-p new --wait 1s", 1s).wait_for_exit(2s) == 75
    expect try_now("q1") == held_back and gate.wait_for_exit(10s) == 0
  })
}

// Runs back-to-back experiments on q0 and on q1.
fn keep_busy(lengths: [Duration; 2], period: Duration, options: Str = "") {
  ends = Clock.now() + period
  var trials = [0, 1].map(n => start("q{n}", "-p q{n} {options}", lengths[n]))
  while Clock.now() < ends {
    wait(20ms)
    for n in 0..2 {
      if trials[n].exit_code() is not none {
        trials[n] = start("q{n}", "-p q{n} {options}", lengths[n])
      }
    }
  }
}

test "a gate between two busy qubits is checked again and again" {
  with_chip("3s", () => {
    _ = start_command("run lab")
    keep_busy([7s, 9s], 40s)
    expect labels().count(label => label == "cz") >= 3
  })
}

test "an experiment on a gate between two busy qubits waits only for those already there" {
  with_chip("1h", () => {
    _ = tasks.all(
      () => keep_busy([1s, 1.3s], 10s),
      () => {
        wait(500ms)
        expect start("cz", "-p cz --wait 2s", 1s).wait_for_exit(5s) == 0
      },
    )
  })
}

test "an experiment that waited for a check isn't passed by one that comes just after it" {
  with_chip("10m", () => {
    move_clock(10m)
    gate = start("gate", "-p cz", 1s)
    wait(100ms * each(1..=5))
    expect run_once().exit_code == 0
    expect try_now("q1").exit_code == 75 and gate.wait_for_exit(5s) == 0
  })
}

test "an experiment that still isn't ready after a check doesn't keep a later one out" {
  with_chip("10m", () => {
    move_clock(10m)
    write_file("lab/lab.json", lab_file(chip("10m") + [entry("broken")]))
    io.make_folders("lab/locks/equipment/broken")
    _repair = io.lock("lab/locks/equipment/broken")
    _ = start("unready", "-p cz -p broken", 1s)
    _ = start_command("run lab")
    wait(1.5s)
    expect start("soon", "-p q1 --wait 0s", 0s).wait_for_exit(1s) == 0
    wait(2s)
    expect start("later", "-p q1 --wait 0s", 0s).wait_for_exit(200ms) == 0
  })
}

test "an experiment on a short-lived gate between two busy qubits gets its turn" {
  with_chip("3s", () => {
    _ = start_command("run lab")
    _ = tasks.all(
      () => keep_busy([7s, 9s], 15s),
      () => {
        wait(100ms * each(5..10))
        expect start("gate", "-p cz --wait 11s", 1s).wait_for_exit(14s) == 0
      },
    )
  })
}

test "an experiment on a gate gets its turn, though its busy qubits are never ready together" {
  qubits = [0, 1].map(n => entry("q{n}", on: ["d{n}"], lifetime: "5s"))
  with_checked_lab(qubits + [entry("cz", ["q0", "q1"], ["d0", "d1"])], () => {
    _ = start_command("run lab")
    _ = tasks.all(
      () => keep_busy([12s, 17s], 30s),
      () => {
        wait(each(7s, 10s))
        expect start("gate", "-p cz --wait 15s", 1s).wait_for_exit(18s) == 0
      },
    )
  })
}

// The gate rests on a bias, which has its own equipment and expires first.
fn biased_chip() -> List<Text> {
  [
    entry("bias", on: ["dac"], lifetime: "1m"),
    entry("monitor", on: ["dac"]),
    entry("q0", ["bias"], ["d0"]),
    entry("q1", on: ["d1"]),
    entry("cz", ["q0", "q1"], ["d0", "d1"]),
  ]
}

// An experiment on the gate lacks a check of the bias, due or early, whose equipment is in use.
fn with_gate_lacking_check(scene: fn(HostProcess)) {
  with_checked_lab(biased_chip(), () => {
    _ = start("monitor", "-p monitor", 20s)
    wait(1s)
    (age, options) = each((1m, ""), (30s, "--for 40s"))
    move_clock(age)
    _ = start("gate", "-p cz {options}", 1s)
    wait(1s)
    expect try_now("q1").exit_code == 0
    keeper = start_command("run lab")
    wait(1s)
    expect try_now("q1") == held_back
    scene(keeper)
  })
}

test "an experiment that lacks only a check holds its equipment back just while a keeper runs" {
  with_gate_lacking_check(keeper => {
    (signal, notice) = each(
      (unix.SignalKind.term, 600ms),
      (unix.SignalKind.kill, 600ms),
      (unix.SignalKind.stop, 3.6s),
    )
    keeper.signal(signal)
    wait(notice)
    expect try_now("q1").exit_code == 0
  })
}

test "an experiment holds nothing back for a setting that the running keeper doesn't know" {
  with_gate_lacking_check(_ => {
    edited = each(`"check q0"`, `"check cz"`)
    write_file("lab/lab.json", lab_file(biased_chip()).replace(edited, `"new check"`))
    wait(600ms)
    expect try_now("q1").exit_code == 0
  })
}

test "an experiment holds nothing back while it, or a check that it lacks, needs a piece that's locked by hand" {
  with_checked_lab(biased_chip(), () => {
    repair = io.lock("lab/locks/equipment/{each("dac", "d0")}")
    _ = start("monitor", "-p monitor", 20s)
    wait(1s)
    (age, options) = each((1m, ""), (30s, "--for 40s"))
    move_clock(age)
    _ = start_command("run lab")
    _ = start("gate", "-p cz {options}", 1s)
    wait(1s)
    expect try_now("q1").exit_code == 0
    _ = take repair
    wait(600ms)
    expect try_now("q1").exit_code == 75
  })
}

test "an experiment holds nothing back while a setting that it relies on is off, nonsense or failed" {
  with_checked_lab(biased_chip(), () => {
    // An experiment that relies on the bias keeps it from being tuned.
    _ = start("first", "-p q0", 30s)
    wait(1s)
    write_file("verdict_bias", each("off", "nonsense", "garbage"))
    move_clock(1m)
    _ = start_command("run lab")
    _ = start("gate", "-p cz", 1s)
    wait(800ms)
    expect try_now("q1") == held_back
    wait(3s)
    expect try_now("q1").exit_code == 0
  })
}

// The bias has 30 s left, and a keeper is running with nothing to do.
fn with_aging_bias(scene: fn()) {
  with_checked_lab(biased_chip() + [entry("other", lifetime: "1m")], () => {
    move_clock(28s)
    _ = start_command("run lab")
    wait(500ms)
    scene()
  })
}

test "the keeper checks early just what would expire too soon, once nothing else is in the way" {
  with_aging_bias(() => {
    _ = start("first", "-p q0", 5s)
    wait(500ms)
    _ = start("short", "-p q0 --for 10s", 1s)
    wait(500ms)
    long = start("long", "-p q0 --for 50s", 1s)
    expect long.wait_for_exit(12s) == 0 and labels() == ["first", "short", "bias", "long"]
    expect long.stderr()
      == "calkeeper: waiting: bias runs out first, before the experiment would end\n"
  })
}

test "a setting stays ready during its early check, which researchers who only read can ask for" {
  with_aging_bias(() => {
    for below in io.walk("lab/locks", _ => true) { file_details.chmod(below.path, 0o555) }
    long = start("long", "-p q0 --for 50s", 1s)
    wait(800ms)
    expect labels() == ["bias"] and run_command("status lab").exit_code == 0
    expect long.wait_for_exit(2s) == 0 and labels() == ["bias", "long"]
  })
}

test "one early check serves all the experiments that want it" {
  with_checked_lab(
    [entry("bias", lifetime: "1m"), entry("a", ["bias"]), entry("b", ["bias"])],
    () => {
      move_clock(30s)
      trials = ["a", "b"].map(part => start(part, "-p {part} --for 50s", 1s))
      _ = start_command("run lab")
      expect trials.all(trial => trial.wait_for_exit(5s) == 0)
      expect labels().sorted() == ["a", "b", "bias"]
    },
  )
}

test "nothing is checked early for an experiment that has given up or been killed" {
  with_aging_bias(() => {
    _ = start("monitor", "-p monitor", 5s)
    wait(500ms)
    long = start("long", "-p q0 --for 50s --wait 3s", 1s)
    wait(2s)
    if each(none, unix.SignalKind.term, :kill) is some(signal) { long.signal(signal) }
    wait(10s)
    expect long.exit_code() is not none and labels() == ["monitor"]
  })
}

test "an early check that was asked for is dropped while a lock by hand lets others go first" {
  with_aging_bias(() => {
    _ = start("monitor", "-p monitor", 5s)
    wait(500ms)
    long = start("long", "-p q0 --for 50s", 1s)
    wait(1s)
    _repair = io.lock("lab/locks/equipment/d0")
    wait(10s)
    expect long.exit_code() is none and labels() == ["monitor"]
  })
}

test "an experiment gives up once three early checks of a setting haven't been enough" {
  part = `, "part": "q0"`
  with_checked_lab(["freq", "pulse"].map(name => entry(name, [], ["d0"], "1m", part)), () => {
    _ = start_command("run lab")
    wait(500ms)

    // Whichever is checked first has lost a second when the other is done.
    trial = start("long", "-p q0 --for 59950ms", 1s)
    expect trial.wait_for_exit(20s) == 75 and trial.stderr().contains("the checks take too long")
    wait(10s)
    expect labels() == ["freq", "pulse", "freq", "pulse", "freq", "pulse"]
  })
}

test "ordinary checks don't count toward the three, however long an experiment waits" {
  with_checked_lab([entry("bias", lifetime: "5s"), entry("a", ["bias"])], () => {
    _ = start_command("run lab")
    _ = start("first", "-p a", 1s * each(30..36))
    wait(1s)
    expect start("long", "-p a --for 4s", 1s).wait_for_exit(40s) == 0
  })
}

// Four qubits in a row, with a gate between each pair.
fn with_row(scene: fn()) {
  qubits = [0, 1, 2, 3].map(n => entry("q{n}", on: ["d{n}"], lifetime: "9h"))
  gates = [0, 1, 2].map(n => entry("g{n}", ["q{n}", "q{n + 1}"], ["d{n}", "d{n + 1}"]))
  with_checked_lab(qubits + gates, () => {
    wait(2s)
    scene()
  })
}

// Starts an experiment whose label is its part, and lets it take its place.
fn queue(part: Str, options: Str = "", length: Duration = 1s) -> HostProcess {
  process = start(part, "-p {part} {options}", length)
  wait(200ms)
  process
}

test "what's short enough fills the gap that a chain of waiting experiments leaves" {
  with_row(() => {
    _ = queue("q0", "--for 10m", 10s)
    gates = ["g0", "g1", "g2"].map(part => queue(part))
    for part in ["q1", "q2", "q3"] {
      expect try_now(part, 9m).exit_code == 0
      expect try_now(part, 10m) == held_back and try_now(part) == held_back
    }

    expect gates[2].wait_for_exit(20s) == 0 and labels() == ["q0", "g0", "g1", "g2"]
  })
}

test "each of the keeper's jobs leaves its own gap, and none behind an experiment with no length" {
  with_row(() => {
    _ = queue("q0", "--for 10m", 10s)
    is_timed = each(true, false)
    _ = queue("q2", if is_timed { "--for 5m" } else { "" }, 10s)
    move_clock(1h)
    _ = start_command("run lab")
    wait(1s)

    // The check of g0 expects to wait for ten minutes, but that of g1 also needs d1.
    for part in ["q1", "q3"] {
      expect try_now(part, 6m) == held_back
      expect try_now(part, 4m).exit_code == if is_timed { 0 } else { 75 }
    }
  })
}

test "a gap closes the moment that the experiment, or the work in between, has gone" {
  with_row(() => {
    first = queue("q0", "--for 10m", 1m)
    between = queue("g0")
    _ = queue("g1")
    wait(100ms * each(0..5))
    expect try_now("q2", 5m).exit_code == 0
    leaver = each(first, between)
    leaver.signal(:term)
    expect leaver.wait_for_exit(1s) is not none and try_now("q2", 5m).exit_code == 75
  })
}

test "an experiment that fills a gap isn't cut short if the wait turns out shorter" {
  with_row(() => {
    _ = queue("q0", "--for 10m", 3s)
    gate = queue("g0")
    expect queue("q1", "--for 1m", 20s).wait_for_exit(21s) == 0
    expect gate.wait_for_exit(2s) == 0 and labels() == ["q0", "q1", "g0"]
  })
}

test "experiments that come at the same moment don't share a wait" {
  with_row(() => {
    _ = queue("q0", "--for 10m", 10s)
    _ = queue("q3", "", 10s)
    for part in ["g0", "g2"] { _ = start(part, "-p {part}", 1s) }
    wait(1s)
    expect try_now("q1", 1m).exit_code == 0 and try_now("q2", 1m) == held_back
  })
}

test "an experiment that would fit a gap has its settings checked early" {
  with_aging_bias(() => {
    _ = queue("q1", "--for 10m", 20s)
    _ = queue("cz")
    expect queue("q0", "--for 50s").wait_for_exit(4s) == 0 and labels() == ["q1", "bias", "q0"]
  })
}

// A gate's check waits behind a long experiment on q0, which leaves a gap on q1. That rests on a
// bias, whose equipment `monitor` uses too.
fn with_gap(bias_lifetime: Str, scene: fn()) {
  settings = [
    entry("q0"),
    entry("bias", on: ["dac"], lifetime: bias_lifetime),
    entry("monitor", on: ["dac"]),
    entry("q1", ["bias"], lifetime: "10s"),
    entry("gate", on: ["q0", "q1"], lifetime: "4s"),
  ]

  with_checked_lab(settings, () => {
    _ = queue("q0", "--for 10m", 9m)
    _ = start_command("run lab")
    wait(5s)
    scene()
  })
}

test "eight experiments that wait for one gap all run" {
  with_gap("1h", () => {
    trials = List.filled_by(8, _ => queue("q1", "--for 6s", 5s))
    expect trials.map(trial => trial.wait_for_exit(1m)) == List.filled(8, some(0))
  })
}

// The times are in tenths of a second. The length leaves room for a check of a second, and more.
data Filler { length: FillerLength, pause: FillerPause }

type FillerLength = Int where 30 <= it <= 80
type FillerPause = Int where 0 <= it <= 20

test "however many experiments share a gap, none is dropped if its length leaves room for the checks" (
  fillers: [Filler; 7],
  has_short_lived_bias: Bool,
) {
  set_time_limit(120s)
  with_gap(if has_short_lived_bias { "11s" } else { "1h" }, () => {
    var trials = List<HostProcess>()
    for Filler { length, pause } in fillers {
      trials.push(queue("q1", "--for {100ms * length}", 100ms * (length - 1)))
      wait(100ms * pause)
    }

    for trial in trials { expect trial.wait_for_exit(2m) == 0 }
  })
}

// q0 rests on two settings, whose pieces are about to come free by turns. So the check of each is
// too old by the time of the other.
fn with_checks_kept_apart(scene: fn()) {
  pieces: List<Text> = ["dac", "adc"]
  settings =
    pieces.flat_map(piece => [entry(piece, lifetime: "1m"), entry("on_{piece}", on: [piece])])
  with_checked_lab(settings + [entry("q0", pieces)], () => {
    move_clock(10s)
    _ = start_command("run lab")
    _ = queue("on_dac", "", 3s)
    _ = queue("on_adc", "", 6s)
    scene()
  })
}

fn queue_on_both_pieces(count: Int) {
  for _ in 0..count {
    for part in ["on_dac", "on_adc"] { _ = queue(part, "", 6s) }
  }
}

test "an experiment isn't dropped while earlier ones keep its early checks waiting" {
  with_checks_kept_apart(() => {
    queue_on_both_pieces(4)
    expect queue("q0", "--for 58s").wait_for_exit(1m) == 0
  })
}

test "later experiments can't make one hold its equipment back for ever, by keeping its checks apart" {
  with_checks_kept_apart(() => {
    trial = queue("q0", "--for 58s")
    queue_on_both_pieces(8)
    expect trial.wait_for_exit(40s) == 75
  })
}

test "an experiment still gives up on checks that are too slow for it, while others start on them" {
  with_gap("1h", () => {
    others = List.filled_by(8, _ => queue("q1", "--for 6s", 5s))
    hopeless = queue("q1", "--for 9999ms")
    expect hopeless.wait_for_exit(2m) == 75 and hopeless.stderr().contains("checks take too long")
    for other in others { expect other.wait_for_exit(1m) == 0 }
  })
}

test "fillers on both sides of a gate don't keep it waiting past the end that was first stated" {
  with_chip("10m", () => {
    _ = queue("q0", "--for 6s", 2s)
    _ = start_waiter(each(Waiter.all))
    ends = Clock.now() + 6s
    wait(500ms)
    keep_busy([700ms, 1100ms], 8s, "--for 1500ms")
    gate = Logbook.runs.first_where(run => run.label == "cz") else panic("the gate has to run")
    expect gate.began < ends + 500ms and labels()[1] == "q1"
  })
}

// Experiments on q0 and q1 come one after another, and each needs early checks on these pieces.
fn with_endless_early_checks(pieces: [Text], scene: fn()) {
  var entries: List<Text> = [entry("wide", on: ["dac", "adc"], lifetime: "10m")]
  for n in 0..2 {
    entries.extend(pieces.map(piece => entry("{piece}{n}", on: [piece], lifetime: "1m")))
    entries.push(entry("q{n}", pieces.map(piece => "{piece}{n}")))
  }

  with_checked_lab(entries, () => {
    _ = start_command("run lab")
    keep_busy([400ms, 400ms], 3s, "--for 59500ms")
    _ = tasks.all(() => keep_busy([400ms, 400ms], 15s, "--for 59500ms"), () => scene())
  })
}

test "later experiments' early checks can't keep an experiment from its equipment" {
  with_endless_early_checks(["dac"], () => {
    wait(3s)
    expect start("wide", "-p wide --wait 5s", 1s).wait_for_exit(7s) == 0
  })
}

test "an early check doesn't take what a due job needs, while that waits for the keeper's other jobs" {
  settings = [
    entry("a", lifetime: "1m"),
    entry("b", lifetime: "1m"),
    entry("wide", on: ["a", "b"], lifetime: "30s"),
    entry("uses_a", ["a"]),
    entry("uses_b", ["b"]),
  ]

  with_checked_lab(settings, () => {
    move_clock(10s)
    _ = start_command("run lab")
    wait(500ms)
    _ = start("first", "-p uses_a --for 55s", 1s)
    wait(400ms)
    move_clock(20s)
    expect start("second", "-p uses_b --for 55s", 1s).wait_for_exit(6s) == 0
    expect labels().filter(label => label is "a" | "b" | "wide").first_items(2) == ["a", "wide"]
  })
}

test "an early check does use equipment that's held back for work which has to wait anyway" {
  with_aging_bias(() => {
    _ = queue("q1", each("", "--for 10m"), 20s)
    _ = queue("monitor -p q1")
    expect queue("q0", "--for 50s").wait_for_exit(4s) == 0 and labels() == ["q1", "bias", "q0"]
  })
}

// The checks of the gates on either side of q1 are nearly always due.
fn with_two_short_lived_gates(scene: fn()) {
  qubits = [0, 1, 2].map(n => entry("q{n}", on: ["d{n}"]))
  with_checked_lab(qubits + [0, 1].map(n => entry("g{n}", [], ["d{n}", "d{n + 1}"], "3s")), () => {
    _ = queue("q0", "--for 20s", 10s)
    _ = queue("q2", "", 15s)
    _ = start_command("run lab")
    wait(4s)
    scene()
  })
}

test "later experiments can't keep one waiting by holding up the gates on either side of it in turn" {
  with_two_short_lived_gates(() => {
    middle = queue("q1")
    for _ in 0..4 {
      for part in ["q0", "q2"] { _ = queue(part, "", 12s) }
    }

    // It lets the checks go first that were due when it came, and not those that fall due again.
    expect middle.wait_for_exit(14s) == 0
    expect labels().filter(label => label is "g0" | "g1" | "q1") == ["g0", "g1", "q1"]
  })
}

test "an experiment doesn't pass a check that's held up only by a later one that filled its gap" {
  with_checked_lab(chip("1h") + [entry("wide", [], ["d0", "d1", "d2"], "10m")], () => {
    _ = queue("q0", "--for 1m", 5s)
    _ = start_waiter(:keeper)
    wait(1s)
    _ = queue("q2")
    _ = queue("q1", "--for 30s", 20s)
    wait(25s)
    expect labels() == ["q0", "q1", "wide", "q2"]
  })
}

// An experiment on the qubits whose bits are set. The times are in twentieths of a second.
data Arrival { qubits: Qubits, length: u8, patience: u8?, gap: u8 }

type Qubits = Int where 1 <= it <= 7

// An experiment or a check. It waited from `came` to `waited_until`, and then ran until `left`.
data Visit {
  qubits: Qubits,
  is_check: Bool,
  has_run: Bool,
  came: Moment,
  waited_until: Moment,
  left: Moment,
  stated: Duration? = none,
}

const short_lifetime = 8s

// Plays the arrivals, and returns what became of them and of the gate's checks. Those that have a
// margin state a length that's so much longer than they take.
fn visits_of(arrivals: [Arrival], margins: [u8?] = []) -> List<Visit> {
  var due = Clock.now() + short_lifetime, trials = List<(Moment, HostProcess)>()
  var stated = Map<Size, Duration>()
  for index, margin in margins {
    stated[index] = 50ms * (Int(arrivals[index].length) + 1 + Int(margin else continue))
  }

  for index, arrival in arrivals {
    parts = [0, 1, 2].filter(n => (arrival.qubits >> n) % 2 == 1).map(n => "-p q{n}").join(" ")
    limit = if arrival.patience is some(patience) { "--wait {50ms * patience}" } else { "" }
    length = if stated.get(index) is some(duration) { "--for {duration}" } else { "" }
    trials.push((Clock.now(), start("e{index}", "{parts} {limit} {length}", 50ms * arrival.length)))
    wait(100ms + 10ms * arrival.gap)
  }

  var visits = List<Visit>()
  for index, (came, trial) in trials {
    has_run = trial.wait_for_exit(5m) == 0
    (began, ended) = if Logbook.runs.first_where(run => run.label == "e{index}") is some(run) {
      (run.began, run.ended)
    } else {
      patience = arrivals[index].patience else panic("one with no limit has to run")
      (came + 50ms * patience, came + 50ms * patience)
    }

    expect has_run == Logbook.runs.any(run => run.label == "e{index}")
    qubits = arrivals[index].qubits
    visits.push(Visit {
      qubits,
      is_check: false,
      has_run,
      came,
      waited_until: began,
      left: ended,
      stated: stated.get(index),
    })
  }

  wait(1s)
  for Run { label, began, ended } in Logbook.runs {
    if label != "cz" { continue }
    visits.push(Visit {
      qubits: 3,
      is_check: true,
      has_run: true,
      came: due,
      waited_until: began,
      left: ended,
    })

    due = ended + short_lifetime
  }

  visits
}

test "work waits for the work that was there before it, and not for later experiments" (
  arrivals: [Arrival; 6],
  has_keeper: Bool,
) {
  set_time_limit(120s)
  with_chip("{short_lifetime}", () => {
    if has_keeper { _ = start_command("run lab") }
    visits = visits_of(arrivals)
    for visit in visits {
      rivals = visits.filter(other => other != visit and (other.qubits & visit.qubits) != 0)
      for other in rivals {
        // Two commands never share equipment.
        if visit.has_run and other.has_run {
          expect visit.left <= other.waited_until or other.left <= visit.waited_until
        }

        // No experiment passes work that came first. The keeper takes a moment to see what's due.
        notice = if other.is_check { 300ms } else { 0s }
        if visit.has_run and not visit.is_check and other.came + notice < visit.came {
          expect other.waited_until <= visit.waited_until
        }
      }

      // It waited only while its equipment was in use or held back, give or take a second.
      lately = visit.waited_until - 1.2s
      expect lately <= visit.came or rivals.any(other => {
        other.left >= lately and (other.is_check or other.came < visit.came + 300ms)
      })
    }
  })
}

test "an experiment passes waiting work only if it ends by a time that a running one has stated" (
  arrivals: [Arrival; 6],
  margins: [u8?; 6],
  has_keeper: Bool,
) {
  set_time_limit(120s)
  with_chip("{short_lifetime}", () => {
    if has_keeper { _ = start_command("run lab") }
    visits = visits_of(arrivals, margins)
    for visit in visits.filter(visit => visit.has_run and not visit.is_check) {
      for other in visits {
        if other == visit or (other.qubits & visit.qubits) == 0 { continue }
        if other.has_run {
          expect visit.left <= other.waited_until or other.left <= visit.waited_until
        }

        notice = if other.is_check { 300ms } else { 0s }
        if other.came + notice >= visit.came or other.waited_until <= visit.waited_until {
          continue
        }

        length = visit.stated else panic("an experiment with no length fills no gap")

        // Each takes a few milliseconds to start.
        expect visits.any(running => {
          running != visit
            and running.stated is some(stated)
            and running.waited_until <= visit.waited_until <= running.left + 20ms
            and visit.waited_until + length <= running.waited_until + stated + 20ms
        })
      }
    }
  })
}
