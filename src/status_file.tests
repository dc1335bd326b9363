// Compares status.json with records.json at every moment of a keeper's work, since it could be
// killed or held up at any of them.
import json
import server/scenarios { move_clock, read_file, start_command, wait, write_file }
import ./lab
import ./ledger { Ledger, Saved }
import ./machine { run_once, says, with_new_lab }
import ./samples { entry, lab_file }
import ./status { Status }

with scenarios

fn settings() -> List<Text> {
  in_qubit = `, "part": "qubit"`
  [
    entry("bias", lifetime: "9h"),
    entry("freq", ["bias"], lifetime: "2h", more: in_qubit),
    entry("pulse", ["freq"], lifetime: "9h", more: in_qubit),
    entry("gate", ["pulse"], lifetime: "9h"),
  ]
}

// The scene begins half an hour after the lab was checked.
fn with_aging_lab(scene: fn()) {
  with_new_lab(settings(), () => {
    expect run_once().exit_code == 0
    move_clock(30m)
    scene()
  })
}

fn file(name: Str) -> Text { read_file("lab/{name}") else panic("{name} is missing") }

// Going by ready_until, the file calls nothing ready for longer than `calkeeper status` would, or
// with another value.
fn is_backed(records: Str, status_file: Str) -> Bool {
  described = lab.parse(file("lab.json")) catch e { panic("{e.reason}") }
  saved = json.decode<Saved>(records) catch e { panic("{e}") }
  shown = json.decode<Status>(status_file) catch e { panic("{e}") }
  now = Clock.now()
  truth = Status.new(described, Ledger.open(described, saved), now)
  shown.parts.all((name, part) => {
    (part.ready_until else now) <= (truth.parts[name].ready_until else now)
  })
    and shown.settings.all((name, own) => {
      actual = truth.settings[name]
      (own.ready_until else now) <= (actual.ready_until else now)
        and (not own.ready or (own.value, own.version) == (actual.value, actual.version))
    })
}

// Looks more often than the simulated disk can replace a file, from when the records first change.
fn watch(period: Duration) {
  var seen = (file("records.json"), file("status.json")), has_changed = false
  ends = Clock.monotonic() + period
  while Clock.monotonic() < ends {
    wait(1ms)
    found = (file("records.json"), file("status.json"))
    if found.0 != seen.0 { has_changed = true }
    if has_changed and found != seen { expect is_backed(found.0, found.1) }
    seen = found
  }

  expect has_changed
}

test "whatever an early check finds, status.json never calls ready what that rules out" {
  with_aging_lab(() => {
    Exec.register_once("sh", says(each("pass", "off", "nonsense", "garbage")), ["check freq"])
    Exec.register("sh", says("7"), ["tune freq"])
    _ = start_command("run lab")
    _ = start_command("experiment lab -p qubit --for 100m -- measure")
    wait(800ms)

    // If the clock is set back, even a pass ends the setting's readiness sooner.
    move_clock(each(0s, -30m - 2500ms))
    watch(3s)
  })
}

test "however lab.json was edited, status.json never calls ready what the saved change rules out" {
  with_aging_lab(() => {
    var edited = settings()
    id = each(0..4)
    (before, after) =
      each((`"check `, `"test `), (`"0"`, `"3"`), (`"equipment": [`, `"equipment": ["awg", `))
    edited[id] = edited[id].replace(before, after)
    write_file("lab/lab.json", lab_file(edited))
    _ = start_command(each("run lab", "set lab freq 7"))
    watch(300ms)
  })
}
