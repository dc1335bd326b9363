import ./samples { chain, entry, lab_file, lab_of }

fn refusal(source: Str) -> Text {
  _ = parse(source) catch e { return e.reason }
  "accepted"
}

test "settings are put after their prerequisites, in whatever order they're written" {
  lab = lab_of(chain().reversed())
  expect lab.settings.map(setting => setting.name) == ["readout", "pulse", "gate"]
  expect lab.settings[2].needs == [1]
}

test "what's left out has a default" {
  lab = lab_of([entry("a"), entry("b", more: `, "part": "q0", "tune_timeout": "1h30m"`)])
  expect lab.retry_after == 15m
  expect lab.settings[0].part == "a" and lab.settings[0].tune.timeout == forever
  expect lab.settings[1].part == "q0" and lab.settings[1].tune.timeout == 90m
}

test "a prerequisite or a piece of equipment that's listed twice counts once" {
  lab = lab_of([entry("a"), entry("b", ["a", "a"], on: ["awg", "awg"])])
  expect lab.settings[1].needs == [0] and lab.settings[1].equipment == ["awg"]
}

test "prerequisites are found through other settings" {
  lab = lab_of(chain() + [entry("other")])
  expect lab.with_prerequisites([2]) == [0, 1, 2]
  expect lab.with_prerequisites([3, 1]) == [0, 1, 3]
}

test "settings that don't fit together are refused" {
  expect refusal(lab_file([])) == "there are no settings"
  expect refusal(lab_file([entry("a"), entry("a")])) == "two settings are named a"
  expect refusal(lab_file([entry("a", ["b"])])) == "a needs b, which isn't a setting"
  expect refusal(lab_file([entry("a", ["a"])])) == "there's a cycle: a needs a"
  expect refusal(lab_file([entry("a", ["b"]), entry("b", ["a"])]))
    == "there's a cycle: a needs b needs a"
}

test "a bad field is refused, and named" {
  good = lab_file([entry("a")])
  expect refusal(lab_file([entry("../a")])).contains("settings[0].name")
  expect refusal(lab_file([entry("a", lifetime: each("0s", "-1h", "soon"))]))
    .contains("settings[0].lifetime")
  expect refusal(good.replace(`["a"]`, "[]")).contains("settings[0].equipment")
  expect refusal(good.replace(`"0"`, `"1\n2"`)).contains("settings[0].initial")
  expect refusal(good.replace("check a", " ")).contains("settings[0].check")
  expect refusal(good.replace("needs", "need")).contains("need")
}

test "a damaged file is read or refused, without a panic" (position: u16, new_byte: u8) {
  var source = lab_file(chain()).into_bytes()
  source[Int(position) % source.size] = new_byte
  _ = parse(source) catch _ { return }
}

test "every prerequisite and every piece of equipment is kept" {
  names: List<Text> = ["a", "b", "c", "d"]
  lab = lab_of([entry("top", names, on: names)] + names.map(name => entry(name)))
  top = lab.settings[4]
  expect top.needs.map(need => lab.settings[need].name) == names and top.equipment == names
}
