import ./samples { entry, lab_of }

test "an experiment locks its own equipment, and every value that it relies on" {
  lab = lab_of([
    entry("amplifier"),
    entry("frequency", ["amplifier"], on: ["awg"]),
    entry("pulse", ["frequency"], on: ["awg", "adc"]),
    entry("other"),
  ])
  expect for_experiment(lab, [2]) == [
    :equipment("adc"),
    :equipment("awg"),
    :reading("amplifier"),
    :reading("frequency"),
    :reading("pulse"),
  ]
}

test "a tuning also locks its value" {
  lab = lab_of([entry("a", on: ["awg"])])
  expect for_job(lab, Job { id: 0, action: :check }) == [:equipment("awg")]
  expect for_job(lab, Job { id: 0, action: :tune }) == [:equipment("awg"), :tuning("a")]
}
