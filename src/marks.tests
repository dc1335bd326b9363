// Another build of calkeeper has to find each mark where this one puts it.

test "the line and the notices are where they've always been" {
  expect front(:holding_back, 0) == 1 << 40 and front(:holding_back, 5) == 6 << 40
  expect front(:standing_by, 5) == (1 << 60) + (6 << 40)
  expect front(:holding_back, (1 << 20) + 5) == 6 << 40
  expect notice(:keeper_runs, 5) == 6 << 40 and notice(:checks_wanted, 5) == (1 << 60) + (6 << 40)
}

test "so are the tickets and the other marks" {
  expect shared_ticket == 0 and job_ticket(7) == 8 and experiment_ticket(7) == (1 << 32) + 7
  expect signature == 0 and early_check(7) == 8
  expect taken_tickets == 0x3000_0000_0000_0000 and stated_ends == 0x3000_0100_0000_0000
  expect passed_line == 0x3008_0100_0000_0000
}
