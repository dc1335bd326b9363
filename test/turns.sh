#!/bin/sh
# Tests who gets the equipment when, with the built program, $PROGRAM, and real locks.
set -u

setting() {
  printf '{"name": "%s", "equipment": [%s], "needs": [%s], "lifetime": "1h", "initial": "1",' "$1" "$2" "$3"
  printf ' "check": "%s echo pass", "tune": "echo 9"}' "$4"
}
qubits="$(setting q0 '"d0"' '' ''), $(setting q1 '"d1"' '' ''), $(setting q2 '"d2"' '' '')"
gate=$(setting cz '"d0", "d1"' '"q0", "q1"' 'echo cz checked >> ../order;')

add_gate() { echo "{\"settings\": [$qubits, $gate]}" > lab/lab.json; }

await() { for _ in $(seq 600); do [ -e "$1" ] && break || sleep 0.05; done; }

# until_file NAME is a command that says it has begun, and runs until there's a file named end_NAME.
until_file() { echo "touch began_$1; for _ in \$(seq 1200); do [ -e end_$1 ] && break || sleep 0.05; done"; }

occupy() { "$PROGRAM" experiment lab --part "$1" -- sh -c "$(until_file "$1")" & await "began_$1"; }

# try PART WAIT prints the exit code of an empty experiment.
try() { "$PROGRAM" experiment lab --part "$1" --wait "$2" -- true; echo "$1 $?"; }

# scene NAME LINE...: in a new lab of three checked qubits, the function NAME prints those lines.
scene() {
  name=$1
  shift
  mkdir -p "$name/lab"
  echo "{\"settings\": [$qubits]}" > "$name/lab/lab.json"
  printed=$(cd "$name" && exec 2> log && "$PROGRAM" run lab --once && $name)
  [ "$printed" = "$(printf '%s\n' "$@")" ] || { echo "$name printed: $printed"; cat "$name/log"; exit 1; }
}

a_due_check_goes_first() {
  occupy q0
  add_gate
  "$PROGRAM" run lab & keeper=$!
  sleep 2
  try q1 1s
  try q2 1s
  "$PROGRAM" experiment lab --part q1 --wait 30s -- sh -c 'echo q1 used >> order' & next=$!
  sleep 2.5
  touch end_q0
  wait $next
  kill $keeper; wait
  cat order
}
scene a_due_check_goes_first 'q1 75' 'q2 0' 'cz checked' 'q1 used'

a_ready_experiment_goes_first() {
  add_gate
  "$PROGRAM" run lab --once
  rm order
  occupy q0
  "$PROGRAM" experiment lab --part cz --wait 30s -- sh -c 'echo cz used >> order' &
  sleep 2
  try q1 1s
  try q2 1s
  "$PROGRAM" experiment lab --part q1 --wait 30s -- sh -c 'echo q1 used >> order' &
  sleep 1
  touch end_q0
  wait
  cat order
}
scene a_ready_experiment_goes_first 'q1 75' 'q2 0' 'cz used' 'q1 used'

a_repair_idles_nothing_else() {
  flock lab/locks/equipment/d0 sh -c "$(until_file repair)" &
  await began_repair
  add_gate
  "$PROGRAM" run lab & keeper=$!
  "$PROGRAM" experiment lab --part q0 --part q1 --wait 30s -- true & both=$!
  sleep 1
  try q1 4s
  touch end_repair
  wait $both; echo "both $?"
  try cz 30s
  kill $keeper; wait
}
scene a_repair_idles_nothing_else 'q1 0' 'both 0' 'cz 0'

work_that_is_gone_or_unready_holds_nothing() {
  occupy q0
  "$PROGRAM" experiment lab --part q0 --part q1 --wait 1s -- true; echo "both $?"
  try q1 0s
  add_gate
  "$PROGRAM" run lab & keeper=$!
  sleep 1
  kill -KILL $keeper; wait $keeper
  "$PROGRAM" experiment lab --part cz --wait 30s -- true & gate_trial=$!
  sleep 1
  try q1 3s
  kill $gate_trial; touch end_q0; wait
}
scene work_that_is_gone_or_unready_holds_nothing 'both 75' 'q1 0' 'q1 0'

# with_bias BIAS Q1 gives those two settings these initial values. q0 needs bias.
with_bias() {
  bias=$(setting bias '"dac"' '' 'echo $CAL_VALUE >> ../applied;' | sed "s/\"1\"/\"$1\"/")
  q1=$(setting q1 '"d1"' '' '' | sed "s/\"1\"/\"$2\"/")
  echo "{\"settings\": [$bias, $(setting q0 '"d0"' '"bias"' ''), $q1]}" > lab/lab.json
}

a_new_initial_value_waits_for_the_experiment() {
  with_bias 1 1
  "$PROGRAM" run lab --once
  occupy q0
  with_bias 1 2
  "$PROGRAM" run lab --once; echo "keeper $?"
  "$PROGRAM" experiment lab --part q1 --wait 1s -- printenv CAL_q1
  cat lab/records.json lab/status.json > before
  with_bias 2 2
  timeout 30 "$PROGRAM" run lab --once 2> said; echo "keeper $?"
  grep -q bias said && echo "names bias"
  cat lab/records.json lab/status.json | cmp -s - before && echo unchanged
  cat applied
  touch end_q0; wait
  "$PROGRAM" run lab --once; echo "keeper $?"
  "$PROGRAM" experiment lab --part q0 --wait 1s -- printenv CAL_bias
}
scene a_new_initial_value_waits_for_the_experiment \
  'keeper 0' 2 'keeper 2' 'names bias' unchanged 1 'keeper 0' 2
