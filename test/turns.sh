#!/bin/sh
# Tests who gets the equipment when, with the built program, $PROGRAM, and real locks.
set -u
. "$(dirname "$0")/scenes.sh"

qubits=$(for n in 0 1 2; do setting q$n equipment=d$n; done | paste -sd ,)
gate=$(setting cz equipment='d0 d1' needs='q0 q1' check='echo cz checked >> ../order; echo pass')

add_gate() { describe lab "$qubits" "$gate"; }

a_due_check_goes_first() {
  checked_lab "$qubits"
  occupy q0
  add_gate
  "$PROGRAM" run lab & keeper=$!
  sleep 2
  try q1 1s
  try q2 1s
  "$PROGRAM" experiment lab --part q1 --wait 30s -- sh -c 'echo q1 used >> order' & next=$!
  sleep 2.5
  touch end_q0
  wait $next
  kill $keeper; wait
  cat order
}
scene a_due_check_goes_first 'q1 75' 'q2 0' 'cz checked' 'q1 used'

a_ready_experiment_goes_first() {
  checked_lab "$qubits"
  add_gate
  "$PROGRAM" run lab --once
  rm order
  occupy q0
  "$PROGRAM" experiment lab --part cz --wait 30s -- sh -c 'echo cz used >> order' &
  sleep 2
  try q1 1s
  try q2 1s
  "$PROGRAM" experiment lab --part q1 --wait 30s -- sh -c 'echo q1 used >> order' &
  sleep 1
  touch end_q0
  wait
  cat order
}
scene a_ready_experiment_goes_first 'q1 75' 'q2 0' 'cz used' 'q1 used'

a_repair_idles_nothing_else() {
  checked_lab "$qubits"
  flock lab/locks/equipment/d0 sh -c "$(until_file repair)" &
  await test -e began_repair
  add_gate
  "$PROGRAM" run lab & keeper=$!
  "$PROGRAM" experiment lab --part q0 --part q1 --wait 30s -- true & both=$!
  sleep 1
  try q1 4s
  touch end_repair
  wait $both; echo "both $?"
  try cz 30s
  kill $keeper; wait
}
scene a_repair_idles_nothing_else 'q1 0' 'both 0' 'cz 0'

work_that_is_gone_or_unready_holds_nothing() {
  checked_lab "$qubits"
  occupy q0
  "$PROGRAM" experiment lab --part q0 --part q1 --wait 1s -- true; echo "both $?"
  try q1 0s
  add_gate
  "$PROGRAM" run lab & keeper=$!
  sleep 1
  kill -KILL $keeper; wait $keeper
  "$PROGRAM" experiment lab --part cz --wait 30s -- true & gate_trial=$!
  sleep 1
  try q1 3s
  kill $gate_trial; touch end_q0; wait
}
scene work_that_is_gone_or_unready_holds_nothing 'both 75' 'q1 0' 'q1 0'

# with_bias BIAS Q1 gives those two settings these initial values. q0 needs bias.
with_bias() {
  describe lab "$(setting bias equipment=dac initial=$1 check='echo $CAL_VALUE >> ../applied; echo pass')" \
    "$(setting q0 equipment=d0 needs=bias)" "$(setting q1 equipment=d1 initial=$2)"
}

a_new_initial_value_waits_for_the_experiment() {
  checked_lab "$qubits"
  with_bias 1 1
  "$PROGRAM" run lab --once
  occupy q0
  with_bias 1 2
  "$PROGRAM" run lab --once; echo "keeper $?"
  given q1 1s
  cat lab/records.json lab/status.json > before
  with_bias 2 2
  timeout 30 "$PROGRAM" run lab --once 2> said; echo "keeper $?"
  grep -q bias said && echo "names bias"
  cat lab/records.json lab/status.json | cmp -s - before && echo unchanged
  cat applied
  touch end_q0; wait
  "$PROGRAM" run lab --once; echo "keeper $?"
  "$PROGRAM" experiment lab --part q0 --wait 1s -- printenv CAL_bias
}
scene a_new_initial_value_waits_for_the_experiment \
  'keeper 0' 2 'keeper 2' 'names bias' unchanged 1 'keeper 0' 2
