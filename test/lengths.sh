#!/bin/sh
# Tests experiments with a length, with the built program, $PROGRAM, and real locks and signals.
set -u
. "$(dirname "$0")/scenes.sh"

# noted NAME [FIELD=VALUE...] prints a setting whose commands are noted in `order`.
noted() {
  setting "$@" | sed -e "s|\"check\": \"|&echo $1 checked >> ../order; |" \
    -e "s|\"tune\": \"|&echo $1 tuned >> ../order; |"
}
qubit() { noted "q$1" equipment="d$1"; }
gate() { noted "g$1" equipment="d$1 d$(($1 + 1))" needs="q$1 q$(($1 + 1))"; }

# queue LABEL PART [OPTION...] starts an experiment that notes its label, and has to wait for that.
queue() {
  label=$1
  shift
  "$PROGRAM" experiment lab --wait 30s --part "$@" -- sh -c "echo $label ran >> order" 2> "said_$label" &
  await test -s "said_$label"
}

it_starts_only_if_everything_will_last() {
  checked_lab "$(noted bias equipment=dac lifetime=60s)" "$(noted freq equipment=d0 needs=bias)" \
    "$(noted q0 equipment=d0 needs=freq)"
  try q0 0s --for 40s
  try q0 5s --for 60s; grep -o bias said
  try q0 5s --for 0s
  sleep 1
  try q0 0s --for 59s; grep -o bias said
  queue long q0 --for 59s
  try q0 0s
  kill $!; wait
}
scene it_starts_only_if_everything_will_last 'q0 0' 'q0 2' bias 'q0 2' 'q0 75' bias 'q0 0'

only_what_is_needed_is_checked_early() {
  checked_lab "$(noted amp equipment=amp)" "$(noted bias equipment=dac lifetime=60s needs=amp)" \
    "$(noted q0 equipment=d0 needs=bias)" "$(noted q1 equipment=d1 lifetime=60s)"
  "$PROGRAM" run lab & keeper=$!
  occupy q0
  queue short q0 --for 30s; short=$!
  sleep 2.5
  queue long q0 --for 57500ms; long=$!
  sleep 1
  echo freed >> order; touch end_q0
  wait $short $long
  kill $keeper; wait
  cat order
}
scene only_what_is_needed_is_checked_early freed 'short ran' 'bias checked' 'long ran'

an_early_check_finds_drift() {
  echo 1 > truth
  checked_lab "$(noted bias equipment=dac lifetime=60s check='[ $CAL_VALUE = $(cat ../truth) ] && echo pass || echo off')" \
    "$(noted q0 equipment=d0 needs=bias)"
  echo 9 > truth
  "$PROGRAM" run lab & keeper=$!
  sleep 3
  "$PROGRAM" experiment lab --part q0 --for 57s --wait 30s -- sh -c 'echo ran with $CAL_bias >> order'
  kill $keeper; wait
  cat order
}
scene an_early_check_finds_drift 'bias checked' 'bias tuned' 'bias checked' 'q0 checked' 'ran with 9'

it_gives_up_on_slow_checks() {
  slow='sleep 0.2; echo pass'
  checked_lab "$(noted freq equipment=d0 lifetime=60s check="$slow")" \
    "$(noted q0 equipment=d0 lifetime=60s needs=freq check="$slow")"
  "$PROGRAM" run lab & keeper=$!
  try q0 30s --for 59950ms; grep -o 'the checks take too long' said
  sleep 1
  kill $keeper; wait
  grep -c freq order
}
scene it_gives_up_on_slow_checks 'q0 75' 'the checks take too long' 3

the_length_is_a_limit() {
  checked_lab "$(qubit 0)"
  "$PROGRAM" experiment lab --part q0 --for 1s -- sh -c 'trap "echo stopped; exit 0" TERM; sleep 30 & wait' 2> said
  echo "over $?"; grep -o 'time was up' said
  "$PROGRAM" experiment lab --part q0 --for 30m --wait 0s -- sh -c 'exit 7'; echo "under $?"
  try q0 0s
  occupy q0
  queue next q0 --for 2s
  sleep 2.5
  touch end_q0
  wait $!; echo "after waiting $?"
  wait
}
scene the_length_is_a_limit stopped 'over 124' 'time was up' 'under 7' 'q0 0' 'after waiting 0'

a_chain_of_experiments_leaves_gaps() {
  checked_lab "$(qubit 0)" "$(qubit 1)" "$(qubit 2)" "$(gate 0)" "$(gate 1)"
  occupy q0 --for 10m
  queue g0 g0
  queue g1 g1
  try q1 0s --for 11m
  try q2 0s --for 11m
  try q1 0s
  try q1 2s --for 9m
  try q2 2s --for 9m
  touch end_q0
  wait
  cat order
}
scene a_chain_of_experiments_leaves_gaps 'q1 75' 'q2 75' 'q1 75' 'q1 0' 'q2 0' 'g0 ran' 'g1 ran'

a_due_check_leaves_a_gap() {
  set -- "$(qubit 0)" "$(qubit 1)" "$(qubit 2)" "$(qubit 3)"
  checked_lab "$@"
  occupy q0 --for 10m
  occupy q2
  describe lab "$@" "$(gate 0)" "$(gate 2)"
  "$PROGRAM" run lab & keeper=$!
  await grep g0 lab/status.json
  sleep 1
  try q1 0s --for 11m
  try q1 2s --for 9m
  try q3 1s --for 1s
  touch end_q0 end_q2
  try g0 30s
  kill $keeper; wait
}
scene a_due_check_leaves_a_gap 'q1 75' 'q1 0' 'q3 75' 'g0 0'

lacking_only_a_check_holds_equipment_back() {
  describe lab "$(noted q0 equipment=d0 lifetime=3s)" "$(qubit 1)" \
    "$(noted q2 equipment=d2 check='exit 1')" "$(qubit 3)" "$(gate 0)" "$(gate 2)"
  "$PROGRAM" run lab & keeper=$!
  await "$PROGRAM" status lab g0 q3
  occupy q0
  sleep 3.2
  queue good g0; good=$!
  queue bad g2; bad=$!
  try q1 0s
  try q3 2s
  touch end_q0
  wait $good; echo "g0 $?"
  kill $bad $keeper; wait
}
scene lacking_only_a_check_holds_equipment_back 'q1 75' 'q3 0' 'g0 0'

# Each runs for long enough that the next needs a new early check.
losing_a_gap_to_others_is_no_reason_to_give_up() {
  set -- "$(qubit 0)" "$(noted q1 equipment=d1 lifetime=60s)"
  checked_lab "$@"
  occupy q0 --for 10m
  describe lab "$@" "$(noted gate equipment='d0 d1')"
  "$PROGRAM" run lab & others=$!
  await grep gate lab/status.json
  sleep 0.5; touch ran said
  for _ in $(seq 16); do
    "$PROGRAM" experiment lab --part q1 --for 59300ms -- sh -c 'echo ran >> ran; sleep 0.6' 2>> said &
    others="$others $!"
  done
  await sh -c '[ $(wc -l < ran) -ge 6 ] || grep "didn.t start" said'
  echo "gave up: $(grep -c "didn't start" said)"
  [ "$(wc -l < ran)" -ge 6 ] && echo six ran
  kill $others; touch end_q0; wait
}
scene losing_a_gap_to_others_is_no_reason_to_give_up 'gave up: 0' 'six ran'
