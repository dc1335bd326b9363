#!/bin/sh
# Tests what a keeper does with the answers of real checks and tunings, and what it says.
set -u
. "$(dirname "$0")/scenes.sh"

nonsense_is_traced_only_as_far_as_the_drift() {
  echo 1 > truth
  measured='[ $CAL_freq = $(cat ../truth) ] && echo pass || echo nonsense'
  checked_lab "$(setting amp)" \
    "$(setting freq equipment=d0 needs=amp tune='cat ../truth' \
      check='[ $CAL_VALUE = $(cat ../truth) ] && echo pass || echo off')" \
    "$(setting pulse equipment=d0 needs=freq check="$measured")" \
    "$(setting gate equipment=d0 needs=pulse lifetime=2s check="$measured")"
  echo 5013 > truth; sleep 2.2
  "$PROGRAM" run lab --once 2>&1; echo "run $?"
}
scene nonsense_is_traced_only_as_far_as_the_drift 'gate: nonsense, so investigating pulse' \
  'pulse: nonsense, so investigating freq (traced from gate)' 'freq: off (traced from gate)' \
  'freq: tuning' 'freq: tuned to 5013, version 1 (traced from gate)' 'pulse: pass (traced from gate)' \
  'gate: pass' 'run 0'

a_tuned_value_that_fails_its_check_is_not_adopted() {
  describe lab "$(setting freq part=q0 equipment=d0 check='echo off')" \
    "$(setting pulse part=q0 equipment=d0 needs=freq)" "$(setting q1 equipment=d1)"
  "$PROGRAM" run lab --once 2> said; echo "run $?"; grep -o failed said
  "$PROGRAM" status lab q0; echo "status $?"
}
why='no: freq failed: tuning gave 9, but the check on that said off'
scene a_tuned_value_that_fails_its_check_is_not_adopted 'run 1' failed 'PART  READY' "q0    $why" '' \
  'SETTING  VERSION  VALUE  READY' "freq     0        1      $why" "pulse    0        1      $why" 'status 1'

# This tuning prints a value at once, and even exits with 0 when it's told to stop.
an_interrupted_tuning_begins_again_with_the_check() {
  describe lab "$(setting gain check='echo check $CAL_VALUE >> ../ran; [ -e ../mended ] && echo pass || echo off' \
    tune="trap 'echo parked >> ../ran; exit 0' TERM; echo 9; touch ../tuning; for n in \$(seq 80); do sleep 0.1; done")"
  "$PROGRAM" run lab & keeper=$!
  await test -e tuning
  kill $keeper; wait $keeper; echo "keeper $?"
  touch mended
  "$PROGRAM" run lab --once 2>&1
  row gain
  cat ran
}
scene an_interrupted_tuning_begins_again_with_the_check 'keeper 143' 'gain: pass' 'gain 0 1 yes' \
  'check 1' parked 'check 1'
