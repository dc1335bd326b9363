#!/bin/sh
# Tests `$PROGRAM set` with real arguments, locks and processes.
set -u
. "$(dirname "$0")/scenes.sh"

# knob NAME INITIAL prints a setting that passes at the value in `truth`, and notes its commands in `ran`.
knob() {
  setting "$1" initial="$2" tune='echo tune >> ../ran; echo 9' \
    check='echo check $CAL_VALUE >> ../ran; grep -qxF -- \"$CAL_VALUE\" ../truth && echo pass || echo off'
}

# q0 starts at its true value.
new_lab() { describe lab "$(knob q0 1)"; echo 1 > truth; }

run_once() { "$PROGRAM" run lab --once; echo "run $?"; }

# refused SETTING VALUE prints the exit code, and says so if no reason was given.
refused() { "$PROGRAM" set lab "$@" 2> said; echo "set $?"; [ -s said ] || echo silent; }

unchecked="no: q0 hasn't been checked"

in_a_new_lab() {
  new_lab
  "$PROGRAM" set lab q0 5013
  refused q9 7; grep -o q9 said
  row q0
}
scene in_a_new_lab 'q0: set to 5013, version 1' 'set 2' q9 "q0 1 5013 $unchecked"

after_a_jump_that_tuning_cannot_find() {
  new_lab
  echo 5400 > truth
  run_once
  "$PROGRAM" set lab q0 5400; echo "set $?"; row q0
  : > ran
  run_once; row q0; given q0 3s; cat ran
}
scene after_a_jump_that_tuning_cannot_find 'run 1' 'q0: set to 5400, version 1' 'set 0' \
  "q0 1 5400 $unchecked" 'run 0' 'q0 1 5400 yes' 5400 'check 5400'

versions_carry_on_through_sets_and_tunings() {
  describe lab "$(knob q0 1)" "$(knob q1 9)"
  echo 9 > truth
  run_once; row q0
  "$PROGRAM" set lab q0 9; row q0; row q1
  "$PROGRAM" set lab q0 8
  : > ran
  run_once; row q0; row q1; cat ran
}
scene versions_carry_on_through_sets_and_tunings 'run 0' 'q0 1 9 yes' 'q0: set to 9, version 2' \
  "q0 2 9 $unchecked" 'q1 0 9 yes' 'q0: set to 8, version 3' 'run 0' 'q0 4 9 yes' 'q1 0 9 yes' \
  'check 8' tune 'check 9'

odd='-0.25  $HOME "V"'
an_odd_value_outlasts_a_new_initial() {
  new_lab
  "$PROGRAM" set lab q0 -- "$odd"
  describe lab "$(knob q0 77)"
  echo "$odd" > truth
  run_once; given q0 3s
}
scene an_odd_value_outlasts_a_new_initial "q0: set to $odd, version 1" 'run 0' "$odd"

longest=$(printf '%4096s' '' | tr ' ' x)
bad_values_are_refused() {
  new_lab
  run_once
  for value in '' "$(printf '1\n2')" "x$longest" "$(printf '5\265s')"; do refused q0 "$value"; done
  row q0
  "$PROGRAM" set lab q0 "$longest"
}
scene bad_values_are_refused 'run 0' 'set 2' 'set 2' 'set 2' 'set 2' 'q0 0 1 yes' \
  "q0: set to $longest, version 1"

a_keeper_or_an_experiment_keeps_it_out() {
  new_lab
  timeout 60 "$PROGRAM" run lab & keeper=$!
  await "$PROGRAM" status lab
  refused q0 2; row q0
  kill $keeper; wait $keeper
  "$PROGRAM" experiment lab --part q0 -- "$PROGRAM" set lab q0 2; echo "set $?"; row q0
  "$PROGRAM" set lab q0 2
}
scene a_keeper_or_an_experiment_keeps_it_out 'set 2' 'q0 0 1 yes' 'set 2' 'q0 0 1 yes' \
  'q0: set to 2, version 1'

many_at_once_each_get_a_version() {
  new_lab
  for _ in $(seq 20); do "$PROGRAM" set lab q0 5 & done | sort -u | wc -l
  row q0
}
scene many_at_once_each_get_a_version 20 "q0 20 5 $unchecked"

lost_output_is_no_refusal() {
  new_lab
  "$PROGRAM" set lab q0 2 > /dev/full 2> said; echo "set $?"; grep -o 'q0 was set' said; row q0
}
scene lost_output_is_no_refusal 'set 0' 'q0 was set' "q0 1 2 $unchecked"
