#!/bin/sh
# Runs the built program, $PROGRAM, on a chip of 100 qubits, with 20 settings for each qubit and a
# gate for each pair of neighbors. One setting in each qubit has drifted.
set -eu
. "$(dirname "$0")/scenes.sh"

drifted='[ $CAL_VALUE = 1 ] && echo pass || echo off'
for q in $(seq 0 99); do
  below=
  for s in $(seq 0 19); do
    if [ $s = $((q % 20)) ]; then check=$drifted; else check='echo pass'; fi
    setting q${q}_$s part=q$q needs=$below equipment=drive$q initial=0 check="$check" tune='echo 1'
    below=q${q}_$s
  done
  [ $q = 0 ] || setting gate$q needs="q${q}_19 q$((q - 1))_19" equipment="drive$q drive$((q - 1))" \
    initial=0 tune='echo 1'
done > settings
describe lab "$(paste -sd , settings)"

"$PROGRAM" run lab --once 2> log || { tail log; exit 1; }
test "$(grep -c ': tuned to 1, version 1' log)" = 100
test "$(grep -c ': pass' log)" = 1999
"$PROGRAM" status lab > /dev/null

# One experiment uses the whole chip.
"$PROGRAM" experiment lab $(seq -f '--part q%g' 0 99) --wait 0s -- env > variables
test "$(grep -c '^CAL_' variables)" = 2000

# So does one that's long enough to need an early check of every setting, once they're a minute old.
sed -i "s/\"at\": \"[^\"]*\"/\"at\": \"$(date -u -d '-1 minute' +%FT%TZ)\"/" lab/records.json
timeout 120 "$PROGRAM" run lab 2> log & keeper=$!
"$PROGRAM" experiment lab $(seq -f '--part q%g' 0 99) --for 59m --wait 1m -- true || { kill $keeper; exit 1; }
kill $keeper; wait
test "$(grep -c '^q.*: pass' log)" = 2000
test "$(wc -l < log)" = 2000

# The longest value is set by hand at the bottom of a qubit, which withdraws it and its two gates.
longest=$(printf '%4096s' '' | tr ' ' x)
test "$("$PROGRAM" set lab q50_0 "$longest")" = "q50_0: set to $longest, version 1"
test "$(grep -c '"reason": "q50_0 hasn.t been checked"' lab/status.json)" = 25
