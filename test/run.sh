#!/bin/sh
# Tests the built program, $PROGRAM, with real processes, locks and signals. It runs in an empty folder.
set -eu
. "$(dirname "$0")/scenes.sh"

expect_exit() {
  expected=$1
  shift
  code=0
  "$@" > out 2> err || code=$?
  [ "$code" = "$expected" ] || { echo "$*: expected exit code $expected, got $code: $(cat err)"; exit 1; }
}

# has_value LAB SETTING VERSION VALUE
has_value() { "$PROGRAM" status "$1" | grep -E "^$2 +$3 +$4 "; }

is_free() { flock -n "$1" true; }

keeper=
trap 'kill $keeper 2> /dev/null || true' EXIT

# The demo starts with one setting off.
mkdir lab
(cd "$(dirname "$0")/../demo" && cp -R lab.json instrument.sh truth "$OLDPWD/lab")
expect_exit 1 "$PROGRAM" status lab
expect_exit 0 "$PROGRAM" run lab --once
test "$(grep -c ': tuning' err)" = 1
has_value lab q1_frequency 1 5210
grep -q 'sweeping around 5200' lab/logs/q1_frequency.tune.log

# A drift is traced from the gate down to the frequency, and nothing else is tuned.
echo 5013 > lab/truth/q0_frequency
"$PROGRAM" run lab 2> log &
keeper=$!
await grep 'q0_frequency: tuned to 5013, version 1 (traced from cz_phase)' log
expect_exit 2 "$PROGRAM" run lab --once

# An experiment gets the values, its input and its arguments as they are, and has the equipment.
echo input | expect_exit 3 "$PROGRAM" experiment lab -p coupler --wait 30s -- sh -c '
  echo "$CAL_q0_frequency $(cat) $1"
  flock -n lab/locks/equipment/drive0 true || exit 3' sh 'a  $b'
test "$(cat out)" = '5013 input a  $b'
test "$(grep -c ': tuning' log)" = 1
expect_exit 127 "$PROGRAM" experiment lab -p q0 --wait 30s -- ./missing

# Experiments on the same equipment never overlap: mkdir would fail.
experiments=
for _ in 1 2 3 4; do
  "$PROGRAM" experiment lab -p q0 --wait 50s -- sh -c 'mkdir busy && sleep 0.2 && rmdir busy' 2> /dev/null &
  experiments="$experiments $!"
done
for experiment in $experiments; do wait "$experiment"; done
kill $keeper
expect_exit 143 wait $keeper

# Whether an experiment ends or is stopped, nothing that it started outlasts its locks.
for ending in 'exit 0' 'kill -TERM $PPID; wait'; do
  rm -f started
  "$PROGRAM" experiment lab -p q0 --wait 30s -- sh -c "
    flock running sh -c 'touch started; sleep 60' &
    until [ -e started ]; do sleep 0.1; done
    $ending" && code=0 || code=$?
  case $ending in exit*) test $code = 0 ;; *) test $code = 143 ;; esac
  is_free running
done

# What an experiment leaves running still has the equipment as it cleans up.
cat > leftover.sh <<'END'
trap 'sleep 0.3; flock -n lab/locks/equipment/drive0 true || touch kept; exit' TERM
touch started
for _ in $(seq 600); do sleep 0.1; done
END
rm started
expect_exit 0 "$PROGRAM" experiment lab -p q0 --wait 30s -- sh -c '
  sh leftover.sh &
  until [ -e started ]; do sleep 0.1; done'
test -e kept

# This tuning prints a value at once, and even exits with 0 when it's told to stop.
describe slow "$(setting gain initial=20 \
  check='if [ $CAL_VALUE = 21 ]; then echo pass; else echo off; fi' \
  tune="trap 'touch parked; exit 0' TERM; echo 21; flock running sh -c 'touch started; sleep 60' & wait")"
for signal in TERM KILL; do
  rm -f slow/started
  "$PROGRAM" run slow 2> log &
  keeper=$!
  await test -e slow/started
  kill -$signal $keeper
  wait $keeper || true
  await is_free slow/running
  has_value slow gain 0 20
done

# SIGTERM gave the tuning time to clean up.
test -e slow/parked
