#!/bin/sh
# Runs checks and tunings that leave a helper process behind.
set -u
. "$(dirname "$0")/scenes.sh"

try() { "$PROGRAM" experiment lab --part "$1" --wait 0s -- printenv "CAL_$1"; echo "$1 $?"; }

a_helper_has_two_seconds_to_end() {
  describe lab "$(setting a d0 1h '(sleep 0.5; echo helper >> ../order) & echo pass')" \
    "$(setting b d0 1h 'echo b >> ../order; echo pass' '' '"a"')" \
    "$(setting c d1 1h '[ $CAL_VALUE = 9 ] && echo pass || echo off' 'sleep 0.5 & echo 9')" \
    "$(setting d d2 1h '(sleep 4; echo late >> ../order) & echo pass')"
  "$PROGRAM" run lab --once 2> said; echo "keeper $?"
  grep 'left a process running' said
  try b; try c; try d
  sleep 2.5
  cat order
}
scene a_helper_has_two_seconds_to_end 'keeper 1' 'd: failed: the check left a process running' \
  1 'b 0' 9 'c 0' 'd 75' helper b
