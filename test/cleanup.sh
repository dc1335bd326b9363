#!/bin/sh
# Stops experiments that are scripts within scripts, and looks at whose cleanup runs.
set -u
. "$(dirname "$0")/scenes.sh"

checked_lab() { describe lab "$(setting q0 d0 1h)"; "$PROGRAM" run lab --once; }

night_scripts() {
  echo 'trap "echo measure stopped; exit 1" TERM; touch began; for n in $(seq 80); do sleep 0.1; done' > measure.sh
  echo 'trap "sleep 0.5 && echo RF off; exit 1" TERM; sh measure.sh' > run.sh
  echo 'trap "echo data saved; exit 1" TERM; sh run.sh' > night.sh
}

all_three_traps_run() {
  checked_lab; night_scripts
  "$PROGRAM" experiment lab --part q0 --for 1s -- sh night.sh; echo "over $?"
  rm began
  "$PROGRAM" experiment lab --part q0 -- sh -c 'sh night.sh & until [ -e began ]; do sleep 0.05; done; exit 7'
  echo "ended $?"
}
scene all_three_traps_run 'measure stopped' 'RF off' 'data saved' 'over 124' \
  'measure stopped' 'RF off' 'data saved' 'ended 7'

cleanups_outlast_the_outermost_script() {
  checked_lab; night_scripts
  for signal in TERM KILL; do
    rm -f began
    "$PROGRAM" experiment lab --part q0 -- sh -c 'sh run.sh; echo never' & first=$!
    await test -e began
    kill -$signal $first
    "$PROGRAM" experiment lab --part q0 --wait 5s -- echo next
    wait
  done
}
scene cleanups_outlast_the_outermost_script 'measure stopped' 'RF off' next 'measure stopped' 'RF off' next
