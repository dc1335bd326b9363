#!/bin/sh
# Stops experiments that are scripts within scripts, and looks at whose cleanup runs.
set -u
. "$(dirname "$0")/scenes.sh"

q0=$(setting q0 equipment=d0)

night_scripts() {
  echo 'trap "echo measure stopped; exit 1" TERM; touch began; for n in $(seq 80); do sleep 0.1; done' > measure.sh
  echo 'trap "sleep 0.5 && echo RF off; exit 1" TERM; sh measure.sh' > run.sh
  echo 'trap "echo data saved; exit 1" TERM; sh run.sh' > night.sh
}

all_three_traps_run() {
  checked_lab "$q0"; night_scripts
  "$PROGRAM" experiment lab --part q0 --for 1s -- sh night.sh; echo "over $?"
  rm began
  "$PROGRAM" experiment lab --part q0 -- sh -c 'sh night.sh & until [ -e began ]; do sleep 0.05; done; exit 7'
  echo "ended $?"
}
scene all_three_traps_run 'measure stopped' 'RF off' 'data saved' 'over 124' \
  'measure stopped' 'RF off' 'data saved' 'ended 7'

cleanups_outlast_the_outermost_script() {
  checked_lab "$q0"; night_scripts
  for signal in TERM KILL; do
    rm -f began
    "$PROGRAM" experiment lab --part q0 -- sh -c 'sh run.sh; echo never' & first=$!
    await test -e began
    kill -$signal $first
    "$PROGRAM" experiment lab --part q0 --wait 5s -- echo next
    wait
  done
}
scene cleanups_outlast_the_outermost_script 'measure stopped' 'RF off' next 'measure stopped' 'RF off' next

# `kill %1` and timeout(1) signal the whole process group. Only the daemon has then been left out.
nobody_is_told_twice_when_the_whole_group_is() {
  checked_lab "$q0"
  echo 'trap "echo $1 told >> events; sleep 0.5 && echo $1 parked >> events; exit" TERM
    touch began_$1; for n in $(seq 80); do sleep 0.1; done' > park.sh
  setsid "$PROGRAM" experiment lab --part q0 -- sh -c 'setsid -f sh park.sh daemon; sh park.sh child; :' &
  await test -e began_daemon -a -e began_child
  kill -TERM -$!
  wait $!; echo "stopped $?"
  sort events
  try q0 0s
}
scene nobody_is_told_twice_when_the_whole_group_is 'stopped 143' 'child parked' 'child told' \
  'daemon parked' 'daemon told' 'q0 0'

# calkeeper's own idle process is the guardian's other child.
killing_the_witness_costs_nobody_their_signal() {
  checked_lab "$q0"; night_scripts
  stray='for pid in $(sed -n "s/ (cat) . $PPID .*//p" /proc/[0-9]*/stat); do kill $pid && echo killed; done'
  "$PROGRAM" experiment lab --part q0 -- sh -c "$stray; sleep 1; sh run.sh; :" &
  await test -e began
  kill $!; wait
  rm began
  "$PROGRAM" experiment lab --part q0 -- sh -c "sh run.sh & until [ -e began ]; do sleep 0.05; done; $stray"
}
scene killing_the_witness_costs_nobody_their_signal killed 'measure stopped' 'RF off' \
  killed 'measure stopped' 'RF off'
