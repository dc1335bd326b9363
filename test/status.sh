#!/bin/sh
# Interrupts a keeper just as it has a bad result, and reads status.json.
set -u
. "$(dirname "$0")/scenes.sh"

# Once there's a file named drift, the gate returns nonsense, and the qubit is slow to be cleared.
drifting_lab() {
  describe lab "$(setting q0 equipment=d0 check='[ -e ../drift ] && sleep 20; echo pass')" \
    "$(setting cz equipment=d0 needs=q0 lifetime=500ms check='[ -e ../drift ] && echo nonsense || echo pass')"
  mkfifo pipe; exec 3<> pipe
}

says() { if grep -q '"ready": true' lab/status.json; then echo something; else echo nothing; fi; }
is_in_doubt() { ! "$PROGRAM" status lab q0; }

it_is_stopped_as_it_logs_the_nonsense() {
  drifting_lab
  for signal in TERM INT KILL; do
    rm -f drift lab/records.json
    "$PROGRAM" run lab --once; says
    touch drift
    timeout --foreground 30 sh -c 'echo $$ > pid; exec "$PROGRAM" run lab' 2> pipe &
    await test -s pid; read -r keeper <pid; rm pid
    read -r first_line <&3; kill -$signal $keeper
    wait
    echo "$first_line"; is_in_doubt > /dev/null && says
    echo end >&3; while read -r line <&3 && [ "$line" != end ]; do :; done
  done
}
logged='cz: nonsense, so investigating q0'
scene it_is_stopped_as_it_logs_the_nonsense something "$logged" nothing something "$logged" nothing \
  something "$logged" nothing

its_log_is_a_full_pipe() {
  drifting_lab
  "$PROGRAM" run lab --once; says
  timeout 0.6 cat /dev/zero > pipe
  touch drift
  "$PROGRAM" run lab 2> pipe &
  await is_in_doubt
  says
  kill -KILL $!; wait
}
scene its_log_is_a_full_pipe something nothing
