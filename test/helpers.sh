#!/bin/sh
# Runs checks and tunings that leave a helper process behind.
#
# This needs `stet test --thorough --scripts`. A development build logs a line of the runtime's own
# when it kills a helper, which the second scene doesn't expect.
set -u
. "$(dirname "$0")/scenes.sh"

a_helper_has_two_seconds_to_end() {
  describe lab "$(setting a equipment=d0 check='(sleep 0.5; echo helper >> ../order) & echo pass')" \
    "$(setting b equipment=d0 needs=a check='echo b >> ../order; echo pass')" \
    "$(setting c check='[ $CAL_VALUE = 9 ] && echo pass || echo off' tune='sleep 0.5 & echo 9')" \
    "$(setting d check='(sleep 4; echo late >> ../order) & echo pass')"
  "$PROGRAM" run lab --once 2> said; echo "keeper $?"
  grep 'left a process running' said
  for part in b c d; do given $part 0s; echo "$part $?"; done
  sleep 2.5
  cat order
}
scene a_helper_has_two_seconds_to_end 'keeper 1' 'd: failed: the check left a process running' \
  1 'b 0' 9 'c 0' 'd 75' helper b

# However a helper is detached, the answer stands just if it ends in time, and the equipment is
# reserved until then. The check's own time limit is for the check.
every_kind_of_helper_is_treated_alike() {
  echo 'sleep ${CAL_SETTING##*_}; flock -n locks/equipment/$CAL_SETTING true || echo $CAL_SETTING >> ../kept' > helper.sh
  set --
  for seconds in 1 5; do
    for kind in 'job sh ../helper.sh &' 'quiet sh ../helper.sh > /dev/null &' \
        'daemon setsid -f sh ../helper.sh;' 'nested (sh ../helper.sh & wait) &'; do
      name=${kind%% *}_$seconds
      set -- "$@" "$(setting $name check="${kind#* } echo pass" check_timeout=900ms)"
    done
  done
  describe lab "$@" "$(setting slow check='sleep 1.5; echo pass' check_timeout=900ms)"
  "$PROGRAM" run lab --once 2>&1 | sed 's/failed: the check //' | sort
  sort kept
}
left='left a process running'
scene every_kind_of_helper_is_treated_alike 'daemon_1: pass' "daemon_5: $left" 'job_1: pass' "job_5: $left" \
  'nested_1: pass' "nested_5: $left" 'quiet_1: pass' "quiet_5: $left" 'slow: took too long' \
  daemon_1 job_1 nested_1 quiet_1

a_helper_adds_to_the_answer_but_not_to_the_time() {
  describe lab "$(setting helped check='sleep 1.4 & echo pass' check_timeout=800ms)" \
    "$(setting slow check='sleep 5; echo pass' check_timeout=800ms)" \
    "$(setting chatty check='(sleep 0.3; echo more) & echo pass')"
  "$PROGRAM" run lab --once 2> said; echo "run $?"
  sort said
}
scene a_helper_adds_to_the_answer_but_not_to_the_time 'run 1' \
  "chatty: failed: the check didn't print just one line of 1 to 4096 bytes" 'helped: pass' \
  'slow: failed: the check took too long'

# Rule 1: waiting for a helper doesn't make a check last longer.
a_check_is_dated_no_later_than_its_own_end() {
  describe lab "$(setting a check='sleep 1.5 & echo pass; sleep 0.3; date +%s%3N > ../ended')"
  "$PROGRAM" run lab --once 2>&1
  dated=$(date -d "$(sed -n 's/.*"checked_at": "\(.*\)".*/\1/p' lab/status.json)" +%s%3N)
  [ "$dated" -le $(($(cat ended) + 500)) ] || echo "dated $((dated - $(cat ended))) ms late"
}
scene a_check_is_dated_no_later_than_its_own_end 'a: pass'

a_command_that_leaves_nothing_is_not_delayed() {
  set --
  for n in $(seq 20); do set -- "$@" "$(setting s$n equipment=d0)"; done
  describe lab "$@"
  timeout 15 "$PROGRAM" run lab --once; echo "keeper $?"
}
scene a_command_that_leaves_nothing_is_not_delayed 'keeper 0'
