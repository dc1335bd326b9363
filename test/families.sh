#!/usr/bin/env bash
# Stops experiments of many shapes, in each of the four ways. Every process has to get SIGTERM once
# and promptly, its cleanup has to finish with the equipment reserved, and nothing may be left.
set -u
. "$(dirname "$0")/scenes.sh"

# `bash member.sh NAME LINK...` starts the next member by the first link, and notes what happens.
cat > member.sh <<'END'
name=$1 link=${2:-}
shift; shift
clean_up() {
  echo "$name told" >> events
  sh -c 'sleep 0.3 && ! flock -n lab/locks/equipment/d0 true' && echo "$name cleaned" >> events
  stopped=yes
}
stopped=
trap clean_up TERM
next=(bash "$0" "$name+" "$@")
[ "$link" = suspended ] || touch "$name set"
case $link in
  waiting) "${next[@]}" ;;
  jobs) set -m; "${next[@]}" ;;
  dying) trap - TERM; "${next[@]}"; echo "$name went on" >> events; exit ;;
  background) "${next[@]}" & ;;
  daemon) setsid -f "${next[@]}" ;;
  suspended)
    "${next[@]}" &
    until [ -e began ] && [ -e "$name+ set" ]; do sleep 0.05; done
    kill -STOP $!; touch "$name set" ;;
  *) touch began ;;
esac
for _ in {1..300}; do [ $stopped ] && break; sleep 0.1; done
END

run=("$PROGRAM" experiment lab --part q0)
q0=$(setting q0 equipment=d0)

# stop_family WAY LINK...
stop_family() {
  way=$1
  shift
  checked_lab "$q0"
  command=(flock running bash ../member.sh m "$@")
  case $way in
    length) "${run[@]}" --for 3s -- "${command[@]}" & ;;
    ended) "${run[@]}" -- sh -c '"$@" & until [ -e end ]; do sleep 0.05; done' sh "${command[@]}" & ;;
    *) "${run[@]}" -- "${command[@]}" & ;;
  esac
  await test -e began; sleep 0.5
  case $way in TERM | KILL) kill -$way $! ;; ended) touch end ;; esac
  "${run[@]}" --wait 8s -- flock -n running true || return

  name=m
  for link in "$@" last; do
    [ $link = dying ] || printf '%s\n' "$name told" "$name cleaned"
    name=$name+
  done | sort | diff - <(sort events)
}

# Every pair of links is tried. The third link and the way are drawn, from the same seed each time.
RANDOM=1
links=(waiting jobs dying background daemon suspended) ways=(length ended TERM KILL)
for first in "${links[@]}"; do
  for second in "${links[@]}"; do
    trial="${ways[RANDOM % 4]} $first $second ${links[RANDOM % 6]}"
    mkdir "$trial"
    (cd "$trial" && (stop_family $trial) > log 2>&1 || { echo "$trial:"; cat log; } >> ../failures) &
  done
  wait
  [ ! -e failures ] || { cat failures; exit 1; }
done

none_is_missed_while_more_are_being_started() {
  checked_lab "$q0"
  "${run[@]}" -- sh -c 'for _ in 1 2 3; do (for _ in $(seq 300); do sleep 30 & touch began; done; wait) & done; wait' &
  await test -e began
  kill $!
  "${run[@]}" --wait 8s -- echo next
}
scene none_is_missed_while_more_are_being_started next

# Three scripts in a chain ignore SIGTERM, and so does one that a cleanup starts.
all_that_remains_is_killed_after_ten_seconds() {
  checked_lab "$q0"
  echo 'trap "" TERM; if [ $1 = 0 ]; then sleep 60; else sh deaf.sh $(($1 - 1)); fi; echo went on' > deaf.sh
  SECONDS=0
  "${run[@]}" --for 1s -- flock -F running sh -c 'trap "sh deaf.sh 0" TERM; sh deaf.sh 2 & wait'
  echo "over $?"
  (( 11 <= SECONDS && SECONDS <= 15 )) || echo "took $SECONDS s"
  flock -n running echo gone
}
scene all_that_remains_is_killed_after_ten_seconds 'over 124' gone
