#!/usr/bin/env bash
# Sends the built program, $PROGRAM, each signal that would end it and that it can catch. None may
# free the equipment before what's using it has had SIGTERM, and time to park it.
set -eu
ulimit -c 0
. "$(dirname "$0")/scenes.sh"

cat > drive.sh <<'END'
trap 'sleep 0.3; flock -n "$1/locks/equipment/amplifier" true || touch "$1/parked"; exit' TERM
touch "$1/started"
for _ in $(seq 300); do sleep 0.1; done
END

# A background job would otherwise start with SIGINT and SIGQUIT ignored.
start() { env --default-signal "$PROGRAM" "$@" & }

# try_signal USER SIGNAL: USER is what drives the equipment, a tuning or an experiment.
try_signal() {
  lab=$PWD/$1-$2
  verdict=pass
  [ "$1" = experiment ] || verdict=off
  describe "$lab" "$(setting gain equipment=amplifier check="echo $verdict" tune='sh ../drive.sh . & wait')"
  if [ "$1" = experiment ]; then
    "$PROGRAM" run "$lab" --once
    start experiment "$lab" -p gain -- sh -c 'sh drive.sh "$0" & wait' "$lab"
  else
    start run "$lab"
  fi

  await test -e "$lab/started"
  kill -"$2" $!
  sleep 0.1
  kill -TERM $! || true  # In case it's a signal that calkeeper ignores.
  wait $! || true
  [ -e "$lab/parked" ]
}

failures=
for signal in HUP INT QUIT TERM XCPU USR1 USR2 ALRM VTALRM PROF IO PWR RTMIN RTMAX; do
  for user in tuning experiment; do
    try_signal $user $signal 2> log || failures="$failures $user/$signal"
  done
done

[ -z "$failures" ] || { echo "the equipment wasn't parked:$failures"; exit 1; }

# Ctrl-C reaches an experiment's guardian twice, and the copy that's passed on may come late. The
# exit code still has to be the command's.
for _ in $(seq 20); do
  rm -f guardian
  start experiment experiment-HUP -p gain -- sh -c 'echo $PPID > guardian; sleep 0.1; exit 5'
  # The command lasts a tenth of a second, so `await` doesn't look often enough.
  for _ in $(seq 3000); do [ -s guardian ] && break || sleep 0.01; done
  guardian=$(cat guardian)
  while kill -INT "$guardian" 2> /dev/null; do :; done
  wait $! && code=0 || code=$?
  [ $code = 5 ] || { echo "a late Ctrl-C changed the exit code to $code"; exit 1; }
done
