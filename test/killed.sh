#!/usr/bin/env bash
# Sends SIGKILL to `$PROGRAM experiment`, and tests that what it started still has the equipment.
set -eu
. "$(dirname "$0")/scenes.sh"

checked_lab "$(setting q0 equipment=d0)" 2> /dev/null

# Closes the files that it inherited, and drives the equipment for three seconds.
cat > driver.sh <<'END'
for fd in $(ls /proc/$$/fd); do if [ $fd -gt 2 ]; then eval "exec $fd>&-"; fi; done
exec flock driving sh -c 'touch began; sleep 3'
END

# kill_during LINE [WRAPPER]: kills an experiment that runs the line, once its driver has begun.
kill_during() {
  rm -f began
  ${2:-} "$PROGRAM" experiment lab --part q0 -- sh -c "$1" > /dev/null &
  await test -e began
  kill -KILL $!
  wait $! 2> /dev/null || true
}

expect_alone() {
  "$PROGRAM" experiment lab --part q0 --wait 40s -- flock -n driving true \
    || { echo "the next experiment overlapped with the driver, or never started: $1"; exit 1; }
}

kill_during 'bash driver.sh & wait'
expect_alone "a driver that had closed its inherited files"

# This one needs time to park the equipment, and looks at whether it's still reserved then.
cat > parking.sh <<'END'
is_held() { ! flock -n "lab/locks/$1" true; }
trap 'sleep 0.5; is_held equipment/d0 && is_held values/q0 && touch parked; exit' TERM
touch began
for _ in $(seq 300); do sleep 0.1; done
END

# The driver is the command itself, its child, or a daemon. Under nohup, SIGHUP can't be caught.
for line in 'exec sh parking.sh' 'sh parking.sh & wait' 'setsid -f sh parking.sh; sleep 30'; do
  for wrapper in env nohup; do
    rm -f parked
    kill_during "$line" $wrapper
    "$PROGRAM" experiment lab --part q0 --wait 40s -- test -e parked \
      || { echo "the equipment wasn't kept until it was parked: $wrapper, $line"; exit 1; }
  done
done
