#!/usr/bin/env bash
# Sends SIGKILL to `$PROGRAM experiment`, and tests that what it started still has the equipment.
set -eu

mkdir lab
cat > lab/lab.json <<'END'
{"settings": [{
  "name": "q0", "equipment": ["d0"], "lifetime": "1h", "initial": "1",
  "check": "echo pass", "tune": "echo 9"
}]}
END
"$PROGRAM" run lab --once 2> /dev/null

await() { for _ in $(seq 600); do [ -e "$1" ] && return || sleep 0.05; done; false; }

# Closes the files that it inherited, and drives the equipment for three seconds.
cat > driver.sh <<'END'
for fd in $(ls /proc/$$/fd); do if [ $fd -gt 2 ]; then eval "exec $fd>&-"; fi; done
exec flock driving sh -c 'touch began; sleep 3'
END

# kill_during LINE [WRAPPER]: kills an experiment that runs the line, once its driver has begun.
kill_during() {
  rm -f began
  ${2:-} "$PROGRAM" experiment lab --part q0 -- sh -c "$1" > /dev/null &
  await began
  kill -KILL $!
  wait $! 2> /dev/null || true
}

expect_alone() {
  "$PROGRAM" experiment lab --part q0 --wait 40s -- flock -n driving true \
    || { echo "the next experiment overlapped with the driver, or never started: $1"; exit 1; }
}

kill_during 'bash driver.sh & wait'
expect_alone "the ticket's case"
