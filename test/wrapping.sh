#!/usr/bin/env bash
# Tests that a researcher's shell line does the same under `$PROGRAM experiment` as it does alone.
set -eu

mkdir lab
cat > lab/lab.json <<'END'
{"settings": [{
  "name": "gain", "equipment": ["amplifier"], "lifetime": "1h", "initial": "20",
  "check": "echo pass", "tune": "echo 20"
}]}
END
"$PROGRAM" run lab --once 2> /dev/null
printf '#!/bin/sh\nexec "$PROGRAM" experiment lab -p gain --wait 30s -- "$@"\n' > experiment
chmod +x experiment

# prints EXPECTED LINE: the line prints that, whether $run is `env` or an experiment.
prints() {
  for run in env ./experiment; do
    printed=$(run=$run timeout 60 bash -c "$2" || true)
    [ "$printed" = "$1" ] || { echo "with $run, $2: expected $1, got $printed"; exit 1; }
  done
}

# The shell makes the process that takes the output a child of the program that it runs.
prints 1000 '$run seq 1000 > >(sleep 1; wc -l)'
