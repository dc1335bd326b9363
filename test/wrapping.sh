#!/usr/bin/env bash
# Tests that a researcher's shell line does the same under `$PROGRAM experiment` as it does alone.
set -eu
. "$(dirname "$0")/scenes.sh"

checked_lab "$(setting gain)" 2> /dev/null
printf '#!/bin/sh\nexec "$PROGRAM" experiment lab -p gain --wait 30s -- "$@"\n' > experiment
chmod +x experiment

# prints_with RUN EXPECTED LINE
prints_with() {
  printed=$(run=$1 timeout 60 bash -c "$3" || true)
  [ "$printed" = "$2" ] || { echo "with $1, $3: expected $2, got $printed"; exit 1; }
}

# prints EXPECTED LINE: the line prints that, whether $run is `env` or an experiment.
prints() {
  prints_with env "$@"
  prints_with ./experiment "$@"
}

# The shell makes the process that takes the output a child of the program that it runs.
prints 1000 '$run seq 1000 > >(sleep 1; wc -l)'

# That process is the researcher's, and so is a daemon that it starts during the experiment.
prints alive '$run sleep 1 > >(sleep 0.3; setsid -f sh -c "sleep 2; echo alive")'

# A script can wait for a daemon to go. Alone, that's up to the machine's first process.
prints_with ./experiment gone '$run sh -c "
  daemon=\$(sleep 0.3 > /dev/null & echo \$!)
  for _ in \$(seq 100); do kill -0 \$daemon 2> /dev/null || exec echo gone; sleep 0.1; done"'

# The command gets the files that the shell opened for it.
prints pulses '$run cat <(echo pulses)'
prints data '$run sh -c "echo data >&3" 3> saved; cat saved'

# But it doesn't get the locks, which it could release, or pass on to a daemon.
prints 0 '$run ls -l /proc/self/fd/ | grep -c locks/'

# Ctrl-C stops a script of several experiments, unless the command handles it. `kill -INT 0` signals
# the script and all that it runs, as the terminal would.
batch='setsid -w env --default-signal bash -c '\''for n in 1 2; do echo $n; $run sh -c "$0"; done'\'
prints 1 "$batch 'kill -INT 0'"
prints $'1\n2' "$batch 'trap \"exit 130\" INT; kill -INT 0'"

prints 137 '$run sh -c "kill -KILL \$\$"; echo $?'

# It gets just the values that it relies on, and its failures are its own.
input_arguments_and_exit_codes_pass_through() {
  checked_lab "$(setting amp initial=20)" "$(setting freq part=q0 needs=amp initial=5000)" "$(setting other)"
  echo pulses | "$PROGRAM" experiment lab --part q0 -- \
    sh -c 'cat; echo "$1"; echo "$CAL_amp $CAL_freq ${CAL_other-unset}"; exit 3' sh 'a  $b'; echo "exit $?"
  "$PROGRAM" experiment lab --part q0 -- ./missing; echo "exit $?"
  "$PROGRAM" experiment lab --part q0 -- sh -c 'kill -KILL $$'; echo "exit $?"
  "$PROGRAM" experiment lab --part freq -- true 2>&1; echo "exit $?"
}
scene input_arguments_and_exit_codes_pass_through pulses 'a  $b' '20 5000 unset' 'exit 3' 'exit 127' \
  'exit 137' "calkeeper: there's no part named freq" 'exit 2'
