#!/bin/sh
# Runs README.md's examples in order, on the built program, and looks for the output that it shows.
set -eu
. "$(dirname "$0")/scenes.sh"

readme=$(dirname "$0")/../README.md
blocks() { sed -n "/^\`\`\`$1\$/,/^\`\`\`\$/p" "$readme" | grep -v '^```'; }

cp -R "$(dirname "$0")/../demo" demo
blocks sh | sed -e '/^stet /d' -e 's|out/calkeeper|"$PROGRAM"|' -e 's|/tmp/lab|lab|g' > examples.sh
sh -e examples.sh > printed 2>&1 || fail "an example failed: $(cat printed)"

blocks text | sort > shown
grep -A 7 '^cz_phase: nonsense' printed | sort | diff shown -
grep -qx 5013 printed
grep -qx 'q0_frequency: set to 5400, version 2' printed
