#!/bin/sh
# Replaces a lab, or its records, under a running keeper.
set -u
. "$(dirname "$0")/scenes.sh"

labs() { for lab; do describe "$lab" "$(setting bias lifetime=1500ms check='touch checked; echo pass')"; done; }

the_link_is_pointed_at_another_lab() {
  labs one two
  "$PROGRAM" set two bias 5400
  cp -R two before
  ln -s one lab
  timeout 10 "$PROGRAM" run lab & keeper=$!
  await test -e one/checked; sleep 0.5
  ln -sfn two lab
  wait $keeper; echo "keeper $?"
  diff -r before two
}
scene the_link_is_pointed_at_another_lab 'bias: set to 5400, version 1' 'keeper 2'

the_folder_or_the_records_are_replaced() {
  labs lab other backup
  "$PROGRAM" set backup bias 5300
  timeout 10 "$PROGRAM" run lab & first=$!
  timeout 10 "$PROGRAM" run other & second=$!
  await test -e lab/checked; await test -e other/checked; sleep 0.5
  cp backup/records.json other/records.json
  mv lab old; cp -R old lab
  "$PROGRAM" set lab bias 5400
  wait $first; echo "keeper $?"
  wait $second; echo "keeper $?"
  for lab in lab other; do "$PROGRAM" status $lab | awk '$1 == "bias" && NF > 2 { value = $3 } END { print value }'; done
}
scene the_folder_or_the_records_are_replaced 'bias: set to 5300, version 1' \
  'bias: set to 5400, version 1' 'keeper 2' 'keeper 2' 5400 5300

has_passed() { [ "$(grep -c pass said)" -ge "$1" ]; }

an_exact_copy_or_a_missing_file_is_no_replacement() {
  labs lab
  "$PROGRAM" set lab bias 5400
  "$PROGRAM" run lab 2> said & keeper=$!
  await grep -s pass said
  cp lab/records.json copy; mv copy lab/records.json
  await has_passed 2
  rm lab/records.json; await test -e lab/records.json
  kill $keeper; wait $keeper; echo "keeper $?"
  row bias | cut -d ' ' -f 1-3
}
scene an_exact_copy_or_a_missing_file_is_no_replacement 'bias: set to 5400, version 1' 'keeper 143' \
  'bias 1 5400'
