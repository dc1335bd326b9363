# The helpers that all the scripts share. Those that run the built program, $PROGRAM, work on the
# lab in ./lab.

# scene NAME LINE...: in a new folder, the function NAME prints those lines.
scene() {
  name=$1
  shift
  mkdir "$name"
  printed=$(cd "$name" && exec 2> log && $name)
  [ "$printed" = "$(printf '%s\n' "$@")" ] || { echo "$name printed: $printed"; cat "$name/log"; exit 1; }
}

# fail MESSAGE ends the scene or the script. It stops the background jobs, which a scene would wait for.
fail() {
  echo "$1"
  jobs -p > jobs_left
  kill $(cat jobs_left) 2> /dev/null || true
  exit 1
}

# await COMMAND... waits until that succeeds, and fails if it hasn't after 30 seconds.
await() {
  for _ in $(seq 600); do
    if "$@" > /dev/null; then return; fi
    sleep 0.05
  done
  fail "still not true: $*"
}

# setting NAME [FIELD=VALUE...] prints one setting of a lab.json. A list's items go between spaces.
# Unless it's told otherwise, the setting has equipment of its own, passes at 1 and tunes to 9.
setting() (
  name=$1
  shift
  part=$name equipment=$name needs= lifetime=1h initial=1 check='echo pass' tune='echo 9' check_timeout=
  for field; do
    case ${field%%=*} in
      part | equipment | needs | lifetime | initial | check | tune | check_timeout) export "$field" ;;
      *) echo "a setting has no such field: $field" >&2; exit 1 ;;
    esac
  done

  printf '{"name": "%s", "part": "%s", "lifetime": "%s", "initial": "%s", ' "$name" "$part" "$lifetime" "$initial"
  printf '"equipment": ['; quoted $equipment; printf '], "needs": ['; quoted $needs; printf '], '
  [ -z "$check_timeout" ] || printf '"check_timeout": "%s", ' "$check_timeout"
  printf '"check": "%s", "tune": "%s"}\n' "$check" "$tune"
)

quoted() { comma=; for item; do printf '%s"%s"' "$comma" "$item"; comma=', '; done; }

# describe LAB SETTING... writes a lab.json.
describe() { mkdir -p "$1"; (lab=$1; shift; IFS=,; printf '{"settings": [%s]}\n' "$*" > "$lab/lab.json"); }

# checked_lab SETTING... describes the lab, and has a keeper make all of it ready. What its
# commands noted in `order` meanwhile is dropped.
checked_lab() {
  describe lab "$@"
  "$PROGRAM" run lab --once || fail "the lab couldn't be made ready"
  rm -f order
}

# row SETTING prints its line of `status`, without the time that's left.
row() { "$PROGRAM" status lab | grep "^$1 " | tail -n 1 | tr -s ' ' | sed 's/, for .*//'; }

# try PART WAIT [OPTION...] prints an empty experiment's exit code, and keeps its words in `said`.
try() {
  part=$1 patience=$2
  shift 2
  "$PROGRAM" experiment lab --part "$part" --wait "$patience" "$@" -- true 2> said
  echo "$part $?"
}

# given PART WAIT prints the value that an experiment gets for the setting with the part's name.
given() { "$PROGRAM" experiment lab --part "$1" --wait "$2" -- printenv "CAL_$1"; }

# until_file NAME prints a shell line that makes began_NAME, and runs until there's an end_NAME.
until_file() { echo "touch began_$1; for _ in \$(seq 1200); do [ -e end_$1 ] && break || sleep 0.05; done"; }

# occupy PART [OPTION...] starts an experiment that runs until there's a file named end_PART.
occupy() {
  "$PROGRAM" experiment lab --part "$@" -- sh -c "$(until_file "$1")" &
  await test -e "began_$1"
}
