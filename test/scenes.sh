# Helpers for the scripts that play scenes on the built program, $PROGRAM.

# setting NAME EQUIPMENT LIFETIME [CHECK [TUNE [NEEDS]]]
setting() {
  printf '{"name": "%s", "equipment": ["%s"], "lifetime": "%s", "initial": "1",' "$1" "$2" "$3"
  printf ' "check": "%s", "tune": "%s", "needs": [%s]}' "${4:-echo pass}" "${5:-echo 9}" "${6:-}"
}

# describe LAB SETTING...
describe() { mkdir -p "$1"; (lab=$1; shift; IFS=,; echo "{\"settings\": [$*]}" > "$lab/lab.json"); }

# await COMMAND... waits until that succeeds.
await() { for _ in $(seq 600); do "$@" > /dev/null && break || sleep 0.05; done; }

# scene NAME LINE...: in a new folder, the function NAME prints those lines.
scene() {
  name=$1
  shift
  mkdir "$name"
  printed=$(cd "$name" && exec 2> log && $name)
  [ "$printed" = "$(printf '%s\n' "$@")" ] || { echo "$name printed: $printed"; cat "$name/log"; exit 1; }
}
