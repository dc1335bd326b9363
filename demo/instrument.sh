# A pretend instrument. truth/NAME holds the value that a setting should have, so edit one of those
# files to make it drift.
set -eu

# A measurement makes no sense if any prerequisite is wrong.
prerequisites_are_right() {
  for file in truth/*; do
    name=${file#truth/}
    if [ "$name" != "$CAL_SETTING" ] && value=$(printenv "CAL_$name"); then
      [ "$value" = "$(cat "$file")" ] || return 1
    fi
  done
}

case $1 in
  check)
    sleep 0.1
    if ! prerequisites_are_right; then echo nonsense
    elif [ "$CAL_VALUE" = "$(cat "truth/$CAL_SETTING")" ]; then echo pass
    else echo off
    fi ;;
  tune)
    echo "sweeping around $CAL_VALUE" >&2
    sleep 1
    cat "truth/$CAL_SETTING" ;;
esac
