# What the scripts share. Each starts in an empty folder, with the built program in $PROGRAM.
set -eu

wrappers=
trap 'kill -KILL $wrappers 2> /dev/null || true' EXIT

slate() { "$PROGRAM" stage "$@"; }

# Starts a wrapper in the background, and sets $wrapper to its process id.
start() {
  "$PROGRAM" stage roll "$1" "${2:-./recorder}" 2>> log &
  wrapper=$!
  wrappers="$wrappers $wrapper"
}

eventually() {
  for _ in $(seq 400); do
    if "$@"; then return; fi
    sleep 0.05
  done
  echo "never true: $*"
  slate sheet
  exit 1
}

sheet_has() { slate sheet "$1" 2>> log | grep -q -- "$2"; }
recorder_of() { head -n 1 "stage/$1/clip"; }
is_up() { eventually test -s "stage/$1/clip"; }

expect_exit() {
  expected=$1
  shift
  code=0
  "$@" 2>> log || code=$?
  [ "$code" = "$expected" ] || { echo "$*: exited with $code, and not $expected"; exit 1; }
}
