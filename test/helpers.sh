# What the scripts share. Each starts in an empty folder, with the built program in $PROGRAM.
set -eu

wrappers=
trap 'kill -KILL $wrappers 2> /dev/null || true' EXIT

slate() { "$PROGRAM" stage "$@"; }

# Begins a scene in an empty folder of its own. What the script made before that is in `..`.
top=$PWD
scene() {
  echo "$1"
  cd "$(mktemp -d "$top/scene.XXXXXX")"
}

# Starts a wrapper in the background on the stage $1, and sets $wrapper to its process id. The other
# arguments are for `roll`.
start_on() {
  folder=$1
  shift
  "$PROGRAM" "$folder" roll "$@" &
  wrapper=$!
  wrappers="$wrappers $wrapper"
}

start() { start_on stage "$@" 2>> log; }

eventually() {
  for _ in $(seq 400); do
    if "$@"; then return; fi
    sleep 0.05
  done
  echo "never true: $*"
  slate sheet
  exit 1
}

sheet_has() { slate sheet "$1" 2>> log | grep -q -- "$2"; }
recorder_of() { head -n 1 "stage/$1/clip"; }
is_up() { eventually test -s "stage/$1/clip"; }

expect_exit() {
  expected=$1
  shift
  code=0
  "$@" 2>> log || code=$?
  [ "$code" = "$expected" ] || { echo "$*: exited with $code, and not $expected"; exit 1; }
}
