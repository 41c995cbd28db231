#!/bin/sh
# Runs real recorders under the built program, $PROGRAM, for what a simulation can't show: signals,
# process trees and the kernel's locks. It starts in an empty folder.
. "$(dirname "$0")/helpers.sh"

# This recorder saves its process id as its file. Once it's told to stop, it closes that file when
# there's no file named `hold.PID`.
cat > recorder <<'END'
#!/bin/sh
trap 'while [ -e "hold.$$" ]; do sleep 0.05; done; echo closed >> "$SLATE_DIR/clip"; exit 0' TERM INT
echo $$ > "$SLATE_DIR/clip"
for _ in $(seq 1200); do sleep 0.05; done
END

# This one dies of any signal.
cat > plain <<'END'
#!/bin/sh
echo $$ > "$SLATE_DIR/clip"
exec sleep 60
END

# This one only ends once a signal has reached its child.
cat > parent <<'END'
#!/bin/sh
trap : INT TERM HUP QUIT
ulimit -c 0
sh -c 'echo $$ > "$SLATE_DIR/clip"; exec sleep 60'
exit 9
END

# This one's child notes every signal, and ends once it has had one and there's no file named `hold`.
cat > counter <<'END'
#!/bin/sh
trap : INT TERM HUP QUIT
ulimit -c 0
sh -c 'for kind in INT TERM HUP QUIT; do trap "echo $kind >> \"\$SLATE_DIR/heard\"" $kind; done
  echo $$ > "$SLATE_DIR/clip"
  for _ in $(seq 1200); do
    if [ -e "$SLATE_DIR/heard" ] && [ ! -e hold ]; then break; fi
    sleep 0.05
  done'
exit 9
END

chmod +x recorder plain parent counter

# Starts a wrapper that joins its take, but doesn't start its recorder until `unblock`. It names the
# take in between, and that blocks while its standard error is a full pipe.
start_blocked() {
  mkfifo errors
  exec 8<> errors
  dd if=/dev/zero of=errors bs=1 oflag=nonblock 2>> log || true
  start_on stage "$@" 2> errors
}

unblock() { dd if=errors of=/dev/null bs=64k count=1 2>> log; }

scene "Three start together, and one crashes and restarts after the shot has changed."
slate setup camera screens sound --window 30s
slate shot 12A
start camera ../recorder; camera=$wrapper
start screens ../recorder; screens=$wrapper
start sound ../recorder; sound=$wrapper
for name in camera screens sound; do is_up 12A/T001/$name.1; done
slate shot 13
kill -KILL "$(recorder_of 12A/T001/sound.1)"
expect_exit 137 wait $sound
start sound ../recorder; sound=$wrapper
is_up 12A/T001/sound.2

echo "Then the screens are slow to finish, and are kept apart from the next take."
touch "hold.$(recorder_of 12A/T001/screens.1)"
kill -INT $camera $screens $sound
wait $camera
wait $sound
start camera ../recorder; camera=$wrapper
start sound ../recorder; sound=$wrapper
for name in camera sound; do is_up 13/T001/$name.1; done
sheet_has 13 'missing: screens (was still finishing 12A_T001)'
eventually sheet_has 12A '^12A_T001  finishing'
rm hold.*
wait $screens
sheet_has 12A '^12A_T001  complete'
sheet_has 12A '12A/T001/sound.2/clip'
kill -TERM $camera $sound
wait $camera
wait $sound
sheet_has 13 '^13_T001  incomplete'
test -z "$(ls stage/.slate/live)"

scene "A recorder whose wrapper is killed gets to close its file."
slate setup camera screens sound --window 30s
slate shot 13
start camera ../recorder; camera=$wrapper
start sound ../recorder; sound=$wrapper
for name in camera sound; do is_up 13/T001/$name.1; done
kill -KILL $camera
eventually sheet_has 13 'camera part 1: .*lost its wrapper'
eventually grep -q closed stage/13/T001/camera.1/clip

echo "Then the other is suspended, which is noticed, and it can still be stopped."
kill -STOP "$(recorder_of 13/T001/sound.1)"
eventually sheet_has 13 'sound part 1: .*was suspended'
kill -TERM $sound
wait $sound
sheet_has 13 '^13_T001  incomplete'
test -z "$(ls stage/.slate/live)"

scene "A process that a recorder leaves behind doesn't count as recording."
slate setup camera
slate roll camera -- sh -c 'trap "" TERM; sleep 6 &' 2>> log
sheet_has untitled 'camera part 1: .* to [0-4]\.[0-9]*s, stopped'

scene "Nor does one that soon ends, so recorders that never overlapped don't make a complete take."
slate setup camera sound --window 1h
start camera -- sh -c \
  'trap "" TERM; until [ -e done ]; do sleep 0.01; done & echo $$ > "$SLATE_DIR/clip"'
is_up untitled/T001/camera.1
eventually test ! -e "/proc/$(recorder_of untitled/T001/camera.1)/exe"
sleep 0.25
slate roll sound -- sh -c 'echo samples > "$SLATE_FILE"; sleep 0.05; touch done' 2>> log
wait $wrapper
sheet_has untitled '^untitled_T001  incomplete'

scene "Input, arguments and exit codes pass through."
slate setup camera screens sound --window 30s
slate shot 14
echo samples | slate roll sound -- tee -a '{file}.wav' > heard 2>> log
cmp heard stage/14/T001/sound.1/14_T001_sound_p1.wav
odd=$(printf 'a \377 b')
test "$(slate roll camera printf %s "$odd" 2>> log)" = "$odd"
expect_exit 7 slate roll camera -- sh -c 'exit 7'
expect_exit 127 slate roll camera ./absent
expect_exit 125 "$PROGRAM" elsewhere roll camera true

scene "Each signal is a stop, and reaches the processes that the recorder has started."
slate setup camera
for signal in INT TERM HUP QUIT; do
  slate shot $signal
  start camera ../parent
  is_up $signal/T001/camera.1
  kill -$signal $wrapper
  eventually sheet_has $signal 'camera part 1: .*stopped with code 9'
  expect_exit 9 wait $wrapper
done

scene "A stop counts even if the wrapper learns of it together with the recorder's exit."
slate setup camera
for try in $(seq 20); do
  slate shot both$try
  start camera ../plain
  is_up both$try/T001/camera.1
  eventually sheet_has both$try 'camera part 1: .* to .*running'
  recorder=$(recorder_of both$try/T001/camera.1)
  kill -STOP $wrapper
  kill -TERM $wrapper "$recorder"  # A service manager signals every process, as this does.
  eventually test ! -e "/proc/$recorder/exe"
  sleep 0.02
  kill -CONT $wrapper
  expect_exit 143 wait $wrapper
  sheet_has both$try 'stopped with code 143'
done

scene "A camera that's frozen with its wrapper has nothing in common with what ran meanwhile."
slate setup camera sound --window 1h
slate shot frozen
start camera ../plain
is_up frozen/T001/camera.1
eventually sheet_has frozen 'camera part 1: .* to .*running'
recorder=$(recorder_of frozen/T001/camera.1)
# The wrapper has a helper process, which would report a suspension if it weren't frozen first.
helper=$(sed -n 's/^PPid:[[:space:]]*//p' "/proc/$recorder/status")
kill -STOP $wrapper "$helper"
eventually grep -q '^State:.*stopped' "/proc/$helper/status"
kill -STOP "$recorder"
slate roll sound -- sh -c 'echo samples > "$SLATE_FILE"; sleep 2.1' 2>> log
kill -CONT "$recorder" "$helper" $wrapper
eventually sheet_has frozen 'camera part 1: .*running, unseen .* to '
kill -TERM $wrapper
expect_exit 143 wait $wrapper
sheet_has frozen '^frozen_T001  incomplete'
sheet_has frozen 'common: none'

scene "A recorder that's new to a false start rolls it afresh, and only later stops have a vote."
# Rolls recorder $1, which exits with $2, and checks that it's given the take and part in $3.
rolls_as() {
  expect_exit "$2" slate roll "$1" -- sh -c 'echo $SLATE_TAKE $SLATE_PART; exit '"$2" > told
  [ "$(cat told)" = "$3" ] || { echo "$1 was given $(cat told), and not $3"; exit 1; }
}
slate setup camera sound --window 1h
rolls_as camera 0 'untitled_T001 1'
rolls_as sound 3 'untitled_T001 1'
rolls_as camera 0 'untitled_T001 2'
rolls_as camera 0 'untitled_T002 1'
rolls_as sound 0 'untitled_T002 1'
rolls_as sound 0 'untitled_T003 1'

scene "Fifty that start at once get one take."
slate setup r1 --window 60s
crowd=
for n in $(seq 50); do
  start "r$n" echo '{take}' >> given
  crowd="$crowd $wrapper"
done
for one in $crowd; do wait "$one"; done
test "$(grep -cx untitled_T001 given)" = 50

scene "A cut sends each recorder's group one signal, the one that it asked for."
slate setup TERM INT --window 1h
slate shot cut
touch hold
crew=
for signal in TERM INT HUP QUIT; do
  start --cut-signal $signal $signal ../counter
  crew="$crew $wrapper"
  is_up cut/T001/$signal.1
done
test "$(slate cut)" = 'cut_T001 cut'
for signal in TERM INT HUP QUIT; do eventually test -s stage/cut/T001/$signal.1/heard; done

echo "While they finish, the next take goes ahead, and cutting theirs again doesn't stop it."
start TERM ../counter
is_up cut/T002/TERM.1
expect_exit 4 slate cut cut_T001 --wait 500ms > told
test "$(head -n 2 told)" = 'cut_T001 finishing
  waiting for: HUP part 1'
rm hold
expect_exit 0 slate cut cut_T001 --wait 20s > told
test "$(cat told)" = 'cut_T001 complete'
for one in $crew; do expect_exit 9 wait "$one"; done
for signal in TERM INT HUP QUIT; do test "$(cat stage/cut/T001/$signal.1/heard)" = $signal; done
test ! -e stage/cut/T002/TERM.1/heard
kill -TERM $wrapper
expect_exit 9 wait $wrapper

scene "A held-up wrapper signals when it can, even while the stage is locked."
slate setup camera
start camera ../counter
is_up untitled/T001/camera.1
kill -STOP $wrapper
test "$(slate cut)" = 'untitled_T001 cut'
exec 9< stage/.slate/lock
flock 9
kill -CONT $wrapper
eventually test -s stage/untitled/T001/camera.1/heard
exec 9<&-
expect_exit 9 wait $wrapper

scene "A recorder that has joined but not yet started is signaled as it starts, and has no time."
slate setup camera
start_blocked camera sleep 60
eventually sheet_has untitled_T001 'camera part 1: running'
test "$(slate cut)" = 'untitled_T001 cut'
unblock
expect_exit 143 wait $wrapper
sheet_has untitled_T001 '^  camera part 1: stopped with code 143$'

scene "One cut stops fifty, and each ends at the cut."
slate setup r1 r50 --window 1h
slate shot fifty
for n in $(seq 50); do start "r$n" ../plain; done
for n in $(seq 50); do is_up fifty/T001/r$n.1; done
all_started() { ! sheet_has fifty ": running"; }
eventually all_started
test "$(slate cut --wait 20s)" = 'fifty_T001 complete'
cut=$(slate sheet fifty | sed -n '2s/^  cut: //p')
test "$(slate sheet fifty | grep -c " to $cut, stopped with code 143")" = 50
wait

scene "A wrapper stays with its stage when its link is changed, and then its folder is renamed."
slate setup camera
"$PROGRAM" other setup camera
ln -s stage today
start_on today camera ../plain 2> warnings
is_up untitled/T001/camera.1
ln -sfn other today
mv stage moved
cp -r moved stage
eventually grep -q "can't hear a cut" warnings
before=$(ls -liR --full-time stage other)
test "$("$PROGRAM" moved cut --wait 20s)" = 'untitled_T001 complete'
expect_exit 143 wait $wrapper
test "$(ls -liR --full-time stage other)" = "$before"
test "$(wc -l < warnings)" = 2

scene "If its stage is replaced before its recorder starts, that isn't let into the new one's folder."
slate setup camera
start_blocked camera touch '{dir}/clip'
eventually test -d stage/untitled/T001/camera.1
mv stage replaced
cp -r replaced stage
unblock
expect_exit 125 wait $wrapper
test ! -e stage/untitled/T001/camera.1/clip
