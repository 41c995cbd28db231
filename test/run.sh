#!/bin/sh
# Tries the built program, $PROGRAM, in an empty folder.
set -eu

"$PROGRAM" stage setup camera sound
"$PROGRAM" stage shot 12A
test "$("$PROGRAM" stage shot)" = 12A

"$PROGRAM" stage roll camera -- sh -c 'echo frames > "$SLATE_FILE.mov"'
echo samples | "$PROGRAM" stage roll sound -- tee -a '{file}.wav'
test -s stage/12A/T001/camera.1/12A_T001_camera_p1.mov
test -s stage/12A/T001/sound.1/12A_T001_sound_p1.wav
