#!/bin/sh
# Tries the built program, $PROGRAM, in an empty folder.
set -eu

"$PROGRAM" stage setup camera sound
"$PROGRAM" stage shot 12A
test "$("$PROGRAM" stage shot)" = 12A
