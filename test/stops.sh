#!/bin/sh
# Which of a recorder's processes a stop reaches, and what becomes of those that outlast it.
. "$(dirname "$0")/helpers.sh"

slate setup camera

echo "An encoder in its own session gets to finish its file, however the recorder is stopped."
cat > feeder <<'END'
#!/bin/sh
trap 'stopped=1' INT TERM HUP QUIT
ulimit -c 0
mkfifo "frames.$$"
setsid sh -c 'echo $$ > "$SLATE_DIR/clip"; exec gzip' > "$SLATE_DIR/clip.gz" < "frames.$$" &
exec > "frames.$$"
until [ "$stopped" ]; do sleep 0.05; done
echo 'the last frame'
exec >&-
wait
END
chmod +x feeder
for stop in cut INT TERM HUP QUIT; do
  slate shot $stop
  start camera ./feeder
  is_up $stop/T001/camera.1
  if [ $stop = cut ]; then slate cut >> log; else kill -$stop $wrapper; fi
  wait $wrapper
  test "$(zcat stage/$stop/T001/camera.1/clip.gz)" = 'the last frame'
done

# Notes each signal in the file $1, and ends after $2 tenths of a second.
cat > listener <<'END'
#!/bin/sh
ulimit -c 0
for kind in INT TERM HUP QUIT; do trap "echo $kind >> $1" $kind; done
ticks=$(seq "$2")
echo up > "$1"
for _ in $ticks; do sleep 0.1; done
echo finished >> "$1"
END
chmod +x listener
heard() { test "$(xargs < "$1")" = "$2" || { echo "$1 has $(xargs < "$1"), and not $2"; exit 1; }; }

echo "Processes that outlast a stopped recorder have time to finish, and only its group is signaled."
crew=
for signal in INT TERM HUP QUIT; do
  start $signal -- sh -c \
    "ulimit -c 0; setsid -f ./listener outside.$signal 120; ./listener inside.$signal 120; :"
  crew="$crew $wrapper"
  eventually test -s inside.$signal -a -s outside.$signal
  kill -$signal $wrapper
done

echo "With no stop, they get SIGTERM at once, wherever they are, and are killed 10 s later."
began=$(date +%s)
expect_exit 7 slate roll litter -- sh -c 'setsid -f ./listener outside 400; ./listener inside 400 &
  until [ -s inside ] && [ -s outside ]; do sleep 0.05; done; exit 7'
test $(($(date +%s) - began)) -ge 10
heard inside 'up TERM'
heard outside 'up TERM'

for one in $crew; do wait "$one" || true; done
for signal in INT TERM HUP QUIT; do
  heard inside.$signal "up $signal finished"
  heard outside.$signal 'up finished'
done
