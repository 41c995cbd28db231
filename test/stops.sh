#!/bin/sh
# Which of a recorder's processes a stop reaches, and what becomes of those that outlast it.
. "$(dirname "$0")/helpers.sh"

slate setup camera

echo "An encoder in its own session gets to finish its file, however the recorder is stopped."
cat > feeder <<'END'
#!/bin/sh
trap 'stopped=1' INT TERM HUP QUIT
ulimit -c 0
mkfifo "frames.$$"
setsid sh -c 'echo $$ > "$SLATE_DIR/clip"; exec gzip' > "$SLATE_DIR/clip.gz" < "frames.$$" &
exec > "frames.$$"
until [ "$stopped" ]; do sleep 0.05; done
echo 'the last frame'
exec >&-
wait
END
chmod +x feeder
for stop in cut INT TERM HUP QUIT; do
  slate shot $stop
  start camera ./feeder
  is_up $stop/T001/camera.1
  if [ $stop = cut ]; then slate cut >> log; else kill -$stop $wrapper; fi
  wait $wrapper
  test "$(zcat stage/$stop/T001/camera.1/clip.gz)" = 'the last frame'
done
