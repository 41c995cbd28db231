#!/bin/sh
# Takes 70 s. Run it in an empty folder, with the built program's full path in $PROGRAM.
. "$(dirname "$0")/../test/helpers.sh"

echo "A program inside sh -c has 60 s after a cut, and then gets SIGTERM and 10 s more."
cat > endless <<'END'
#!/bin/sh
trap 'date +%s >> heard' TERM
echo $$ > "$SLATE_DIR/clip"
while [ $((ticks += 1)) -lt 1200 ]; do sleep 0.1; done
END
printf '#!/bin/sh\n./endless\nexit 9\n' > shell
chmod +x endless shell
slate setup camera
start camera ./shell
is_up untitled/T001/camera.1
began=$(date +%s)
test "$(slate cut --wait 80s)" = 'untitled_T001 complete'
test $(($(date +%s) - began)) -ge 70
test "$(wc -l < heard)" = 2
test $(($(tail -n 1 heard) - began)) -ge 60
expect_exit 143 wait $wrapper
