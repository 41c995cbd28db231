#!/bin/sh
# The built program's exact answers, in cases that the owner gave.
. "$(dirname "$0")/helpers.sh"

# Runs a slate command, which has to exit with $1 and print what's on standard input. Its errors are
# left in `log`.
answers() {
  cat > expected
  : > log
  status=$1
  shift
  expect_exit "$status" slate "$@" > printed
  diff expected printed
}

scene "A saved stage has its sheets, and goes on with its numbers."
mkdir -p stage/.slate stage/13/T001/sound.1
touch stage/.slate/lock stage/13/T001/sound.1/f
for part in camera.1 sound.1 sound.2 sound.3; do
  mkdir -p stage/12A/T003/$part
  echo x > stage/12A/T003/$part/f
done
cat > stage/.slate/stage.json <<'END'
{"setup":{"required":["camera","sound"],"window":2000},"shot":"13","takes":[
{"label":{"shot":"12A","number":3},"setup":{"required":["camera","sound"],"window":2000},
"stragglers":[],
"opened":{"date":"2027-01-07T10:01:00.250Z","boot":"a","uptime":60000},"parts":[
{"recorder":"camera","arrived":"2027-01-07T10:01:00.250Z","progress":{"state":{"stopped":143},
"recorded":{"from":"2027-01-07T10:01:00.250Z","to":"2027-01-07T10:01:08.250Z"},
"was_suspended":false,"unseen":[{"from":"2027-01-07T10:01:01.250Z","to":"2027-01-07T10:01:04.250Z"}]}},
{"recorder":"sound","arrived":"2027-01-07T10:01:00.350Z","progress":{"state":"lost",
"recorded":{"from":"2027-01-07T10:01:00.350Z","to":"2027-01-07T10:01:02.250Z"},
"was_suspended":false,"unseen":[]}},
{"recorder":"witness","arrived":"2027-01-07T10:01:00.450Z","progress":{"state":{"stopped":0},
"recorded":{"from":"2027-01-07T10:01:00.450Z","to":"2027-01-07T10:01:00.850Z"},
"was_suspended":true,"unseen":[]}},
{"recorder":"sound","arrived":"2027-01-07T10:01:05.250Z","progress":{"state":{"stopped":0},
"recorded":{"from":"2027-01-07T10:01:05.250Z","to":"2027-01-07T10:01:08.250Z"},
"was_suspended":false,"unseen":[]},"skipped":1}],
"closed":"2027-01-07T10:01:08.250Z"},
{"label":{"shot":"13","number":1},"setup":{"required":["camera","sound"],"window":2000},
"stragglers":[{"recorder":"camera","finishing":{"shot":"12A","number":3}}],
"opened":{"date":"2027-01-07T10:02:00.250Z","boot":"a","uptime":120000},"parts":[
{"recorder":"sound","arrived":"2027-01-07T10:02:00.250Z","progress":{"state":{"stopped":0},
"recorded":{"from":"2027-01-07T10:02:00.250Z","to":"2027-01-07T10:02:05.250Z"},
"was_suspended":false,"unseen":[]}}]}]}
END
answers 0 sheet 12A_T003 <<'END'
12A_T003  complete  2027-01-07T10:01:00.250Z
  cut: 8.000s
  common: 0.100s to 1.000s (0.900s)
  common: 5.000s to 8.000s (3.000s)
  camera part 1: 0.000s to 8.000s, stopped with code 143, unseen 1.000s to 4.000s
    12A/T003/camera.1/f  2 bytes
  sound part 1: 0.100s to 2.000s, lost its wrapper
    12A/T003/sound.1/f  2 bytes
  sound part 3: 5.000s to 8.000s, stopped
    12A/T003/sound.3/f  2 bytes
  witness part 1: 0.200s to 0.600s, stopped, was suspended, not required
END
answers 0 sheet 13 <<'END'
13_T001  incomplete  2027-01-07T10:02:00.250Z
  common: none
  missing: camera (was still finishing 12A_T003)
  missing: sound (nothing recorded)
  sound part 1: 0.000s to 5.000s, stopped
    13/T001/sound.1/f  0 bytes
END
answers 1 shot 12A --next 2 < /dev/null
grep -q 12A_T003 log
answers 0 roll camera -- echo '{take}' '{shot}' '{number}.{part}' '{other}' <<'END'
13_T002 13 2.1 {other}
END
answers 127 roll sound ./absent < /dev/null
grep -q absent log

scene "Nothing rolls on a damaged record."
slate setup camera
printf '{' > stage/.slate/stage.json
answers 125 roll camera echo ran < /dev/null
grep -q damaged log

scene "While the camera rolls, a sound recorder that has finished only gets back in by --rejoin."
slate setup camera sound --window 1h
slate shot 12A
answers 0 roll camera -- sh -c '/proc/$PPID/exe stage roll sound true
  /proc/$PPID/exe stage roll --rejoin sound printenv SLATE_TAKE SLATE_PART
  /proc/$PPID/exe stage roll sound printenv SLATE_TAKE SLATE_PART' <<'END'
12A_T001
2
12A_T002
1
END

scene "cut --wait runs out of time for a recorder that ignores the cut."
slate setup camera sound --window 1h
slate shot 12A
answers 0 roll camera -- sh -c 'trap "" TERM; /proc/$PPID/exe stage cut --wait 300ms; echo $?' <<'END'
12A_T001 finishing
  waiting for: camera part 1
4
END
