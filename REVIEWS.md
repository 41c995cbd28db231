# Reviews

Bugs 1, 2, 3, 6 and 7 have been fixed. 4 and 5 are open.

## 2027-01-08, at d0f5ba6
Everything here was seen on the built program, with real processes. The window is 2 s unless it's given.

### Bugs, worst first

**1. A recorder that sets up its terminal is frozen as it starts, and the performance is lost.** Type this at an interactive shell:

    slate stage setup cam
    slate stage roll cam -- sh -c 'stty -echo </dev/tty; echo x > "$SLATE_FILE"; sleep 9'

A Python recorder with a curses level meter does the same, though it only draws on its standard output.
- Right: it records. Both do at the same prompt without slate, even with `</dev/null`. README.md expects a terminal (Ctrl-C), and NOTES.md withholds only standard input. If such a recorder can't be run, the wrapper should say so at once.
- Seen: the wrapper prints `cam is in untitled_T001, part 1` and nothing more, so it looks as if it's recording. No file is written. After a `cut` the sheet has `missing: cam (nothing recorded)` and `cam part 1: 0.005s to 0.007s, stopped with code 143, was suspended`. Ctrl-C didn't end the one that used `curses.wrapper`, which lasted until its terminal was closed.

**2. If the link that names a stage is changed during a take, a cut doesn't stop the recorder, and its time can make another stage's take complete.**

    slate day1 setup cam; slate day2 setup cam; ln -s day1 today
    slate today roll cam -- sh -c 'echo x > "$SLATE_FILE"; exec sleep 10' &
    sleep 1; ln -sfn day2 today; sleep 3
    slate day1 cut --wait 3s

- Right: the recorder is stopped (rule 11), its part runs to the cut at 4 s, and day2 isn't touched. Nothing in day1 was moved or changed.
- Seen: `finishing`, exit 4, and the recorder runs its full 10 s. The sheet then has `cam part 1: 0.003s to 0.607s, lost its wrapper`. The wrapper warns that it can't note progress, but not that it can't hear a cut, as NOTES.md says it will. Renaming the stage's folder does the same.
- Worse, if day2 has a take of the same name. With `cam` and `snd` required on both, I changed the link, rolled a camera of 0.5 s on `today`, and froze that wrapper. Once the camera had exited I rolled `snd`, and then killed the frozen wrapper. The two never overlapped, so the take is incomplete (rule 3). day2's sheet says `complete`, with `common: 1.108s to 3.834s` and `cam part 1: -1.000s to 3.834s`, which is the time of day1's camera.

**3. A restart overwrites an earlier part if an older record is put back during the take.** That's rare, but a backup is the plain way to mend a damaged record.

    slate stage setup cam snd
    slate stage roll snd sleep 3 & sleep 1
    cam() { slate stage roll cam -- sh -c "echo $1 > \$SLATE_FILE; exit 1"; }
    cam one; cp stage/.slate/stage.json backup
    cam two; cp backup stage/.slate/stage.json
    cam three

- Right: the file that holds `two` is kept. Rule 5 says that a restart never overwrites an earlier part, with no exception.
- Seen: the third run is told that it's part 2, and is given the second's folder and file name. That file now holds `three`, and there's no warning.

**4. One shot that's been moved away and linked back hides the sheets of all later takes.** Roll a take in each of the shots A, B and C. Then run `mkdir arch; mv stage/A arch/; ln -s "$PWD/arch/A" stage/A; slate stage sheet`.
- Right: B's and C's sheets are printed, since nothing is wrong with them. A's take is reported, or is incomplete, as NOTES.md says of one whose files are moved away.
- Seen: no sheets, and exit 1, with `access is denied` for A/T001/cam.1. The user is also told to edit package.stet or to use `Path.any_links`.

**5. A plain file is counted as a take's folder, and the shot's numbers jump for good.**

    slate stage setup cam; slate stage shot 12A --next 7
    mkdir stage/12A; echo notes > stage/12A/T1430
    slate stage roll cam true

- Right: 12A_T007. README.md and NOTES.md let only a take in the record or a take's folder overtake a waiting number.
- Seen: 12A_T1431. Even once the file is removed, `--next 8` is refused. It happens without `--next` too: a file named T20270108 made the shot's first take T20270109.

### For the owner to decide
Most of these are limits that README.md or NOTES.md gives. I tried each, and each could hurt a user.

**A take is called complete though a recording is spoiled.**
- A recorder inside `sh -c '…'`, with no `exec`, needed 80 s to close its file. After a cut it got a second SIGTERM at 60 s, and was killed at 70 s. `cut --wait 100s` printed `complete` and exited with 0, and nothing mentioned the kill. NOTES.md gives the limit, but README.md shows `sh -c` and says "It may take as long as it needs to exit". A process that a recorder leaves behind is killed as quietly, after 10 s.
- A camera inside `sh -c '…'` got SIGSTOP before the sound started, and stayed suspended until the cut. The take was complete, with 5 s in common and no `was suspended`. Only the shell is watched.
- A camera that was frozen with its wrapper for just over 1 s made a complete take with a sound run that lay wholly within that pause.
- If a wrapper is killed, `cut --wait` says `complete` at once, though the recorder wrote for 4 s more. A script that then copies the take gets an unfinished file.

**Two performances show as one complete take.**
- Both required recorders are still finishing, with no signal to their wrappers, when the crew starts again.
- A take ends within its window, an extra recorder starts, and then the crew does.
- A witness keeps restarting while the crew fails and starts again. You've accepted this one.

**One performance is split, or called incomplete.**
- The camera fails at 0 s and starts again at 1.8 s, and the sound starts at 2.2 s. They record together for 2.6 s, but the sound has missed the roll.
- One of two required recorders is restarted on purpose without `--rejoin`, and opens the next take. A bare `cut` then closes only that one, and the other recorder runs on. A restart after a crash is split off too, while the crashed run has a process left.

**A cut leaves a recorder running.**
- Its wrapper has passed on a SIGHUP, which the recorder ignored. Its credit ends there, and a later cut sends it nothing.
- Its wrapper is from before `--next`, and a number is waiting in any shot. That version refuses to roll, too.
- The record was deleted during the take. The wrapper gives no warning, and after a new `setup` there's `no take to cut`.

**The numbers stop matching the clapperboard.**
- README.md says that the record "can be deleted". That keeps used numbers safe, but loses every sheet and every waiting number: a shot that was waiting for 20 got T008. With the shot's folder gone too, T001 is used again, which you've accepted.
- After `--next 7`, a mistyped program uses up T007, and `--next 7` is then refused.
- Both open questions in NOTES.md are as it says: there's no way back from T070, and a folder overtakes a waiting number with no warning.

**A command fails, but has taken effect.** When the sync of STAGE/.slate fails, `setup`, a plain `shot NAME` and `cut` exit with 1 and have made their change. `--next` left the shot as it was.

### Also tried, with nothing found
- `--next` with 0, 1, 9999, 10000 and text that isn't a whole number, counting on past 9999, and windows from 1 ms to 24 h, including fractions.
- File names, stage paths and arguments that aren't UTF-8. A file name that looks like a `missing:` line, and pipes and looping links in a part's folder.
- A record that's empty or cut short, links within the stage, a stage inside a stage, a wrapper inside a wrapper, and one piped into another.
- Each cut signal, to a recorder that takes 14 s to finish, run directly, under sh or bash, and in a pipeline. nohup, blocked signals, Ctrl-C, Ctrl-Z, a killed process group, and standard error that's closed or full.
- 120 starts racing with 40 each of `cut`, `--next` and `sheet`. No part was lost, and no name was used twice.
- 50,000 takes, 25,000 parts in one take, and 200,000 files in one part. The slowest command took 2.6 s.

I didn't try several users, several machines or a real power cut.

## 2027-01-08, second review, at 8920a76
The code is as it was for the first review, so I looked where that didn't, and didn't retry its bugs. Everything here was seen on the built program, with real processes. The window is 2 s in each finding.

### Bugs, worst first

**6. A cut also signals processes outside the recorder's process group, which spoils a file in a take that's called complete.** This recorder keeps its encoder in a session of its own, which is the usual way to let an encoder finish after a stop. Save it as cam.py:

    import os, signal, subprocess, time
    stop = []
    for kind in signal.SIGTERM, signal.SIGINT: signal.signal(kind, lambda *_: stop.append(1))
    out = open(os.environ["SLATE_FILE"] + ".gz", "wb")
    encoder = subprocess.Popen(["gzip"], stdin=subprocess.PIPE, stdout=out, start_new_session=True)
    while not stop: encoder.stdin.write(os.urandom(9000)); time.sleep(0.04)
    encoder.communicate()

Then:

    slate stage setup cam
    slate stage roll cam python3 cam.py &
    sleep 3; slate stage cut --wait 5s
    gzip -t stage/untitled/T001/cam.1/*.gz

- Right: the file is whole. README.md and the cut's ticket say that the signal goes to the recorder's process group, and the encoder isn't in it. Without slate, SIGTERM to that group leaves a good file.
- Seen, on every try: the encoder is killed, the end of the recording is lost, and gzip says `unexpected end of file`. `cut --wait` prints `complete`, and it and `roll` both exit with 0. SIGINT to the wrapper spoils the file too.
- It also breaks rule 11. A recorder of T001 launched the next take's wrapper with `setsid slate stage roll …`, which opened T002. `cut untitled_T001` then stopped T002's recorder, with two SIGTERMs. A recorder under `roll cam -- slate stage roll witness …` gets two from one cut as well.

**7. A start that has been waiting for the lock splits two recorders that start together.** The stage is locked for a few seconds, so the camera seems not to start, and the crew goes again:

    slate stage setup cam snd
    r() { slate stage roll $1 -- sh -c "echo $2 \$SLATE_TAKE | tee \$SLATE_FILE; sleep 3" & }
    flock stage/.slate/lock sleep 4 & sleep 0.1
    r cam first; sleep 3; r cam retry; r snd sound; wait

- Right: `retry` and `sound` get the same take (SPEC.md, rule 1). Rule 1 excepts a start that's overtaken by one from outside its window, but `first` began before both. NOTES.md also says that the wait for the lock doesn't make a recorder late.
- Seen, in 4 of 30 tries: `retry` gets T001, and `first` and `sound` get T002. Both takes are incomplete, with `snd (didn't start)` and `snd (missed the roll)`.
- The pair needn't wait at all. I held `first` with SIGSTOP while it waited, and freed the lock. Then I started `retry`, continued `first`, and started `sound`, 0.3 s apart. They were split in the same way, and T002 was dated 4 s before T001.
- README.md's proved rule allows this, since it ends whenever a start from outside the window opens the next take. That's wider than the limit that you accepted.

### For the owner to decide

**A take is called complete with no picture.** Any file that isn't empty counts as a recording.
- A camera couldn't open its device, wrote the error to a log in its folder, and exited with 1 after 2 ms. Its .mov was empty. After 5 s of sound, `cut --wait` printed `complete`.
- A camera wrote nothing, and its take was incomplete. A .DS_Store that was put in its folder afterward made the take complete.

**A recording lands in another take than the crew would expect.**
- The sound crashes in shot A, and the camera runs on. After `shot B --next 7`, the sound starts and then a new camera does. Both get A_T001, part 2, so two shots show as one complete take.
- The only required recorder crashes after 3 s, and is restarted at once with `--rejoin`. It gets T002, with no word that it couldn't rejoin, and both halves are complete takes.
- A script restarts a recorder that fails, as in `slate … roll cam … || slate … roll --rejoin cam …`. A cut makes `roll` exit with 143, so the restart opens the next take and records on. A bare `cut --wait` then reports on that take.
- A bare `cut` is waiting for the lock when the camera starts for the next take. In 14 of 20 tries it closed that new take, which began 2 s after `cut` was typed, and not the old one.

**A recorder gets no chance to close its file, or isn't stopped.**
- Each wrapper has a helper process, which `pidof` finds too if it's given slate's path. If both get SIGKILL, the recorder dies at once, without the SIGTERM and the 10 s that NOTES.md gives. One inside `sh -c` runs on, and no cut reaches it.
- SIGUSR1 to a wrapper kills it. Its recorder needed 12 s to finish, and was killed before it had. So was one that was finishing after a cut when its wrapper got SIGKILL, and that one had a second SIGTERM first. Both takes were complete.
- If the wrapper is started with SIGTERM ignored, as after `trap '' TERM`, a recorder with no handler of its own ignores the cut.

**A good take loses its credit, or its sheet.**
- A recorder that's suspended for just 10 ms gets no credit for the rest of its run.
- If STAGE/.slate/live is removed during a take, `cut --wait` lists both recorders as `nothing recorded`, though they have files and are still finishing. The sheet says the same if the wrappers are killed and their progress files are emptied, as a power cut may leave them.
- I removed STAGE/.slate/lock while `shot B` was held up in a slow sync, as someone might clear a lock that looks stale. A take then rolled, `cut --wait` said `complete`, and `shot C --next 7` exited with 0. When `shot B` went on, the take and the waiting number both vanished from the record, with no warning. README.md doesn't say to leave the lock alone.

### Also tried, with nothing found
- 735 rolls, each with a failed system call or a SIGKILL injected at a different point. None panicked, hung, damaged the record, reused a number or lost a waiting one.
- Recorders whose main thread exits first, that have an odd process name, or that can't be dumped. A wrapper with SIGCHLD ignored, one that's killed while its recorder is suspended, and stop signals to both a wrapper and its helper.
- A recorder's variables, limits, signal mask and priority, against a run without slate. Empty arguments, and ones that look like options.
- Names such as `aux`, `help`, `null` and `T001`, 21 ways to write the stage's path, an empty STAGE or TAKE, and odd values for `--wait` and `--cut-signal`.
- 1,500 sheets while a recorder made, renamed and removed files and folders. Eight loops of `sheet` on 10,000 takes didn't hold up a roll.
- 300 recorders in one take, which `cut --wait` stopped in 0.8 s. A wrapper's memory and open files didn't grow in 84 s.

I didn't try several users, several machines or a real power cut either.
