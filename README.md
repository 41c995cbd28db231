# slate

Lets camera, tracking and sound recorders that are started separately agree on one take name. Start each one through `slate STAGE roll`, where STAGE is a folder that they share. The first opens a take, and the others join it. There's no daemon. It runs on Linux.

Build it with `stet build`, and put tmp/main on your PATH as `slate`. Then:

    slate stage setup camera sound --window 2s
    slate stage shot 12A
    slate stage roll camera -- sh -c 'echo frames > "$SLATE_FILE.mov"; sleep 3' &
    slate stage roll sound -- sh -c 'echo samples > "$SLATE_FILE.wav"; sleep 2' &
    wait
    slate stage sheet

The sheet's times are seconds since the take opened:

    12A_T001  complete  2027-01-07T21:22:19.180Z
      common: 0.004s to 2.006s (2.002s)
      camera part 1: 0.003s to 3.005s, stopped
        12A/T001/camera.1/12A_T001_camera_p1.mov  7 bytes
      sound part 1: 0.004s to 2.006s, stopped
        12A/T001/sound.1/12A_T001_sound_p1.wav  8 bytes

## Commands
| `slate STAGE …` | |
|-|-|
| `setup RECORDER... [--window 2s]` | Makes the folder a stage, and says who a complete take needs. Run it again to change that for later takes. |
| `shot [NAME [--next NUMBER]]` | Names the shot for later takes, or prints its name. With `--next`, that shot's next take gets that number. It refuses a name if STAGE/NAME is a file, or a link that doesn't lead to a folder in STAGE. |
| `roll [--rejoin] [--cut-signal TERM] RECORDER -- PROGRAM [ARGUMENT...]` | Runs a recorder in its take. Stop it with `cut`, or with Ctrl-C or SIGTERM to the wrapper, which passes that on. |
| `cut [TAKE] [--wait DURATION]` | Closes that take, or else the newest, and stops its recorders. With `--wait`, it says whether you got the take. |
| `sheet [SHOT or TAKE]` | Prints take sheets. A take is `rolling`, `finishing`, `complete` or `incomplete`. |

`roll` exits with its recorder's code, or with 125 if slate failed, 126 if the program can't run and 127 if it's missing. The other commands exit with 1 if they fail, or with 101 if their output can't be written. A wrong command line gives 2.

`sheet` and a bare `shot` only read, so they work on a read-only copy, even one without STAGE/.slate/lock. A folder with no record is refused.

A recorder has to write its files in its part's folder. It's told where in its arguments and in its environment. In a `sh -c` line use the variables, since the words aren't quoted.

| Word | Variable | Example |
|-|-|-|
| `{file}` | `SLATE_FILE` | /…/12A/T001/sound.1/12A_T001_sound_p1, to which you add an extension |
| `{dir}` | `SLATE_DIR` | /…/12A/T001/sound.1 |
| `{take}` | `SLATE_TAKE` | 12A_T001 |
| `{shot}`, `{number}`, `{part}` | `SLATE_SHOT`, `SLATE_NUMBER`, `SLATE_PART` | 12A, 1, 1 |

## Calling cut
`cut` *closes* a take, even one with nothing running, prints `12A_T003 cut`, and waits for no recorder. If there's no such take, or the cut can't be saved, it exits with 1. Closing is final: the take accepts nobody, and cutting it again changes nothing.

Each wrapper watches the record, so it doesn't matter which user started it. Within a second, or when it can if it's held up, it sends one signal to its recorder's process group. That's SIGTERM, unless its `--cut-signal` is `INT`, `HUP` or `QUIT`. A recorder that's already stopping gets none. It may take as long as it needs to exit.

The sheet gets a line such as `  cut: 8.000s` under its heading. The parts that were running are stopped on purpose, whatever their exit codes. Their time ends at the cut, or earlier if their wrappers were frozen or killed.

With `--wait`, from 1ms to 24h, it waits that long at most for the take's parts to end, while other commands and the next take go ahead. If time runs out or you interrupt it, the take stays closed and the recorders go on finishing.

| It prints | Exit |
|-|-|
| `12A_T003 complete` | 0 |
| `12A_T003 incomplete`, and the sheet's `missing:` lines | 3 |
| `12A_T003 finishing`, and a line such as `  waiting for: sound part 1` for each part that hasn't ended | 4 |

## Stopping a recorder
A cut's signal, like any that the wrapper passes on, only reaches the recorder's process group. So an encoder in a session of its own gets to finish its file.

Processes that outlast the recorder are ended, in any group or session, and the part lasts until they've gone. If the recorder had been signaled, they first have 60 s from its exit, as a program inside `sh -c` needs. Then they get SIGTERM, and SIGKILL 10 s later. That has limits:
- A script should `exec` a program that needs more than 60 s to finish.
- If a wrapper is killed, all of its recorder's processes get SIGTERM at once, even an encoder.
- A wrapper that another recorder launched may be ended that way too, even if it's in another take. If it's in that recorder's process group, it may pass on a second signal.

## At a terminal
A recorder may print, draw on the terminal and change its modes, but it doesn't get the keyboard: a read of /dev/tty fails. Ctrl-C goes to the wrapper, which passes it on. If the recorder turns that key off, as raw mode does, a wrapper in the foreground turns it on again within 200 ms. If the recorder, or a process that it started, is suspended, the wrapper says so once on standard error. There are limits:
- The recorder is started with SIGTTIN and SIGTTOU ignored. A program that undoes that, as `timeout` does for its command, can still be suspended by the terminal.
- After `stty tostop`, a wrapper that's in the background is itself suspended when it prints, as any job is. Send its standard error to a file.

## Who belongs together
If the newest take is closed, the next start opens the next take. Cuts and starts are judged in the order that they reach the record. Where nobody calls `cut`, slate has to work out where a take ended.

A recorder is *stopped on purpose* if its wrapper is signaled, or if it exits with 0. A take is *voted over* once some required recorders were stopped on purpose, and they're at least as many as those still recording. A recorder with several parts is recording if any of them is. Otherwise a stop of any part counts, unless one that started later ran at least as far, by the sheet's times. The first row that fits decides.

| Row | A recorder starts | It |
|-|-|-|
| 1 | after the newest take was closed | opens the next take |
| 2 | within the window of the newest take, and isn't in it yet | joins that take, and rolls it afresh if it was voted over |
| 3 | with `--rejoin`, while anyone is recording that take | adds a part to it |
| 4 | after that take was voted over | opens the next take |
| 5 | within the window of any start in that take | adds a part to it |
| 6 | before any one of that take's starts, and reaches the record while anyone is recording it | adds a part to it |
| 7 | while a required recorder is recording that take, and it isn't | adds a part to it |
| 8 | at any other time | opens the next take |

### Rolling a take afresh
A take is *rolled afresh* so that a false start doesn't split the crew. Any recorder can do it, required or not. Stops from before its start no longer have a vote, and the window for joining runs again from that start. The take keeps its name, setup and earlier parts, and the sheet's times still count from its opening.

The *roll* closes one window after the take's first start by a required recorder, which is the first to reach the record. If the take was rolled afresh, that's the first such start from its latest fresh roll on, unless that one was held up, and would close it sooner. Until there's one, nobody is late, and the roll never closes before the window for joining does. A recorder whose first part began after it closed has missed the roll. Its files are kept with the take, but it's listed as missing.

These rules have limits:
- With two required recorders, stopping one on purpose gets the take voted over. So a deliberate restart needs `--rejoin`, or it opens the next take.
- Recorders that are finishing with no signal to their wrappers look as if they're recording. If most are, the take isn't voted over, and the next start adds a part to it.
- A recorder that has exited also looks as if it's recording, until the processes that it left have gone. A restart in those 10 s or so needs `--rejoin`.
- If a recorder's second run is stopped on purpose, and its first then crashes, it counts as stopped. With two required recorders, its restart needs `--rejoin`.
- A recorder that isn't required, such as a witness, keeps a take open if it keeps restarting. If the crew fails and starts again meanwhile, two performances can show as one complete take.
- Only the newest take can be joined. So if a start is held up, and one from after its window overtakes it and opens the next take, it's split from those that it started with.
- A start that was held up for longer than the window opens the next take if nobody is recording the newest, as when its only recorder has just crashed.

## Unseen time
A wrapper checks on its recorder every 200 ms, and the recorder's start counts as a check. When more than 2 s pass between two checks that see it alive, as in a paused container or while the machine sleeps, the time between them isn't credited. Credit resumes at the later check. The part keeps its start, end, state and vote, and its line on the sheet ends with each gap:

    camera part 1: 0.002s to 6.075s, stopped, unseen 0.402s to 5.070s

That has two limits:
- A shorter pause counts as recorded.
- A longer one doesn't, even if only the wrapper was held up, as by a slow disk or Ctrl-Z.

## If a stage moves
A wrapper stays with the stage that it joined, hears its cut and is credited there, even if STAGE is a link that's then pointed elsewhere. It never changes another stage, even a new one at the same path.

If the folder itself is renamed, the wrapper warns once that it can't hear a cut at the old path, and a cut at the new one still stops it. If the record is deleted, it warns once and records on until you signal it. A recorder's own paths can't follow a rename, so a file that it opens afterward fails, or lands in whatever is at the old path.

## Take numbers
A new take is numbered past every take of its shot that's in the record, STAGE/.slate/stage.json, or that has a folder. So either can be deleted. If both are, nothing remembers the number: with the record and the shot's folder gone, a new `setup` gives out T001 again.

To match the clapperboard, run `slate stage shot 12A --next 7`, with a number from 1 to 9999. The next take that opens in 12A is T007, and later ones count on from there. Numbers that are passed over get no sheet and no folder. Each shot's number waits in the record until a take opens there, and until then another `--next` replaces it.

No number is used twice, so:
- `--next` exits with 1 unless the number is higher than every take of that shot, in the record or as a folder. Once T070 has opened, the shot can't go back to 7.
- If a folder with the waiting number, or a higher one, appears before the take opens, the take is numbered past that folder.

If `--next` fails, the shot's name and any waiting number stay as they were. The exception is a disk that fails at the very end of the save, and then won't take the old record back. slate says so if it can still read the record.

Earlier versions of slate refuse a record while a number is waiting in it, so upgrade all of a stage's wrappers before you use `--next`.

## Part numbers
A part is numbered past all of its recorder's parts in that take, in the record or as folders. So if you put an older record back during a take, a restart overwrites nothing. A part that the record has lost keeps its files, but gets no line on the sheet and no credit. Once a part has passed over a number, earlier versions of slate refuse the record.

## What's proved
The proofs take the record, the clocks and what each wrapper sees as given. They assume that only slate changes the record, and that a stage's folder isn't replaced just as a command lists or makes its takes' folders. A *recorder* here is the program that its wrapper started. For `sh -c` that's the shell, so a program that's suspended inside it gets a warning, but its part keeps its credit.

**Who belongs together,** in a take that isn't closed.
- A take is voted over exactly when the rule above says so. A part counts as stopped on purpose exactly when its wrapper has noted a signal or an exit with 0, even if that wrapper is then killed. Checking on a wrapper never undoes a stop that's in the record.
- If a recorder starts without `--rejoin`, all who then start within the window of it get its take, whatever went before. The window is the one that the take opened with, and a new shot, next number, setup or take folder makes no difference. That lasts until the take is closed, the record gets news of a stop or an end in it, or a start from after that window opens the next take. A start that began earlier gets that take too, however long it was held up.
- A recorder that starts within the newest take's window, and isn't in it yet, joins it. If the take was voted over, then it no longer is, its window runs again, and exactly the parts that had been stopped on purpose lose their vote. No other start rolls a take afresh.
- Until the take is voted over, a recorder that starts within the window of any start in the newest take joins it. So does one that began before any of those starts, if anyone is recording it. With `--rejoin`, it joins whenever anyone is recording that take. Once it's voted over, any other start opens the next take, unless it rolls this one afresh.
- Past those windows, and without `--rejoin`, a recorder that began after all of its starts joins the newest take exactly when it isn't voted over, a required recorder is recording it, and this one isn't. So one that isn't required doesn't keep it open by running on.
- A recorder that's still finishing doesn't change which take anyone gets, if it was told to stop or a later take has opened. It doesn't count toward a later take either: a new take has only its opener's part, and a part never moves.

**Calling cut.**
- No command adds a part to a closed take, reopens it, moves its cut or rolls it afresh. A start always gets a take that's open.
- `cut` closes no take but the one that's named, or else the newest, and changes nothing if that's closed already. It prints nothing until the take that it found is closed on disk. That it finds and names the one you asked for is only tested.
- Closing a take makes its running parts stopped on purpose, and leaves the others as they were. From then on, whatever a wrapper reports, no time from the cut on counts, and the cut takes away no credit from before it.
- A wrapper only sees a cut if the record has its own take closed. It sends the cut's signal at most once, and not after it has passed on another. That it does send it, promptly, and only once it has seen the cut, is only tested.
- slate only asks for a signal to go beyond the recorder's process group once it has seen that the recorder has gone. When its leftover processes are ended is only tested. slow/leftovers.sh tries the full 60 s, and is run by hand.
- `cut --wait` prints `complete`, or exits with 0, only if the take that it names is complete by the rule for the sheet, and exits with 3 only if it isn't.

**Names and numbers.**
- A new take's number is higher than any that its shot has used. A number is *used* if the record has it, or if the shot's folder has anything with a name such as T007. The proof doesn't tell a folder from a file. A shot's folder that can't be listed is never taken for an empty one, unless it's missing.
- A new take gets the number that's waiting in its shot, if that's still higher than the used ones. Otherwise, as on a stage where nobody uses `--next`, it gets one more than the highest of them, or 1 if there are none.
- The record accepts a number from `--next` exactly when it's higher than the used ones, and a refusal changes nothing. The command only succeeds once that shot and number are on disk.
- A number waits until a take opens in its shot or `--next` replaces it. That's proved of each kind of change to the record. That a whole command, such as `setup`, keeps the current shot's number is only tested.
- Setting one shot's number changes neither another's waiting number nor the take that a start in another gets.
- No command drops or relabels a take that it loaded, changes its setup or drops its parts, and none saves over a record that it couldn't read. Naming a shot changes no take. A wrapper whose part has ended only saves a record that has its take.
- A start adds a part to the newest take, and changes no earlier part. A restart has a higher part number than that recorder's earlier parts in the record. Parts that differ in take, recorder or number get differently named folders. Given the names in a take's folder, the number that slate picks for a part is one whose folder isn't among them. Listing the right folder, and giving the part that very number, are only tested.
- A wrapper doesn't start its recorder until the record with its new part, and that part's folder, are both on disk. `SLATE_TAKE` and `SLATE_PART` name that part.

**The sheet,** given the files that were found.
- A recorder has made the roll exactly when it started before the roll closed. So one that starts within the window of the first required start has made it, whatever the others did. In a take that was rolled afresh, slate has to work out which start did that. If that start was held up, or shares its millisecond with another, finding it is only tested.
- A take is complete exactly when all its parts have ended, and there's an instant at which every required recorder was recording. That takes a recorder that made the roll, and a part that has a file that isn't empty. The common stretches that slate works out are exactly those instants.
- A sheet that's printed is headed `complete` exactly when its take is. Its `missing:` lines name exactly the required recorders for which no instant counts. No file's name can add a line to it.
- A part's time begins at its recorder's start, and stops growing once its wrapper notes a stop, an exit or a suspension. It ends at most 600 ms after the wrapper last saw the recorder alive.
- While a part's time is growing, a gap is noted exactly when two checks are more than 2 s apart. The part gets no credit for it, so it's only in a common stretch if that recorder isn't required, or another of its parts covered the time.

**Reading.** Loading a stage for `sheet` or a bare `shot`, and printing its sheets, write no file. They only say that a folder isn't a stage if it has no record.

## What's only tested
- Measuring time and putting it on a take's clock, noticing that a recorder or its wrapper has died, getting that news into the record, and passing on signals. That includes giving no credit for a recorder's leftover processes, and keeping a stop that comes with the exit or on a full disk.
- How long `cut --wait` waits, and the lines that it prints about who's missing or finishing. That a cut outlasts a kill or a power cut is simulated. No test runs wrappers as different users.
- That `--next` puts the old record back if its save fails, and that its number outlasts a kill or a power cut. Those are simulated. That numbers which are passed over get no sheet and no folder.
- That a command stays with its stage when a link is changed or a folder is renamed, and that a wrapper warns when it can't hear a cut.
- That a part is numbered past every folder of its recorder's, and that no part gets the time of one that the record has lost.
- What happens at a terminal, and the warning of a suspension. test/terminal.py tries those at a real prompt, and needs Python.
- Reading the command line, refusing a shot that can't have a folder, and telling a recorder its other variables and its words.
- Finding a part's files, choosing which sheets to print, and the rest of the sheet: its times, cut, parts, gaps, files and reasons, and telling `rolling` from `finishing`.
- That the lock keeps wrappers apart and isn't held while a recorder runs, and that the record holds up when wrappers race, are killed or lose power, and when the disk fails. Those are simulated. test/run.sh uses real processes, including 50 that start at once, and 50 that one cut stops.

Sharing the folder between machines is neither proved nor tested. It needs a file system with working `flock`, and clocks that agree to well within the window.

Each start rewrites the record. That took about 10 ms with 1,000 takes, and 55 ms with 10,000. Each running wrapper reads it again when it changes, to look for a cut. With 10,000 takes, a cut reached 50 recorders in 0.5 s.
