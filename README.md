# slate

On a virtual production stage, separate programs record the camera's motion, the background screens and the sound. slate gets them to agree on one name for what they're recording, even though each is started by itself. It stops them all when you call cut, and tells you whether anyone was missing. It runs on Linux, and there's no daemon.

## Words
- A **recorder** is one of your own recording programs. You give it a name, such as `camera`.
- A **stage** is the folder that the recorders share. Their files go there.
- A **shot** is what you're filming, such as `12A`.
- A **take** is one attempt at a shot, such as `12A_T001`.
- A **part** is one run of one recorder in a take. A recorder that restarts adds another part.
- A **wrapper** is the `slate` process that starts a recorder, tells it where to write and watches it.
- The **record** is the file in which slate keeps the stage's takes. It's .slate/stage.json in that folder.

The first wrapper to start opens a take. The others join it if they start within the **window**, which is 2 seconds unless you change it.

## Running a take
Build slate with `stet build`, and put tmp/main on your PATH as `slate`. Then paste this into a shell, in an empty folder. Its two recorders each write a file, and wait to be stopped.

```sh
slate stage setup camera sound
slate stage shot 12A
slate stage roll camera -- sh -c 'echo frames > "$SLATE_FILE.mov"; exec sleep 60' &
slate stage roll sound -- sh -c 'echo samples > "$SLATE_FILE.wav"; exec sleep 60' &
sleep 3
slate stage cut --wait 10s
slate stage sheet
```

`setup` makes the folder `stage`, and says which recorders are **required**. Each `roll` is a wrapper, and says which take it's in. `cut --wait` stops both recorders and prints the first line below. The rest is the take's **sheet**, and your times will differ.

```text
12A_T001 complete
12A_T001  complete  2027-01-08T10:01:00.250Z
  cut: 3.002s
  common: 0.006s to 3.002s (2.996s)
  camera part 1: 0.004s to 3.002s, stopped with code 143
    12A/T001/camera.1/12A_T001_camera_p1.mov  7 bytes
  sound part 1: 0.006s to 3.002s, stopped with code 143
    12A/T001/sound.1/12A_T001_sound_p1.wav  8 bytes
```

Times are in seconds since the take opened, and code 143 means that SIGTERM ended the recorder. The take is **complete** because all its parts have ended, and there's a common stretch in which every required recorder was recording. If one never started, started too late or wrote nothing, it gets a `missing:` line, and the take is incomplete. Roll again, and you get 12A_T002.

## Commands
| `slate STAGE …` | What it does |
|-|-|
| `setup RECORDER... [--window 2s]` | It makes the folder a stage. Run it again to change the setup for later takes. |
| `shot [NAME [--next NUMBER]]` | It names the shot for later takes, or prints its name. `--next` numbers that shot's next take. |
| `roll [--rejoin] [--cut-signal TERM] RECORDER -- PROGRAM [ARGUMENT...]` | It runs a recorder in its take. `--rejoin` says that this is a restart. Ctrl-C stops just this recorder. |
| `cut [TAKE] [--wait DURATION]` | It closes that take, or else the newest, and stops its recorders. |
| `sheet [SHOT or TAKE]` | It prints sheets. A take is `rolling`, `finishing`, `complete` or `incomplete`. |

`roll` exits with its recorder's code, or with 125 if slate failed, 126 if the program can't run and 127 if it's missing. The other commands exit with 1 if they fail, or with 101 if their output can't be written. A wrong command line gives 2.

A recorder has to write its files in its part's folder. slate fills in these words in its arguments, and sets these variables. In a `sh -c` line use the variables, since the words aren't quoted.

| Word | Variable | Example |
|-|-|-|
| `{file}` | `SLATE_FILE` | /…/12A/T001/sound.1/12A_T001_sound_p1, to which you add an extension |
| `{dir}` | `SLATE_DIR` | /…/12A/T001/sound.1 |
| `{take}` | `SLATE_TAKE` | 12A_T001 |
| `{shot}`, `{number}`, `{part}` | `SLATE_SHOT`, `SLATE_NUMBER`, `SLATE_PART` | 12A, 1, 1 |

## What's proved, and what's only tested
slate is written in Stet, whose compiler can prove that a rule holds for every input. The proofs take the record, the clocks, the files that were found and what each wrapper sees as given. They assume that only slate changes the record, and that a stage isn't replaced just as a command lists or makes its takes' folders.

- **Recorders that start together get the same take.** That's proved unless the first uses `--rejoin`, or something comes between them: a cut, a recorder in that take stopping or ending, or a later start that opens the next take. Every start is proved to follow the table under "Who belongs together".
- **A take's number isn't used again,** so long as the record or the shot's folder still has it. A number from `--next` goes to that shot's next take if it's still higher than those, and affects no other shot. That a whole command, such as `setup`, leaves that number waiting is only tested.
- **No command renames or drops a take** or its parts, or saves over a record that it couldn't read.
- **A restart gets a higher part number** than that recorder's parts in the record, and so another folder. No recorder starts until its part and its folder are on disk. Passing over folders that the record has lost is only tested.
- **A take is only called complete if it is,** both on its sheet and by `cut --wait`, and the sheet names exactly those who are missing. A gap of more than 2 s in a wrapper's checks never counts for its part. Finding the files, and the other lines that those commands print, are only tested.
- **A cut is final.** It's on disk before `cut` prints anything. Nobody joins that take afterward, and no later time counts. A wrapper sends the cut's signal at most once, and only to its recorder's process group. It's only tested that `cut` finds the take that you named, and that the signal is sent promptly, and never without a cut.

Most of slate's dealings with Linux are only tested. Those include reading the command line, measuring time, noticing that a process has died, ending leftover processes, using a terminal, and following a stage that moves. Races for the lock, kills, power cuts and failing disks are simulated. Scripts also run real processes, including 50 recorders at once.

Sharing a stage between users or machines is neither proved nor tested. Machines need a file system with working `flock`, and clocks that agree to well within the window.

## The fine print
NOTES.md has the rules that must always hold, and some smaller ones.

### What counts as recorded
A part's time runs from its recorder's start until that exits, is told to stop or is first suspended, or until the cut. It only counts if the part has a file that isn't empty. A recorder that isn't required may join a take, but has no say in whether it's complete.

A wrapper checks on its recorder as it starts, and then every 200 ms. If two checks are more than 2 s apart, as when the machine sleeps, the time between them doesn't count. The part carries on, and its line on the sheet ends with the gap, as in `unseen 0.402s to 5.070s`.

- Any file that isn't empty counts as a recording, even an error log.
- slate can't see a recorder's own warm-up.
- A pause of 2 s or less counts as recorded. A longer one doesn't, even if only the wrapper was held up, as by a slow disk or Ctrl-Z.
- For `sh -c`, the recorder is the shell. If a program inside it is suspended, you get a warning, but the time still counts.

### Calling cut
`cut` **closes** a take, even one with nothing running, prints `12A_T003 cut`, and waits for no recorder. It fails if there's no such take. Cutting a closed take again changes nothing. The parts that were running show as stopped, whatever their exit codes.

Each wrapper watches the record, so it doesn't matter which user started it. Within a second, or when it can if it's held up, it sends its recorder one signal. That's SIGTERM, unless its `--cut-signal` is `INT`, `HUP` or `QUIT`. A recorder that has already been told to stop gets none.

`--wait` takes a time from 1ms to 24h, and waits that long at most for the take's parts to end. Other commands and the next take can go ahead. If time runs out or you interrupt it, the take stays closed and the recorders go on finishing.

| It prints | Exit |
|-|-|
| `12A_T003 complete` | 0 |
| `12A_T003 incomplete`, and the sheet's `missing:` lines | 3 |
| `12A_T003 finishing`, and a `waiting for:` line for each part that hasn't ended | 4 |

### Stopping a recorder
A wrapper passes on SIGINT, SIGTERM, SIGHUP and SIGQUIT. Like a cut's signal, they only reach the recorder's process group, so an encoder in a session of its own gets to finish its file. The recorder may take as long as it needs to exit.

Processes that outlast the recorder get SIGTERM, in any group or session, and SIGKILL 10 s later. If the recorder had been signaled, they first have 60 s from its exit. The part lasts until they've gone, though their time doesn't count.

- A script should `exec` a program that needs more than 60 s to finish.
- If a wrapper is killed, all of its recorder's processes get SIGTERM at once, even an encoder, and have 10 s to end.
- If a wrapper is killed, `cut --wait` can say `complete` while its recorder is still writing.
- A wrapper that another recorder launched may be ended as a leftover, even if it's in another take. If it's in that recorder's process group, it may pass on a second signal.

### Who belongs together
When nobody calls cut, slate has to guess whether a start is a restart or the next take, so the required recorders vote. A recorder was **stopped on purpose** if its wrapper was signaled, or if it exited with 0. A take is **voted over** once some required recorders were stopped on purpose, and they're at least as many as those still recording. Unlike a cut, the vote stops nobody, and can be undone.

A recorder with several parts is recording if any of them is. Otherwise a stop of any part counts, unless one that started later ran at least as far.

Starts, stops and cuts are judged in the order that they reach the record. The first row that fits decides.

| Row | A recorder starts | It |
|-|-|-|
| 1 | after the newest take was closed | opens the next take |
| 2 | within the window of that take, and isn't in it yet | joins it, and rolls it afresh if it was voted over |
| 3 | with `--rejoin`, while anyone is recording that take | adds a part to it |
| 4 | after that take was voted over | opens the next take |
| 5 | within the window of any start in that take | adds a part to it |
| 6 | before any one of that take's starts, and reaches the record while anyone is recording it | adds a part to it |
| 7 | while a required recorder is recording that take, and it isn't | adds a part to it |
| 8 | at any other time | opens the next take |

The guess can be wrong:
- With two required recorders, stopping one on purpose gets the take voted over, so its restart needs `--rejoin`. That's so even if the stop was of its second run, and its first run then crashes.
- Recorders that are finishing with no signal to their wrappers look as if they're recording. If most are, the take isn't voted over, and the next start adds a part to it.
- A recorder that has exited looks as if it's recording until its leftover processes have gone. A restart in those 10 s or so needs `--rejoin`.
- A recorder that isn't required keeps a take open if it keeps restarting. If the others fail and start again meanwhile, two performances can show as one complete take.
- Only the newest take can be joined. So a start that's held up is split from the others if one from after its window overtakes it and opens the next take.
- A start that's held up for longer than the window opens the next take if nobody is recording the newest, as when its only recorder has just crashed.

### Rolling a take afresh
Say that the camera starts and is stopped at once, and then the sound starts within the window. The sound **rolls the take afresh**, so that the false start doesn't split the crew. Any recorder can do that, required or not. Earlier stops lose their vote, and the window runs again from that start. The take keeps its name, setup and earlier parts, and its times still count from its opening.

### Missing the roll
A recorder has **missed the roll** if its first part starts more than a window after the first required start to reach the record. Its files are kept with the take, but if it's required, it's listed as missing. Nobody is late until a required recorder has started, or while the window for joining still runs.

After a fresh roll, slate goes by the first required start from then on, unless that one was held up and would leave less time. If the start that rolled afresh was held up, or shares its millisecond with another, finding it in the record is only tested.

### Take numbers
A new take is numbered past every take of its shot that's in the record or has a folder. If you delete both, nothing remembers the number, and it's given out again.

To match the clapperboard, run `slate stage shot 12A --next 7`, with a number from 1 to 9999. The number waits until a take opens in 12A, or another `--next` for 12A replaces it. Later takes count on from there. Numbers that are passed over get no sheet and no folder.

- `--next` fails unless the number is higher than every take of that shot. Once T070 has opened, the shot can't go back to 7.
- If a folder with the waiting number, or a higher one, appears first, the take is numbered past that folder, and the waiting number is dropped.
- A plain file named like T1430 in a shot's folder uses up that number, just as a folder would.
- Earlier versions of slate refuse a record while a number is waiting in it, so upgrade all of a stage's wrappers before you use `--next`.

### Part numbers
A part is numbered past all of its recorder's parts in that take, in the record or as folders. So if you put an older record back during a take, a restart overwrites nothing. A part that the record has lost keeps its files, but isn't on the sheet, and its time doesn't count. Once a part has passed over a number, earlier versions of slate refuse the record.

### The stage's folder
`sheet` and a bare `shot` only read, so they work on a read-only copy, even one without STAGE/.slate/lock. A folder with no record is refused.

- Leave STAGE/.slate/lock and STAGE/.slate/live alone while anything runs.
- `shot` refuses a name if STAGE/NAME is a file, or a link that doesn't lead to a folder in STAGE.
- A link for a shot should be relative. If STAGE is the link `today`, and the shot is an absolute link through `today`, `shot` accepts it but `roll` fails.
- A shot that's moved out of the stage and linked back makes a bare `sheet` fail.
- `setup`, `shot NAME` and `cut` can exit with 1 with their change made, if the save's last sync fails.
- If `--next` fails, the shot's name and any waiting number stay as they were, unless that sync fails and the disk then won't take the old record back. slate says so if it can still read the record.

### If a stage moves
A wrapper stays with the stage that it joined, even if STAGE is a link that's then pointed elsewhere. It never changes another stage, even a new one at the same path.

If the folder itself is renamed, the wrapper warns once, and a cut at the new path still stops it. If the record is deleted, it warns once and records on until you signal it. A recorder's own paths can't follow a rename, so a file that it opens afterward fails, or lands in whatever is at the old path.

### At a terminal
A recorder may print, draw on the terminal and change its modes, but a read of /dev/tty fails. Ctrl-C goes to the wrapper, which passes it on. If the recorder turns that key off, as raw mode does, a wrapper in the foreground turns it on again within 200 ms. If the recorder, or a process that it started, is suspended, the wrapper says so once on standard error.

- The recorder is started with SIGTTIN and SIGTTOU ignored. A program that undoes that, as `timeout` does for its command, can still be suspended by the terminal.
- After `stty tostop`, a wrapper that's in the background is itself suspended when it prints. Send its standard error to a file.

### Speed
Each start rewrites the record. That took about 10 ms with 1,000 takes, and 55 ms with 10,000. Each running wrapper reads it again when it changes. With 10,000 takes, a cut reached 50 recorders in 0.5 s.

## Changing slate
Start with src/stage.stet, which has the rules for joining and numbering takes. `stet prove --list-claims` lists exactly what's proved. The tests in src/scenes/ run slate on a simulated machine, with a file for each group of rules, and the scripts in test/ run the built program.

Check a change with `stet prove --thorough` and `stet test --thorough --scripts`, which needs Python. slow/leftovers.sh takes 70 s, and is run by hand.
