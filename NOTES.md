# Notes
README.md explains the words that are used here.

## Rules that must always hold
1. Recorders that start within the window of each other get the same take, whichever is first. That holds so long as none uses `--rejoin`, no recorder stops or ends between their starts, their take isn't closed between them, and no start from after that window overtakes one of them and opens the next take. A start that began before them never splits them, if it reaches the record while their take is being recorded, and is neither closed nor voted over.
2. A number is never used twice within a shot, whatever crashes or is deleted, so long as either the record or that take's folder still has it. The owner accepts that limit.
3. A take is called complete, by its sheet and `cut --wait` alike, only if every required recorder covered a common stretch. An unseen gap is never part of one.
4. A take keeps the name and the setup that it opened with, whatever happens to the stage's shot or setup.
5. A recorder that restarts midway adds a part, and is never given a folder that an earlier part has used, so long as the record has that part or its folder is still there.
6. A recorder's time counts only toward the take that it joined, on the stage where it joined. One that's still finishing doesn't hold up the next take, even for a new run of that same recorder.
7. A recorder that isn't required never keeps a take open for more than a window after its latest start, except for `--rejoin`. The owner accepts that one which keeps restarting can merge two performances.
8. A recorder that starts in a take within the window of its first required start has made the roll, whatever the recorders that aren't required did.
9. Reading a stage never needs the right to write to it.
10. Once a take is closed, no part is ever added to it, and no time after the cut counts toward it.
11. A cut stops every running recorder of its take with one signal, and never stops a recorder of another take. The exception is a wrapper that another recorder launched, and the owner accepts that limit.
12. Setting one shot's number never changes the numbers of another shot.
13. No crash undoes a cut once `cut` has printed, or loses a number once `shot NAME --next NUMBER` has exited with 0.

## Other rules that a user would notice

### Names and numbers
- A name of a shot or a recorder is 1 to 100 ASCII letters, digits, `.`, `-` or `_`, and begins with a letter or digit. Case matters.
- The shot is `untitled` until it's named. A shot that comes back goes on with its numbers.
- A take whose recorder couldn't start still uses up its number.
- Only a folder or a link with exactly a part's name, such as camera.2, counts as a part. A file with such a name is only passed over if it's in the way.
- A start that would join a take fails if that take's folder is there but can't be listed.

### Who belongs together
- The window is from 1 ms to 24 h. It should be shorter than a take, since an extra recorder can roll even a complete take afresh, unless that's closed.
- A stop dates from when the wrapper was signaled, so a recorder that was finishing before a fresh roll has no vote when it exits. It counts even if the wrapper is then killed, though the sheet says that the part lost its wrapper.
- A wrapper that's signaled before it starts its recorder just ends. If it had a part by then, that has lost its wrapper, and has no vote.
- The record doesn't say which start rolled a take afresh, so where its times and stops fit several, the first of them counts.
- A recorder that made the roll before a take was rolled afresh has still made it. The exception is one that only made it by an earlier fresh roll, if the latest was by a start that it had overtaken.
- Closing an older take has no effect on who joins the newest.

### The sheet
- A common stretch of any length above zero counts. Times are whole milliseconds, so a shorter run may cover nothing.
- On one machine, a take's times come from the uptime, so setting the date doesn't affect them.
- If a wrapper is killed, its part is credited up to the check before the last. After a power cut it may get no credit.
- An unseen gap belongs to its part, so another part of the same recorder may cover that time. If a part ends, or the cut falls, before any check after a pause, the part ends at the last check before that pause, and has no gap for it.
- A sheet lists the regular files that are there when it's printed, so a take whose files are moved away becomes incomplete.

### Calling cut
- A cut is dated from when it gets the stage's lock, but never before anything that its take already has, even if the date was set back over a reboot.
- A recorder that has joined, but only starts after the cut, has no time on the sheet.
- A part was running at the cut if its wrapper hadn't noted a stop or an end by then. So a crash shows as a stop if a frozen wrapper only learns of it afterward, or if the recorder's leftover processes were still there. A cut doesn't signal those, since they've had SIGTERM already.
- The time for `cut --wait` runs from when the take is closed.

### Running a recorder
- A word is filled in wherever it's in an argument, even in a script's `${file}`.
- A recorder gets the wrapper's standard input, unless that's a terminal.
- A cut's signal, and any that's passed on, is followed by SIGCONT, so that a suspended recorder can act on it.
- At a terminal, a recorder is started through /usr/bin/env, so a script with no #! line runs as it would from a shell. If env has no `--ignore-signal`, or the program's name has `=`, /bin/sh is used, which may drop variables with unusual names.
- A wrapper only keeps Ctrl-C on if it was on when its recorder started, and does so whoever turns it off. It leaves the terminal's other modes as the recorder set them.
- A wrapper misses the suspension of a process that its recorder started if that falls between two checks, or if a thread other than the main one started that process.

### The record and its lock
- Commands wait for the stage's lock for as long as it takes, even past the time for `cut --wait`. The wait doesn't make a recorder late, but a stop that's noted during it counts as before that start.
- A damaged record is reported and never overwritten, and nothing rolls until it's mended or removed.
- A wrapper that can't read the record, or can't find its take there, warns once, keeps recording, and hears of a cut once that's mended. It never saves a record that lacks its take, though it goes on noting its progress in its own folder in .slate/live.
- A full disk doesn't make the wrapper stop a recorder that has started. If it's still full when the part ends, the part is credited until it filled, and the sheet says that it lost its wrapper. A stop still counts, so long as an empty file can be made.
- If a stage's folder is renamed or replaced while a command waits, a `roll` whose recorder hasn't started, `shot NAME`, `sheet` and the verdict of `cut --wait` fail. So do `shot NAME` and `sheet` if their link is changed. `setup` and the cut itself act on the stage that they found.
- Links inside STAGE/.slate aren't followed.
