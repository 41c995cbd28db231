# Notes

## Open questions about the spec
- **Should a held-up start also join a take that nobody is recording?** Say that the first of a pair crashes at once, and an old start reaches the record before the second does. The ticket says that such a start never splits a pair, but also that it's judged as before unless someone is recording. We follow the second, so it opens the next take, and the second recorder doesn't get the first's (rules 1 and 17). The alternative is to let it add a part to a take that's over.

## Rules that must always hold
1. Recorders that start within the window of each other get the same take number, whichever is first, so long as no recorder stops or ends between their starts, their take isn't closed between them, none uses `--rejoin`, and none is held up until a start from after that window has overtaken it and opened the next take. If the setup changes, a take keeps the window that it opened with.
2. A number is never used twice within a shot, whatever crashes or is deleted, so long as either the record or that take's folder still has it. The owner accepts that limit.
3. A take is called complete only if every required recorder covered a common stretch, and an unseen gap is never part of one.
4. Changing the shot name never relabels a take that's already rolling.
5. A recorder that restarts midway adds a part, and is never given a folder that an earlier part has used, so long as the record has that part or its folder is still there.
6. A recorder that's still finishing the last take neither holds up the next one nor counts toward it.
7. A recorder that isn't required never keeps a take open for more than a window after its latest start, except for `--rejoin`. So a witness that keeps restarting can keep one open, and merge two performances. The owner accepts that limit.
8. A recorder that starts in a take within the window of its first required start has made the roll, whatever the recorders that aren't required did.
9. Reading a stage never needs the right to write to it.
10. Once a take is closed, no part is ever added to it, and no time after the cut counts toward it. Once `cut` has printed, the take stays closed, whatever crashes.
11. A cut stops every running recorder of its take with one signal, and never stops a recorder of another take. The exception is a wrapper that another recorder launched, and the owner accepts that limit.
12. `cut --wait` says `complete` only if that take's sheet would.
13. Setting one shot's number never changes the numbers of another shot.
14. Once `shot NAME --next NUMBER` has exited with 0, a crash doesn't lose the setting.
15. A stage where nobody uses `--next` is numbered as before.
16. A recorder's time counts only toward the take that it joined, on the stage where it joined.
17. A start that began before two recorders that start together is never what splits them, so long as their take is being recorded, and is neither closed nor cut, when it reaches the record.

## Other rules that a user would notice
- Unless the take is closed, a restart is told from the next take by a vote of the required recorders, which README.md gives with its limits.
- A recorder whose second run is stopped on purpose was stopped, even if its first run then crashes.
- A recorder that has exited counts as running until its leftover processes have gone, though it gets no credit for them.
- The first required start is the first to reach the record, and not the earliest by the clock. So a start that was held up never makes a required recorder late after the fact.
- A recorder that misses the roll still records, and its files go with the take that it joins. But if it's required, it's listed as missing and the take isn't complete.
- A recorder may start while its last run is finishing. The old run stays in the old take, and the new run joins the new one at once.
- A common stretch of any length above zero counts, and the sheet shows the length. Times are whole milliseconds, so a shorter run may cover nothing.
- A recorder that wrote nothing hasn't covered anything.
- A name of a shot or a recorder is 1 to 100 ASCII letters, digits, `.`, `-` or `_`, and begins with a letter or digit. Case matters. The window is from 1 ms to 24 h.
- The shot is `untitled` until it's named. A shot that comes back goes on with its numbers.
- Numbers also skip past any take folder that the shot has, in case the record was lost. A take whose recorder couldn't start still uses up its number.
- A number from `--next`, 1 to 9999, waits in its shot until a take opens there, and later takes count on from it. Only another `--next` for that shot replaces it. A start that joins a take doesn't use it up.
- `--next` has to be above every number that its shot has in the record or as a folder, so even a free number below the highest is refused. Then the shot's name and any waiting number stay as they were.
- If a take folder with the waiting number, or a higher one, appears before the take opens, the take is numbered past that folder, and the waiting number is dropped.
- If `--next` can't be saved, the old record is put back. If the disk refuses that too, after the record was replaced, it exits with 1 and says that the change couldn't be undone.
- Numbers that are passed over get no sheet and no folder.
- Only a folder or a link with exactly a part's name, such as camera.2, counts as a part. A file with such a name is only passed over if it's in the way.
- A start that would join a take fails if that take's folder is there but can't be listed.
- A damaged record is reported and never overwritten, and nothing rolls until it's mended or removed.
- A recorder that isn't required may join. It's on the sheet, but has no vote on the cut, and no say in the common stretch.
- A part's time runs from the start of its program until it exits, is told to stop or is first suspended, or until its take is closed. slate can't see a recorder's own warm-up.
- A wrapper checks on its recorder every 200 ms. If the wrapper is killed, the part is credited up to the check before the last. After a power cut it may get no credit.
- An unseen gap belongs to its part, so another part of the same recorder may cover that time. A part that ends before any check after a pause has no gap, and ends at the last check before it.
- On one machine, a take's times come from the uptime, so setting the date doesn't affect them.
- A sheet lists the regular files that are there when it's printed, so a take whose files are moved away becomes incomplete.
- SIGINT, SIGTERM, SIGHUP and SIGQUIT go to the recorder's whole process group and no further, as a cut's signal does, and the recorder may take as long as it needs to exit.
- If the wrapper is killed, or the recorder exits and leaves processes behind, those get SIGTERM and then 10 s to end, in any group or session. If the recorder exited after a signal from its wrapper, they first get 60 s from that exit.
- A wrapper that's signaled before it starts its recorder just ends. If it had a part by then, that has lost its wrapper, and has no vote.
- A word is filled in wherever it's in an argument, even in a script's `${file}`.
- A recorder gets the wrapper's standard input, unless that's a terminal.
- At a terminal, a recorder is started through /usr/bin/env, so a script with no #! line runs as it would from a shell. If env has no `--ignore-signal`, or the program's name has `=`, /bin/sh is used, which may drop variables with unusual names.
- A wrapper in the foreground keeps Ctrl-C on if it was on when its recorder started, whoever turns it off. It leaves the terminal's other modes as the recorder set them.
- A wrapper only reports the first suspension in its part. Only that of the recorder itself ends the part's time. One of a process that it started is missed if it falls between two checks, or if a thread other than the main one started that process.
- A full disk doesn't make the wrapper stop a recorder that has started. If it's still full when the part ends, the part is credited until it filled, and the sheet says that it lost its wrapper. A stop still counts, so long as an empty file can be made.
- Commands wait for the stage's lock for as long as it takes. The wait doesn't make a recorder late.
- Starts, stops and cuts are judged in the order that they reach the record. A stop that's noted while a start waits for the lock counts as before that start, and only the take that's newest by then can be joined.
- A stop dates from when the wrapper was signaled, so a recorder that was finishing before a fresh roll doesn't cut the take when it exits.
- A recorder whose wrapper is signaled and then killed was still stopped on purpose, though the sheet says that it lost its wrapper.
- The record doesn't say which start rolled a take afresh, so where its times and stops fit several, the first of them counts.
- A recorder that made the roll before a take was rolled afresh has still made it. The exception is one that only made it by an earlier fresh roll, if the latest was by a start that it had overtaken.
- A take that was complete, and isn't closed, can be rolled afresh too, by an extra recorder that starts within its window. So the window should be shorter than a take.
- Closing an older take has no effect on who joins the newest.
- A cut is dated from when it gets the stage's lock, which is also where it falls among the starts.
- A cut doesn't signal the processes that an exited recorder has left, which have had SIGTERM already. The part still counts as running, so the cut makes it stopped on purpose, even if the recorder had failed.
- A cut is never dated before anything that its take already has, even if the date was set back over a reboot.
- A cut only takes credit away. If it falls in an unseen gap, the part ends at the check before the gap. A recorder that starts after the cut has no time on the sheet.
- A part was running at the cut if its wrapper hadn't noted a stop or an end by then. So a crash that a frozen wrapper only learns of afterward shows as a stop.
- The cut's signal is followed by SIGCONT, as any that's passed on is, so that a suspended recorder can act on it.
- A wrapper that can't read the record, or can't find its take there, warns once, keeps recording, and hears of a cut once that's mended. It never saves a record that lacks its take, though it goes on noting its progress in its own folder in .slate/live.
- If a stage's folder is renamed or replaced while a command waits, a `roll` whose recorder hasn't started, `shot NAME`, `sheet` and the verdict of `cut --wait` fail. So do `shot NAME` and `sheet` if their link is changed. `setup` and the cut itself act on the stage that they found.
- Links inside STAGE/.slate aren't followed.
- The time for `cut --wait` runs from when the take is closed, and doesn't limit a wait for the stage's lock, to close the take or to judge it once its parts have ended.
