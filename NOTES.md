# Notes

## Open questions about the spec
- **How is a restart told from the next take?** Both look like one recorder starting while another still runs. We count the required recorders. A take is *cut* once some were stopped on purpose, and they're at least as many as those still recording. A start before that is a restart, and one after it opens the next take. Two cases can't be told from outside:
  - With two required recorders, stopping one on purpose and starting it again opens a new take, unless it's started with `--rejoin`.
  - If most recorders are finishing and their wrappers weren't signaled, the take still looks as if it's rolling, and the next start adds a part to it.
- **What becomes of a recorder that misses the window?** It still records, and its files go with the take that's rolling. But it missed the roll, so it's listed as missing and the take isn't complete.
- **Does "kept apart" stop a recorder from starting while its last run is finishing?** We say no. The old run stays in the old take, and the new run joins the new one at once.
- **How long must a common stretch be?** Any length above zero counts, and the sheet shows the length.
- **Has a recorder that wrote nothing covered anything?** We say no.

## Rules that must always hold
1. Recorders that start within the window of each other get the same take number, whichever is first, so long as no recorder stops or ends between their starts, and none uses `--rejoin`.
2. A number is never used twice within a shot, whatever crashes or is deleted.
3. A take is called complete only if every required recorder covered a common stretch.
4. Changing the shot name never relabels a take that's already rolling.
5. A recorder that restarts midway adds a part, and never overwrites an earlier one.
6. A recorder that's still finishing the last take neither holds up the next one nor counts toward it.
7. A recorder that isn't required never keeps a take open past a window, except for `--rejoin`.

## Other rules that a user would notice
- A name of a shot or a recorder is 1 to 100 ASCII letters, digits, `.`, `-` or `_`, and begins with a letter or digit. Case matters. The window is from 1 ms to 24 h.
- The shot is `untitled` until it's named. A shot that comes back goes on with its numbers.
- Numbers also skip past any take folder that the shot has, in case the record was lost. A take whose recorder couldn't start still uses up its number.
- A damaged record is reported and never overwritten, and nothing rolls until it's mended or removed.
- A recorder that isn't required may join. It's on the sheet, but has no vote on the cut, and no say in the common stretch.
- A part's time runs from the start of its program until it exits, is told to stop, or is first suspended. slate can't see a recorder's own warm-up.
- A wrapper checks on its recorder every 200 ms. If the wrapper is killed, the part is credited up to the last check. After a power cut it may get no credit.
- On one machine, a take's times come from the uptime, so setting the date doesn't affect them.
- A sheet lists the regular files that are there when it's printed, so a take whose files are moved away becomes incomplete.
- SIGINT, SIGTERM, SIGHUP and SIGQUIT go to the recorder's whole process group, and the recorder may take as long as it needs to exit.
- If the wrapper is killed, or the recorder exits and leaves processes behind, those get SIGTERM and then 10 s to end. After a stop they get up to 60 s, so a script should `exec` a recorder that's slow to finish.
- A recorder gets the wrapper's standard input, unless that's a terminal.
- A full disk doesn't make the wrapper stop a recorder that has started.
- Commands wait for the stage's lock for as long as it takes. The wait doesn't make a recorder late.
- Starts and stops are judged in the order that they reach the record. A stop that's noted while a start waits for the lock counts as before that start, and only the take that's newest by then can be joined.
- A stop dates from when the wrapper was signaled, so a recorder that was finishing before a fresh roll doesn't cut the take when it exits.
- A recorder that made the roll before a take was rolled afresh has still made it.
