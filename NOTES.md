# Notes

## Open questions about the spec
- **How is a restart told from the next take?** Both look like one recorder starting while another still runs. We count the required recorders. A take is *cut* once some were stopped on purpose, and they're at least as many as those still recording. A start before that is a restart, and one after it opens the next take. Two cases can't be told from outside:
  - With two required recorders, stopping one on purpose and starting it again opens a new take, unless it's started with `--rejoin`.
  - If most recorders are finishing and their wrappers weren't signaled, the take still looks as if it's rolling, and the next start adds a part to it.
- **What becomes of a recorder that misses the window?** It still records, and its files go with the take that's rolling. But it missed the roll, so it's listed as missing and the take isn't complete.
- **Does "kept apart" stop a recorder from starting while its last run is finishing?** We say no. The old run stays in the old take, and the new run joins the new one at once.
- **How long must a common stretch be?** Any length above zero counts, and the sheet shows the length.
- **Has a recorder that wrote nothing covered anything?** We say no.

## Rules that must always hold
1. Recorders that start together get the same take number.
2. A number is never used twice within a shot, whatever crashes or is deleted.
3. A take is called complete only if every required recorder covered a common stretch.
4. Changing the shot name never relabels a take that's already rolling.
5. A recorder that restarts midway adds a part, and never overwrites an earlier one.
6. A recorder that's still finishing the last take neither holds up the next one nor counts toward it.
