// Ends the processes that outlast a recorder, in any group or session. They get SIGTERM, and then
// SIGKILL after `grace`. The SIGTERM comes:
// - `finishing_time` after the recorder's exit, if its wrapper had signaled it
// - at once, if the wrapper is killed
// - at once, if the recorder exits unasked, since then they aren't finishing anything.
//
// The process tree sees to the first two. It can't tell the third from the first, so `tend` does.
import exec

const grace = 10s

// A shell exits as soon as it's told to stop, while the program inside it is still finishing.
const finishing_time = 60s

// Has a recorder start as a process tree, so that `Exec.wait` lasts until its leftovers have gone
// too. If the wrapper is killed, its part ends at once, though they may still write during `grace`.
pub fn as_tree(take options: exec.Start) -> exec.Start {
  exec.Start {
    ..options,
    group: :tree(finishing_time),
    ends_group: :after(grace),
    parent_death_signal: :term,
  }
}

pub type Leftovers { kill_at: MonotonicTime? = none }

pub fn Leftovers.new() -> Leftovers { Leftovers {} }

// Call this at each check that finds the recorder gone, and its tree not.
pub fn Leftovers.tend(edit self, tree: exec.Child, was_signaled: Bool) {
  // If a signal fails, the tree still ends them later.
  if @kill_at is some(time) {
    if Clock.monotonic() >= time { _ = Exec.signal(tree, :kill, true) }
  } else if not was_signaled {
    _ = Exec.signal(tree, :term, true)
    @kill_at = Clock.monotonic() + grace
  }
}
