// Tells a wrapper when its take has been closed.
//
// It goes by the record itself. So a cut needs no right to signal anyone, and takes effect exactly
// if it was saved, even if its command is killed just after.
import io
import ./store
import ./takes { Take }

pub type Lookout {
  folder: Path,
  joined: Take,
  // The record as it was when it last had the take open. It isn't read again until it changes.
  open_in: io.Stat? = none,
  has_warned: Bool = false,
}

pub fn Lookout.new(folder: Path, joined: Take) -> Lookout { Lookout { folder, joined } }

// It never waits for the stage's lock, and a record that can't be read doesn't stop a recording.
pub fn Lookout.sees_cut(edit self) -> Bool {
  // Only the closing of its own take counts.
  claim if result {
    last store.load(old @folder) returned loaded
      and loaded is some(current)
      and any one in current.takes {
        one.label == (old @joined).label
          and one.opened == (old @joined).opened
          and one.closed is not none
      }
  }

  @check() catch e {
    if not @has_warned { Log.line("slate: can't check for a cut: {e}") }
    @has_warned = true
    false
  }
}

fn Lookout.check(edit self) -> Bool {
  version = io.stat(store.record_path(@folder))
  if version == @open_in { return false }
  current = store.load(@folder) else return false
  if current.latest_of(@joined) is some(one) and one.closed is not none { return true }
  @open_in = version
  false
}
