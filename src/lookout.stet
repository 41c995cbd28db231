// Tells a wrapper when its take has been closed.
//
// It goes by the record itself. So a cut needs no right to signal anyone, and takes effect exactly
// if it was saved, even if its command is killed just after.
import io
import ./sites { Site }
import ./store
import ./takes { Take }
import ./warnings { Warning }

pub type Lookout {
  joined: Take,
  // The record as it was when it last showed no cut. It isn't read again until it changes.
  open_in: io.Stat? = none,
  warning: Warning = Warning(),
}

pub fn Lookout.new(joined: Take) -> Lookout { Lookout { joined } }

// It never waits for the stage's lock, and a record that can't be read doesn't stop a recording.
pub fn Lookout.sees_cut(edit self, site: Site) -> Bool {
  // Only the closing of its own take counts.
  claim if result {
    last store.load(site) returned loaded and loaded is some(current) and any one in current.takes {
      one.label == (old @joined).label
        and one.opened == (old @joined).opened
        and one.closed is not none
    }
  }

  // A stage that has moved is still watched, but whoever calls cut may not know where it is.
  site.check_unmoved() catch e {
    @warning.give("slate: can't hear a cut at the stage's old path: {e}")
  }

  @check(site) catch e {
    @warning.give("slate: can't check for a cut: {e}")
    false
  }
}

fn Lookout.check(edit self, site: Site) -> Bool {
  version = site.own.stat(store.record_name) else fail store.lost_take(@joined)
  if version == @open_in { return false }
  current = store.load(site) else fail store.lost_take(@joined)
  latest = current.latest_of(@joined)
  if latest is some(one) and one.closed is not none { return true }
  @open_in = version
  if latest is none { fail store.lost_take(@joined) }
  false
}
