// The vote on the cut, in README.md's words. It's only for claims, and calls none of the code that
// they check.
import ./progress { State }
import ./takes { Take }

// Some required recorders were stopped on purpose, and they're at least as many as those still
// recording.
pub spec fn cuts(one: Take) -> Bool {
  stopped = one.setup.required.count(recorder => was_stopped(one, recorder))
  stopped > 0 and stopped >= one.setup.required.count(recorder => is_running(one, recorder))
}

pub spec fn is_running(one: Take, recorder: Str) -> Bool {
  any part in one.parts {
    part.recorder == recorder and part.progress.state is :running
  }
}

// A recorder with several parts goes by the latest one that wasn't set aside.
pub spec fn was_stopped(one: Take, recorder: Str) -> Bool {
  not is_running(one, recorder) and any at, part in one.parts {
    part.recorder == recorder
      and is_on_purpose(part.progress.state)
      and not is_set_aside(one, at)
      and every later in at + 1..one.parts.size {
        one.parts[later].recorder != recorder or is_set_aside(one, later)
      }
  }
}

// The last that's known of this recorder is a stop that still counts, whichever part it was.
pub spec fn ended_with_stop(one: Take, recorder: Str) -> Bool {
  not is_running(one, recorder) and any at, part in one.parts {
    part.recorder == recorder
      and is_on_purpose(part.progress.state)
      and not is_set_aside(one, at)
      and part.progress.recorded is some(stopped)
      and every other_at, other in one.parts {
        if other.recorder == recorder and other_at != at {
          other.arrived < stopped.to
            and if other.progress.recorded is some(stretch) { stretch.to < stopped.to }
        }
      }
  }
}

pub spec fn is_on_purpose(state: State) -> Bool {
  state is :stopping | :stopped(_) | :lost_stopping
}

pub spec fn are_alike(one: State, other: State) -> Bool {
  one == other or (is_on_purpose(one) and is_on_purpose(other))
}

pub spec fn is_set_aside(one: Take, part_at: Int) -> Bool {
  one.fresh_roll is some(roll) and any at in roll.earlier_stops { at == part_at }
}
