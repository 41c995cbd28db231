// The vote on whether a take is over, in README.md's words. It's only for claims, and calls none of
// the code that they check.
import ./progress { Progress, State }
import ./takes { Part, Take }

// Some required recorders were stopped on purpose, and they're at least as many as those still
// recording.
pub spec fn says_over(one: Take) -> Bool {
  stopped = one.setup.required.count(recorder => was_stopped(one, recorder))
  stopped > 0 and stopped >= one.setup.required.count(recorder => is_running(one, recorder))
}

pub spec fn is_running(one: Take, recorder: Str) -> Bool {
  any part in one.parts {
    part.recorder == recorder and part.progress.state is :running
  }
}

pub spec fn was_stopped(one: Take, recorder: Str) -> Bool {
  not is_running(one, recorder) and any at in 0..one.parts.size { has_stop_at(one, recorder, at) }
}

// A stop counts unless it was set aside, or a later part of that recorder's ran at least as far.
pub spec fn has_stop_at(one: Take, recorder: Str, at: Int) -> Bool {
  one.parts.get(at) is some(part)
    and part.recorder == recorder
    and is_on_purpose(part.progress.state)
    and not is_set_aside(one, at)
    and every later in at + 1..one.parts.size {
      one.parts[later].recorder != recorder
        or is_set_aside(one, later)
        or ran_until(one.parts[later]) < ran_until(part)
    }
}

pub spec fn ran_until(part: Part) -> Moment {
  if part.progress.recorded is some(stretch) { stretch.to } else { part.arrived }
}

// The last that's known of this recorder is a stop that still counts, whichever part it was.
pub spec fn ended_with_stop(one: Take, recorder: Str) -> Bool {
  not is_running(one, recorder) and any at, part in one.parts {
    part.recorder == recorder
      and is_on_purpose(part.progress.state)
      and not is_set_aside(one, at)
      and part.progress.recorded is some(stopped)
      and every other_at, other in one.parts {
        if other.recorder == recorder and other_at != at {
          other.arrived < stopped.to
            and if other.progress.recorded is some(stretch) { stretch.to < stopped.to }
        }
      }
  }
}

pub spec fn is_on_purpose(state: State) -> Bool {
  state is :stopping | :stopped(_) | :lost_stopping
}

// A part only gains credit while it's running, as `Progress.note` claims.
pub spec fn are_alike(one: Progress, other: Progress) -> Bool {
  (one.state == other.state or (is_on_purpose(one.state) and is_on_purpose(other.state)))
    and (one.state is :running or one.recorded == other.recorded)
}

pub spec fn is_set_aside(one: Take, part_at: Int) -> Bool {
  one.fresh_roll is some(roll) and any at in roll.earlier_stops { at == part_at }
}
