// How far one run of a recorder has got, and the time that it's known to have recorded.
import json { Json }
import ./stretches { Stretch, covers, includes }

pub type State =
  | running
  | stopping           // Its wrapper was told to stop it, and it hasn't exited yet.
  | stopped(code: u8)  // It was told to stop, or exited with 0.
  | crashed(code: u8)
  | lost           // Its wrapper died.
  | lost_stopping  // Its wrapper died after it was told to stop.

pub table State.is_alive(self) -> Bool {
  :running or :stopping                                 => true
  :stopped(_) or :crashed(_) or :lost or :lost_stopping => false
}

// Says whether the recorder was stopped on purpose.
pub fn State.is_stop(self) -> Bool { self is :stopping | :stopped(_) | :lost_stopping }

pub data Progress {
  state: State = :running,
  // Its start and end. This is none until the recorder's program has started.
  recorded: Stretch? = none,
  was_suspended: Bool = false,
  // The gaps in its wrapper's checks, in order. They aren't credited.
  unseen: List<Stretch> = [],
}

pub Progress is Json { is_saved = true }

pub spec fn credits(progress: Progress, time: Moment) -> Bool {
  progress.recorded is some(stretch)
    and includes(stretch, time)
    and not covers(progress.unseen, time)
}

// Returns the time that the part is known to have recorded.
pub fn Progress.credited(self) -> List<Stretch> {
  claim every time: Moment { covers(result, time) == credits(self, time) }

  whole = @recorded else return []
  var pieces: List<Stretch> = [whole]
  for gap in @unseen { pieces = stretches.minus(pieces, gap) }
  pieces
}

// How often a wrapper checks on its recorder.
pub const beat = 200ms

// The longest time between two checks that's credited.
const max_unwatched = 2s

// What a wrapper sees its recorder do.
pub type Event =
  | started(Moment)
  | seen_alive(Moment)
  | suspended(Moment)
  | told_to_stop(Moment)
  | exited(Moment, code: u8)

pub fn Progress.note(edit self, event: Event) {
  // Time spent closing files after a stop, or after a suspension, is never counted as recorded.
  claim if (old @state is not :running or old @was_suspended) and event is not :started(_) {
    @recorded == old @recorded and @unseen == old @unseen
  }

  // Credit begins at the start, and only reaches a time when the recorder was seen alive, or an end
  // that came within 600 ms of one.
  claim match event {
    :started(now) => @recorded == Stretch { from: now, to: now }
    :seen_alive(then) => @recorded == old @recorded or is_extended(old @recorded, @recorded, then)
    :suspended(now) | :told_to_stop(now) | :exited(now, _) => @recorded == old @recorded
      or (is_extended(old @recorded, @recorded, now)
        and old @recorded is some(was)
        and now - was.to <= 600ms)
  }

  // Nothing earns credit for an instant more than 2 s after the recorder was last seen alive.
  claim every time: Moment {
    if credits(self, time) and not credits(old self, time) {
      old @recorded is some(was) and was.to <= time and time - was.to <= 2s
    }
  }

  // A gap is exactly the time between two checks that are more than 2 s apart, and none is dropped.
  // The part runs on through it.
  claim if event is :seen_alive(then)
      and old @state is :running
      and not old @was_suspended
      and old @recorded is some(was) {
    is_extended(old @recorded, @recorded, then)
      and if then - was.to > 2s {
        @unseen == old @unseen + [Stretch { from: was.to, to: then }]
      } else {
        @unseen == old @unseen
      }
  } else {
    @unseen == old @unseen
  }

  // A stop or a suspension always takes effect, and nothing undoes it.
  claim if event is :told_to_stop(_) | :exited(_, _) or old @state is not :running {
    @state is not :running
  }

  claim if event is :suspended(_) or old @was_suspended { @was_suspended }

  // A recorder is stopped on purpose if its wrapper is signaled, or if it exits with 0.
  claim if (old @state).is_alive() {
    @state.is_stop() == ((old @state).is_stop() or event is :told_to_stop(_) | :exited(_, 0))
  }

  // Of all that its wrapper sees, only its exit ends the part.
  claim if (old @state).is_alive() { @state.is_alive() == (event is not :exited(_, _)) }

  match event {
    :started(now) => @recorded = Stretch { from: now, to: now }
    :seen_alive(then) => @count_until(then)
    :suspended(now) => {
      @count_last_beat(now)
      @was_suspended = true
    }
    :told_to_stop(now) => {
      @count_last_beat(now)
      @state = :stopping
    }
    :exited(now, code) => {
      @count_last_beat(now)
      @state = if code == 0 or @state is :stopping { :stopped(code) } else { :crashed(code) }
    }
  }
}

spec fn is_extended(was: Stretch?, now: Stretch?, to: Moment) -> Bool {
  was is some(stretch) and now == Stretch { from: stretch.from, to }
}

pub fn Progress.lose_wrapper(edit self) {
  // The part is over, and keeps its credit. If it was stopped on purpose, it still was.
  claim not @state.is_alive() and @recorded == old @recorded and @unseen == old @unseen
  claim @state.is_stop() == (old @state).is_stop()

  match @state {
    :running => @state = :lost
    :stopping => @state = :lost_stopping
    :stopped(_) | :crashed(_) | :lost | :lost_stopping => {}
  }
}

// Says whether the part isn't running, and has no time after this.
pub fn Progress.is_over_by(self, time: Moment) -> Bool {
  @state is not :running and (@recorded?.to else time) <= time
}

// Makes this a part of a take that was closed at `cut`. Its wrapper may have gone on counting.
pub fn Progress.end_at(edit self, cut: Moment) {
  claim @is_over_by(cut)

  // It loses exactly its credit from the cut on, and gains none.
  claim every time: Moment {
    credits(self, time) == (credits(old self, time) and time < cut)
  }

  // If it was running, it's stopped on purpose. If it was over by then, it stays as it was.
  claim @state == if old @state is :running { :stopping } else { old @state }
  claim if (old self).is_over_by(cut) { self == old self }

  if @state is :running { @state = :stopping }
  whole = @recorded else return
  if whole.to <= cut { return }

  // A part that ends in a gap ends at the check before it.
  end = @unseen.first_where(gap => gap.from < cut < gap.to)?.from else cut
  @recorded = if whole.from <= end { Stretch { ..whole, to: end } } else { none }
  @unseen.retain(gap => gap.from < end)
}

fn Progress.count_until(edit self, time: Moment) {
  if @state is not :running or @was_suspended { return }
  edit stretch = @recorded else return
  if time - stretch.to > max_unwatched { @unseen.push(Stretch { from: stretch.to, to: time }) }
  stretch.to = time
}

// A wrapper that was itself held up, as by Ctrl-Z, can't tell when in that time its recorder ended.
fn Progress.count_last_beat(edit self, now: Moment) {
  if @recorded is some(stretch) and now - stretch.to <= beat * 3 { @count_until(now) }
}

fn at(ms: Int) -> Moment { Moment.from_ms(ms) }

fn after_running(events: [Event]) -> Progress {
  var progress = Progress {}
  progress.note(:started(at(0)))
  progress.note(:seen_alive(at(1000)))
  for event in events { progress.note(event) }
  progress
}

test "any exit after a stop is on purpose, and so is an exit with 0" {
  expect after_running([:exited(at(1100), 0)]).state == :stopped(0)
  expect after_running([:exited(at(1100), 255)]).state == :crashed(255)
  expect after_running([:told_to_stop(at(1100)), :exited(at(5000), 255)]).state == :stopped(255)
}

test "recording ends at the first exit, stop or suspension" {
  first: Event = each(:exited(at(1100), 1), :told_to_stop(at(1100)), :suspended(at(1100)))
  expect after_running([first, :seen_alive(at(1300))]).recorded
    == Stretch { from: at(0), to: at(1100) }
}

test "time that the wrapper didn't witness isn't counted" {
  expect after_running([:exited(at(9000), 0)]).recorded == Stretch { from: at(0), to: at(1000) }
}

test "a gap leaves a part its start, end and state, and credit resumes after it" {
  progress = after_running([:seen_alive(at(5000)), :told_to_stop(at(5100))])
  expect progress.state == :stopping and progress.recorded == Stretch { from: at(0), to: at(5100) }
  expect progress.credited()
    == [Stretch { from: at(0), to: at(1000) }, Stretch { from: at(5000), to: at(5100) }]
}

test "a cut ends a part, or the check before it does if the cut was unseen" {
  gap = Stretch { from: at(1000), to: at(5000) }
  (cut, end, has_gap) = each(
    (0, 0, false),
    (1000, 1000, false),
    (1001, 1000, false),
    (4999, 1000, false),
    (5000, 5000, true),
    (5100, 5100, true),
    (9000, 5200, true),
  )
  var progress = after_running([:seen_alive(at(5000)), :seen_alive(at(5200))])
  progress.end_at(at(cut))
  expect progress.state == :stopping and progress.recorded == Stretch { from: at(0), to: at(end) }
  expect progress.unseen == if has_gap { [gap] } else { [] }
}

test "a part that started after the cut has no time" {
  var progress = after_running([:seen_alive(at(5000))])
  progress.end_at(at(-1))
  expect progress == Progress { state: :stopping }
}
