// One take, and the rule for who belongs to it. Every Moment here is on the take's own clock.
import time
import ./clocks { Reading }
import ./names { Name }
import ./progress { Progress }

pub type Recorders = List<Name> where it.size > 0, "needs at least one recorder"

pub data Setup {
  required: Recorders,
  // How long after a take opens a recorder may start, and still have made the roll.
  window: time.Milliseconds,
}

pub data Label { shot: Name, number: Int }

pub fn Label.name(self) -> Text { "{@shot}_T{@number.zero_pad(3)}" }

// One run of one recorder.
pub data Part { recorder: Name, arrived: Moment, progress: Progress = Progress {} }

// A recorder that was still busy with an earlier take.
pub data Straggler { recorder: Name, finishing: Label }

pub data Take {
  label: Label,
  // The stage's setup and stragglers, as they were when this take opened.
  setup: Setup,
  stragglers: List<Straggler>,
  opened: Reading,
  parts: List<Part> = [],
}

// A wrapper that wants a take to record in.
pub data Arrival {
  recorder: Name,
  at: Reading,
  // The operator says that this is a restart.
  rejoins: Bool = false,
}

pub fn Take.has_part_of(self, recorder: Str) -> Bool {
  @parts.any(part => part.recorder == recorder)
}

// Each recorder's parts are numbered from 1.
pub fn Take.part_number(self, part_at: Size) -> Int {
  @parts[..part_at].count(part => part.recorder == @parts[part_at].recorder) + 1
}

// So a restart never gets the folder of an earlier part.
pub proof fn later_parts_have_higher_numbers(one: Take, earlier: Size, later: Size) {
  require earlier < later < one.parts.size
  require one.parts[earlier].recorder == one.parts[later].recorder
  claim if one.part_number(earlier) returns first and one.part_number(later) returns second {
    first < second
  }
}

// Names a part uniquely on its stage.
pub fn Take.part_key(self, part_at: Size) -> Text { "{@label.name()}.{part_at}" }

// Wrappers read the clock before they queue for the lock, so either time may be the earlier one.
pub fn Take.are_together(self, one: Moment, other: Moment) -> Bool {
  one - other <= @setup.window and other - one <= @setup.window
}

// Only a recorder that started within the window counts toward the take.
pub fn Take.made_roll(self, recorder: Str) -> Bool {
  @parts.any(part => part.recorder == recorder and part.arrived - @opened.date <= @setup.window)
}

fn Take.is_recording(self, recorder: Str) -> Bool {
  @parts.any(part => part.recorder == recorder and part.progress.state is :running)
}

pub fn Take.has_anyone_recording(self) -> Bool {
  @parts.any(part => part.progress.state is :running)
}

fn Take.was_stopped_on_purpose(self, recorder: Str) -> Bool {
  latest = @parts.last_where(part => part.recorder == recorder) else return false
  latest.progress.state is :stopping | :stopped(_) and not @is_recording(recorder)
}

// A recorder that's slow to finish looks just like one that's recording, so the required recorders
// vote. One that crashed has no vote. A tie is a cut, because a take that's wrongly split shows on
// the sheet, whereas two that are wrongly merged could pass for a complete one.
pub fn Take.is_cut(self) -> Bool {
  stopped = @setup.required.count(recorder => @was_stopped_on_purpose(recorder))
  stopped > 0 and stopped >= @setup.required.count(recorder => @is_recording(recorder))
}

// Says whether the arrival belongs to this take, which is the newest, and not to the next.
pub fn Take.accepts(self, arrival: Arrival) -> Bool {
  now = arrival.at.on_clock_of(@opened)
  if @are_together(@opened.date, now) and not @has_part_of(arrival.recorder) { return true }
  if arrival.rejoins and @has_anyone_recording() { return true }
  if @is_cut() { return false }
  if @parts.last() is some(latest) and @are_together(latest.arrived, now) { return true }

  // It's restarting or late, unless its own last run is still going, and so must be finishing.
  @has_anyone_recording() and not @is_recording(arrival.recorder)
}
