// One take, and the rule for who belongs to it. Every Moment here is on the take's own clock.
import time
import ./clocks { Reading }
import ./names { Name }
import ./progress { Progress }

pub type Recorders = List<Name> where it.size > 0, "needs at least one recorder"

pub data Setup {
  required: Recorders,
  // How long after a take opens a recorder may start, and still have made the roll.
  window: time.Milliseconds,
}

pub data Label { shot: Name, number: Int }

pub fn Label.name(self) -> Text { "{@shot}_T{@number.zero_pad(3)}" }

// One run of one recorder.
pub data Part { recorder: Name, arrived: Moment, progress: Progress = Progress {} }

// A take keeps the setup that it was opened with.
pub data Take { label: Label, setup: Setup, opened: Reading, parts: List<Part> = [] }

// A wrapper that wants a take to record in.
pub data Arrival { recorder: Name, at: Reading }

pub fn Take.has_part_of(self, recorder: Str) -> Bool {
  @parts.any(part => part.recorder == recorder)
}

// Each recorder's parts are numbered from 1.
pub fn Take.part_number(self, part_at: Size) -> Int {
  @parts[..part_at].count(part => part.recorder == @parts[part_at].recorder) + 1
}

// Names a part uniquely on its stage.
pub fn Take.part_key(self, part_at: Size) -> Text { "{@label.name()}.{part_at}" }

// Wrappers read the clock before they queue for the lock, so either time may be the earlier one.
pub fn Take.are_together(self, one: Moment, other: Moment) -> Bool {
  one - other <= @setup.window and other - one <= @setup.window
}

// Says whether the arrival belongs to this take, which is the newest, and not to the next.
pub fn Take.accepts(self, arrival: Arrival) -> Bool {
  now = arrival.at.on_clock_of(@opened)
  @are_together(@opened.date, now) and not @has_part_of(arrival.recorder)
}
