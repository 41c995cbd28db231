// One take, and the rule for who belongs to it. Every Moment here is on the take's own clock.
//
// A take can end in two ways. The cut command closes it, which is final. Until then, it may be
// voted over, which is a guess from its recorders' stops, and can be undone.
import json { Json }
import time
import ./clocks { Reading }
import ./names { Name }
import ./progress { Progress }
import ./vote

pub type Recorders = List<Name> where it.size > 0, "needs at least one recorder"

pub data Setup {
  required: Recorders,
  // How long recorders have to join a take, and to make its roll after the first required start.
  window: time.Milliseconds,
}

pub data Label { shot: Name, number: Int }

pub fn Label.name(self) -> Text { "{@shot}_T{@number.zero_pad(3)}" }

// One run of one recorder.
pub data Part {
  recorder: Name,
  arrived: Moment,
  progress: Progress = Progress {},
  // How many numbers it passed over, as those of parts that the record had lost. That's only how
  // its number is saved, so use `Take.part_number`.
  skipped: Size = 0,
}

// An earlier version refuses a field that it doesn't know.
pub Part is Json { omits_defaults = true }

// A recorder that was still busy with an earlier take.
pub data Straggler { recorder: Name, finishing: Label }

// A take that was voted over is rolled afresh by a recorder that joins it within its window.
pub data FreshRoll {
  // When the window began to run again.
  at: Moment,
  // The positions of the parts that had been stopped by then. They no longer have a vote.
  earlier_stops: List<Size>,
}

pub data Take {
  label: Label,
  // The stage's setup and stragglers, as they were when this take opened.
  setup: Setup,
  stragglers: List<Straggler>,
  opened: Reading,
  parts: List<Part> = [],
  // The latest, if there have been several.
  fresh_roll: FreshRoll? = none,
  // The time of the cut that closed it.
  closed: Moment? = none,
}

// A wrapper that wants a take to record in.
pub data Arrival {
  recorder: Name,
  at: Reading,
  // The operator says that this is a restart.
  rejoins: Bool = false,
}

pub fn Take.has_part_of(self, recorder: Str) -> Bool {
  @parts.any(part => part.recorder == recorder)
}

// Each recorder's parts are numbered from 1.
pub fn Take.part_number(self, part_at: Size) -> Int {
  last_number(@parts[..part_at + 1], @parts[part_at].recorder)
}

// Returns 0 if the recorder has no part.
pub fn Take.last_part_number(self, recorder: Str) -> Int { last_number(@parts, recorder) }

// Says whether the record could hold this number for the recorder's next part.
pub fn Take.can_number(self, recorder: Str, number: Int) -> Bool {
  skipped_for(@parts, recorder, number) is not none
}

// These two turn the record's `skipped` into a number, and back.
fn last_number(parts: [Part], recorder: Str) -> Int {
  parts.sum(part => if part.recorder == recorder { part.skipped + 1 } else { 0 })
}

fn skipped_for(earlier: [Part], recorder: Str, number: Int) -> Size? {
  Size.of(number - last_number(earlier, recorder) - 1)
}

// So a restart never gets the folder of an earlier part.
pub proof fn later_parts_have_higher_numbers(one: Take, earlier: Size, later: Size) {
  require earlier < later < one.parts.size
  require one.parts[earlier].recorder == one.parts[later].recorder
  claim if one.part_number(earlier) returns first and one.part_number(later) returns second {
    first < second
  }
}

// Names a part uniquely on its stage.
pub fn Take.part_key(self, part_at: Size) -> Text { "{@label.name()}.{part_at}" }

// So one part's progress, such as a straggler's, is never taken for another's.
pub proof fn keys_differ(one: Take, part_at: Size, other: Take, other_at: Size) {
  claim if one.part_key(part_at) == other.part_key(other_at) {
    one.label == other.label and part_at == other_at
  }
}

// Wrappers read the clock before they queue for the lock, so either time may be the earlier one.
fn Take.are_together(self, one: Moment, other: Moment) -> Bool {
  one - other <= @setup.window and other - one <= @setup.window
}

// The spec's words: the window runs from the opening, and again from a start that rolls afresh.
pub spec fn window_start(one: Take) -> Moment {
  if one.fresh_roll is some(roll) { roll.at } else { one.opened.date }
}

// Returns the time that the window for joining runs from.
fn Take.rolled(self) -> Moment { @fresh_roll?.at else @opened.date }

// The spec's words: the roll closes one window after the first required start, or the first from
// the latest fresh roll on if that's later, and never before the window for joining.
pub spec fn is_in_time(one: Take, start: Moment) -> Bool {
  start - window_start(one) <= one.setup.window
    or not is_late_for(one, one.parts, start)
    or not is_late_for(one, one.parts[one.rolled_by()..], start)
}

spec fn is_late_for(one: Take, parts: [Part], start: Moment) -> Bool {
  any at, first in parts {
    one.setup.required.has(first.recorder)
      and (every earlier in 0..at { not one.setup.required.has(parts[earlier].recorder) })
      and start - first.arrived > one.setup.window
  }
}

// Returns the position of the part that opened the take, or that last rolled it afresh.
//
// The record doesn't name that part. It comes after the stops that it set aside, and the roll has
// its time, unless it was held up, and the roll kept the later time of a part before it.
pub fn Take.rolled_by(self) -> Size {
  claim result <= @parts.size
  claim every at, part in @parts {
    if @fresh_roll is some(roll)
        and part.arrived == roll.at
        and (every earlier in 0..at { @parts[earlier].arrived != roll.at })
        and every stop in roll.earlier_stops { stop < at } {
      result == at
    }
  }

  roll = @fresh_roll else return 0
  earliest = @parts.find_where(part => part.arrived == roll.at) else 0
  for at in earliest..@parts.size {
    if @parts[at].arrived <= roll.at and roll.earlier_stops.all(stop => stop < at) { return at }
  }

  0
}

// Only a recorder that started before the roll closed counts toward the take.
pub fn Take.made_roll(self, recorder: Str) -> Bool {
  claim result
    == any part in @parts { part.recorder == recorder and is_in_time(self, part.arrived) }

  // Whoever starts within the window of the first required start has made the roll, whatever the
  // other recorders did. Until there's such a start, nobody is late.
  claim every part in @parts {
    if part.recorder == recorder and every other in @parts {
      if @setup.required.has(other.recorder) { part.arrived - other.arrived <= @setup.window }
    } {
      result
    }
  }

  // The roll never closes before the window for joining does.
  claim every part in @parts {
    if part.recorder == recorder and part.arrived - window_start(self) <= @setup.window { result }
  }

  first = @first_required_start(0) else return @has_part_of(recorder)
  afresh = @first_required_start(@rolled_by()) else return @has_part_of(recorder)

  // A start that was slow to get the lock mustn't close the roll early.
  began = max(@rolled(), max(first, afresh))
  @parts.any(part => part.recorder == recorder and part.arrived - began <= @setup.window)
}

fn Take.first_required_start(self, from_part: Size) -> Moment? {
  @parts[from_part..].first_where(part => @setup.required.has(part.recorder))?.arrived
}

fn Take.is_recording(self, recorder: Str) -> Bool {
  @parts.any(part => part.recorder == recorder and part.progress.state is :running)
}

pub fn Take.has_anyone_recording(self) -> Bool {
  @parts.any(part => part.progress.state is :running)
}

// A part that was stopped before a fresh roll has no say in the vote.
fn Take.speaks_for(self, part_at: Int, recorder: Str) -> Bool {
  @parts.get(part_at)?.recorder == recorder
    and not (@fresh_roll is some(roll) and roll.earlier_stops.any(at => at == part_at))
}

fn Take.was_stopped_on_purpose(self, recorder: Str) -> Bool {
  claim result == vote.was_stopped(self, recorder)

  // Nothing that was over before a stop takes its vote away, or two takes could be merged.
  claim if vote.ended_with_stop(self, recorder) { result }

  // A restart supersedes a stop, but a second start that had failed by then doesn't.
  var superseded_until: Moment? = none
  for at, part in reverse @parts {
    invariant every later in at..@parts.size {
      if @speaks_for(later, recorder) {
        superseded_until is some(time) and vote.ran_until(@parts[later]) <= time
      }
    }

    invariant if superseded_until is some(time) {
      any later in at..@parts.size {
        @speaks_for(later, recorder) and vote.ran_until(@parts[later]) == time
      }
    }

    last_seen = part.progress.recorded?.to else part.arrived
    if @speaks_for(at, recorder) and not (superseded_until is some(time) and last_seen <= time) {
      if part.progress.state.is_stop() { return not @is_recording(recorder) }
      superseded_until = last_seen
    }
  }

  false
}

// A recorder that's slow to finish looks just like one that's recording, so the required recorders
// vote. One that crashed has no vote. A tie means over, because a take that's wrongly split shows
// on the sheet, whereas two that are wrongly merged could pass for a complete one.
pub fn Take.is_voted_over(self) -> Bool {
  claim result == vote.says_over(self)

  stopped = @setup.required.count(recorder => @was_stopped_on_purpose(recorder))
  stopped > 0 and stopped >= @setup.required.count(recorder => @is_recording(recorder))
}

// Says whether the arrival isn't in this take yet, and starts within its window.
fn Take.awaits(self, arrival: Arrival) -> Bool {
  now = arrival.at.on_clock_of(@opened)
  @opened.date - now <= @setup.window
    and now - @rolled() <= @setup.window
    and not @has_part_of(arrival.recorder)
}

// Says whether the arrival belongs to this take, which is the newest, and not to the next.
pub fn Take.accepts(self, arrival: Arrival) -> Bool {
  if @closed is not none { return false }
  now = arrival.at.on_clock_of(@opened)
  if @awaits(arrival) { return true }
  if arrival.rejoins and @has_anyone_recording() { return true }
  if @is_voted_over() { return false }
  if @parts.any(part => @are_together(part.arrived, now)) { return true }

  // It was held up, and opening the next take would split those who overtook it.
  if @has_anyone_recording() and @parts.any(part => now < part.arrived) { return true }

  // It's restarting or late, unless its own last run is still going, and so must be finishing.
  @setup.required.any(recorder => @is_recording(recorder)) and not @is_recording(arrival.recorder)
}

// Adds a part for an arrival that this take accepts, or that has just opened it.
pub fn Take.join(edit self, arrival: Arrival, part_number: Int) {
  // A start never gets a take voted over, and a fresh roll always undoes the vote.
  claim if not (old self).is_voted_over() or (old self).awaits(arrival) { not @is_voted_over() }

  // The start that rolls a take afresh can be found again, if its time tells it from the others.
  spec start = arrival.at.on_clock_of(old @opened)
  claim if (old self).is_voted_over()
      and (old self).awaits(arrival)
      and start >= window_start(old self)
      and every part in old @parts { part.arrived != start } {
    @rolled_by() == old @parts.size
  }

  spec was = self
  now = arrival.at.on_clock_of(@opened)
  if @awaits(arrival) and @is_voted_over() {
    positions = List.filled_by(@parts.size, at => Size(at))
    @fresh_roll = FreshRoll {
      // A start that was slow to get the lock mustn't close the window early.
      at: max(now, @rolled()),
      earlier_stops: positions.filter(at => @parts[at].progress.state.is_stop()),
    }
  }

  skipped = skipped_for(@parts, arrival.recorder, part_number)
    else panic("a part's number has passed `can_number`")
  @parts.push(Part { recorder: arrival.recorder, arrived: now, skipped })

  prove if was.awaits(arrival) and was.is_voted_over() {
    every recorder in @setup.required { not @was_stopped_on_purpose(recorder) }
  }

  prove if not was.is_voted_over() {
    every recorder in @setup.required {
      if @was_stopped_on_purpose(recorder) { was.was_stopped_on_purpose(recorder) }
    }
  }

  prove @setup.required.count(recorder => @is_recording(recorder))
    >= @setup.required.count(recorder => was.is_recording(recorder))
}

// Closes the take, unless it's closed already.
pub fn Take.close(edit self, now: Reading) {
  if @closed is not none { return }

  // After a reboot there's only the date to go by, and it may have been set back.
  var cut = max(now.on_clock_of(@opened), @opened.date)
  for at, part in @parts {
    invariant every earlier in @parts[..at] { vote.ran_until(earlier) <= cut }

    cut = max(cut, part.progress.recorded?.to else part.arrived)
  }

  @closed = cut
  for edit part in @parts { part.progress.end_at(cut) }
}
