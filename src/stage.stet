// What the wrappers on a stage agree on. This module has the rules, and uses no ports.
import json { Json }
import ./clocks { Reading }
import ./names { Name }
import ./progress { Progress, credits }
import ./takes { Arrival, Label, Part, Setup, Straggler, Take, window_start }
import ./vote { is_running }

// A take's number, as it's read from the clapperboard.
pub type BoardNumber = Int where 1 <= it <= 9999, "has to be from 1 to 9999"

pub type Stage {
  pub readonly setup: Setup,
  // The shot that the next take will belong to.
  pub readonly shot: Name,
  // Oldest first. Only the newest can be joined.
  pub readonly takes: List<Take> = [],
  // The number that's waiting for a shot's next take, if it has been given one.
  pub readonly next_numbers: Map<Name, BoardNumber> = Map(),
}
  // No part of a closed take is running, or has any time after the cut.
  claim every one in @takes {
    if one.closed is some(cut) {
      every part in one.parts { part.progress.is_over_by(cut) }
    }
  }
  // No take is ever dropped or relabeled. Each keeps its setup, its opening and its parts, so a
  // part never moves to a later take. A closed one keeps its cut, and never gains a part.
  claim every method { keeps_takes(old self, self) }
  // A new take's number is above all the others in its shot.
  claim every method {
    every at in (old @takes).size..@takes.size {
      every earlier in @takes[..at] {
        if earlier.label.shot == @takes[at].label.shot {
          earlier.label.number < @takes[at].label.number
        }
      }
    }
  }

// An earlier version refuses a field that it doesn't know, so one that's empty is left out.
pub Stage is Json {
  is_saved = true
  omits_defaults = true
}

pub spec fn keeps_takes(was: Stage, now: Stage) -> Bool {
  every at, one in was.takes { at < now.takes.size and continues(one, now.takes[at]) }
}

// A number that was waiting is still there, and no other has appeared, outside the current shot.
pub spec fn keeps_other_numbers(was: Stage, now: Stage) -> Bool {
  every shot: Name {
    shot == now.shot or now.next_numbers.get(shot) == was.next_numbers.get(shot)
  }
}

// The same take, perhaps with more progress, and with more parts unless it was closed.
spec fn continues(was: Take, now: Take) -> Bool {
  now.label == was.label
    and now.setup == was.setup
    and now.opened == was.opened
    and now.parts.size >= was.parts.size
    and (was.closed is none
      or (now.closed == was.closed
        and now.fresh_roll == was.fresh_roll
        and now.parts.size == was.parts.size))
    and every at, part in was.parts {
      now.parts[at].recorder == part.recorder and now.parts[at].arrived == part.arrived
    }
}

// Where a part is kept: the position of its take in the stage, and its own in that take.
pub data PartId { take_at: Size, part_at: Size }

pub data OutOfNumbers {}

pub OutOfNumbers is Shown {
  fn text(self) -> LogLine { "this shot has no take numbers left" }
}

pub data NumberPassed { highest: Label }

pub NumberPassed is Shown {
  fn text(self) -> LogLine { "the next number has to be higher than {@highest.name()}" }
}

pub fn Stage.new(setup: Setup, shot: Name) -> Stage {
  claim result.takes.is_empty() and result.next_numbers.is_empty()

  Stage { setup, shot }
}

pub fn Stage.set_up(edit self, setup: Setup) {
  claim @setup == setup and @shot == old @shot and @takes == old @takes
  claim identical(@next_numbers, old @next_numbers)

  @setup = setup
}

pub fn Stage.name_shot(edit self, shot: Name) {
  claim @shot == shot and @setup == old @setup and @takes == old @takes
  claim identical(@next_numbers, old @next_numbers)

  @shot = shot
}

// Names the shot, and keeps `number` for the next take that opens in it. `highest_on_disk` is the
// highest number that has a folder in that shot.
pub fn Stage.set_next(edit self, shot: Name, number: BoardNumber, highest_on_disk: Int) {
  claim succeeds == is_above_all(old @takes, shot, highest_on_disk, number)
  claim if fails { identical(self, old self) }
  claim if succeeds { @shot == shot and @next_numbers.get(shot) == number }
  claim keeps_other_numbers(old self, self) and @setup == old @setup and @takes == old @takes

  // Later takes count on from it, so even a free number below the highest would lead to a used one.
  highest = max(highest_take_in_record(@takes, shot), highest_on_disk)
  if number <= highest {
    fail NumberPassed { highest: Label { shot, number: highest } }
  }

  @shot = shot
  @next_numbers[shot] = number
}

spec fn is_above_all(all: [Take], shot: Str, highest_on_disk: Int, number: Int) -> Bool {
  number > max(highest_on_disk, 0) and every one in all {
    if one.label.shot == shot { one.label.number < number }
  }
}

// Returns the parts that hadn't ended when they were last checked.
pub fn Stage.alive_parts(self) -> List<PartId> {
  var alive = List<PartId>()
  for take_at, one in @takes {
    for part_at, part in one.parts {
      if part.progress.state.is_alive() { alive.push(PartId { take_at, part_at }) }
    }
  }

  alive
}

// Finds a take again. Its name isn't enough, since a stage that was wiped can give that out anew.
pub fn Stage.latest_of(self, known: Take) -> read Take? {
  @takes.last_where(one => one.label == known.label and one.opened == known.opened)
}

pub fn Stage.part(self, id: PartId) -> read Part { @takes[id.take_at].parts[id.part_at] }

pub fn Stage.part_key(self, id: PartId) -> Text { @takes[id.take_at].part_key(id.part_at) }

pub fn Stage.set_progress(edit self, id: PartId, latest: Progress) {
  claim identical(@next_numbers, old @next_numbers)

  // What a recorder does counts for its own part, and for no other part or take.
  claim @takes.size == old @takes.size
  claim every take_at, was in old @takes {
    @takes[take_at] == Take { ..was, parts: @takes[take_at].parts }
      and @takes[take_at].parts.size == was.parts.size
      and every part_at, part in was.parts {
        if take_at == id.take_at and part_at == id.part_at {
          is_kept_as(latest, was.closed, @takes[take_at].parts[part_at].progress)
        } else {
          @takes[take_at].parts[part_at].progress == part.progress
        }
      }
  }

  // Neither more credit for a recorder nor its exit after a stop changes the vote.
  claim if vote.are_alike((old @takes)[id.take_at].parts[id.part_at].progress, latest) {
    vote.says_over(@takes[id.take_at]) == vote.says_over((old @takes)[id.take_at])
  }

  var kept = latest
  if @takes[id.take_at].closed is some(cut) { kept.end_at(cut) }
  @takes[id.take_at].parts[id.part_at].progress = kept
}

// A cut stops a part that's running, and takes away exactly its credit from then on.
spec fn is_kept_as(latest: Progress, closed: Moment?, kept: Progress) -> Bool {
  cut = closed else return kept == latest
  kept.state == (if latest.state is :running { :stopping } else { latest.state })
    and every time: Moment {
      credits(kept, time) == (credits(latest, time) and time < cut)
    }
}

pub fn Stage.close(edit self, take_at: Size, now: Reading) {
  claim @takes[take_at].closed is not none
  claim identical(@next_numbers, old @next_numbers)

  // Other takes aren't touched, and nor is one that's closed already.
  claim @takes.size == old @takes.size and @setup == old @setup and @shot == old @shot
  claim every at, was in old @takes {
    if at != take_at or was.closed is not none { @takes[at] == was }
  }

  // The cut is now, unless the take already has something later.
  spec open = (old @takes)[take_at]
  spec time = now.on_clock_of(open.opened)
  claim if open.closed is none
      and open.opened.date <= time
      and every part in open.parts { vote.ran_until(part) <= time } {
    @takes[take_at].closed == time
  }

  // The parts that were running are stopped on purpose, and the others stay as they were.
  claim @takes[take_at].parts.size == open.parts.size
  claim every at, part in open.parts {
    @takes[take_at].parts[at].progress
      == if part.progress.state is :running {
        Progress { ..part.progress, state: :stopping }
      } else {
        part.progress
      }
  }

  @takes[take_at].close(now)
}

// A start is admitted in two steps. `take_to_join` decides where it belongs, and then `join_newest`
// or `open_take` gives it a part.

// Returns the newest take if the arrival belongs to it, and none if it has to open the next. The
// claims follow the rows of README.md's table under "Who belongs together".
pub fn Stage.take_to_join(self, arrival: Arrival) -> read Take? {
  // Only the newest take can be joined.
  claim result is none or result == @takes.last()

  // Row 1: nobody joins a closed take.
  claim if result is some(newest) { newest.closed is none }

  // Row 2: a newcomer that starts within the window joins, whatever the others have done since.
  claim if @takes.last() is some(newest)
      and newest.closed is none
      and is_in_window(newest, arrival)
      and is_new_to(newest, arrival) {
    result is not none
  }

  // Row 3: with `--rejoin`, a start joins while anyone is recording.
  claim if @takes.last() is some(newest) and can_rejoin(newest, arrival) { result is not none }

  // Row 4: once the take is voted over, any other start opens the next.
  claim if @takes.last() is some(newest)
      and vote.says_over(newest)
      and not (is_in_window(newest, arrival) and is_new_to(newest, arrival))
      and not can_rejoin(newest, arrival) {
    result is none
  }

  // Row 5: otherwise, whoever starts together with anyone who's in it joins.
  claim if @takes.last() is some(newest)
      and newest.closed is none
      and not vote.says_over(newest)
      and any part in newest.parts { starts_within(newest, part.arrived, arrival) } {
    result is not none
  }

  // Row 6: so does one that began before any of its starts, while anyone is recording it.
  claim if @takes.last() is some(newest)
      and not vote.says_over(newest)
      and was_overtaken(newest, arrival) {
    result is not none
  }

  // Rows 7 and 8: for any other start, only a required recorder keeps a take open.
  claim if @takes.last() is some(newest)
      and not can_rejoin(newest, arrival)
      and not was_overtaken(newest, arrival)
      and not (is_in_window(newest, arrival) and is_new_to(newest, arrival))
      and every part in newest.parts { not starts_within(newest, part.arrived, arrival) } {
    (result is not none)
      == (not vote.says_over(newest)
        and not is_running(newest, arrival.recorder)
        and any recorder in newest.setup.required { is_running(newest, recorder) })
  }

  if @takes.last() is some(newest) and newest.accepts(arrival) { newest } else { none }
}

pub fn Stage.join_newest(edit self, arrival: Arrival, part_number: Int) -> PartId {
  proved require @take_to_join(arrival) is not none
  spec newest = old @takes.size - 1
  spec was = (old @takes)[newest]

  // A start that belongs to the newest take is never refused.
  claim succeeds

  // README.md's "Part numbers": the part goes after the earlier ones, and has the given number.
  claim result.take_at == newest and result.part_at == was.parts.size
  claim @takes[newest].parts[..result.part_at] == was.parts and ends_with(self, result, arrival)
  claim if @takes[newest].part_number(result.part_at) returns given { given == part_number }

  // README.md's "Rolling a take afresh": the window only runs again for a newcomer to a take that's
  // voted over, and never ends any sooner.
  claim if rolls_afresh(was, arrival) {
    window_start(@takes[newest]) == max(window_start(was), arrival.at.on_clock_of(was.opened))
  } else {
    @takes[newest].fresh_roll == was.fresh_roll
  }

  // That sets aside every stop so far, and no other part, so later stops still count.
  claim if rolls_afresh(was, arrival) {
    every at: Int {
      vote.is_set_aside(@takes[newest], at)
        == (0 <= at < was.parts.size and vote.is_on_purpose(was.parts[at].progress.state))
    }
  }

  // So nobody is left in a take that's voted over, where those who start with it couldn't follow,
  // unless it asked to rejoin one that already was.
  claim if vote.says_over(@takes[newest]) { arrival.rejoins and vote.says_over(was) }

  // Nothing else changes. The take keeps its name, setup and opening, and a number goes on waiting.
  claim @takes.size == old @takes.size and every at in 0..newest { @takes[at] == (old @takes)[at] }
  claim @takes[newest]
    == Take { ..was, parts: @takes[newest].parts, fresh_roll: @takes[newest].fresh_roll }
  claim @shot == old @shot and identical(@next_numbers, old @next_numbers)

  take_at = @takes.size - 1
  edit joined = @takes[take_at]
  joined.join(arrival, part_number)
  PartId { take_at, part_at: joined.parts.size - 1 }
}

// `highest_on_disk` is the highest number that has a folder in the current shot, which this record
// may not know of.
pub fn Stage.open_take(edit self, arrival: Arrival, highest_on_disk: Int) -> PartId {
  proved require @take_to_join(arrival) is none
  spec count = old @takes.size

  // README.md's "Take numbers": the take is in the current shot. It gets the waiting number if
  // that's still free, and otherwise the lowest that's above all in the record and on disk.
  claim if succeeds { @takes[count].label.shot == @shot }
  claim if succeeds {
    given = @takes[count].label.number
    if (old @next_numbers).get(@shot) is some(waiting)
        and is_above_all(old @takes, @shot, highest_on_disk, waiting) {
      given == waiting
    } else {
      is_above_all(old @takes, @shot, highest_on_disk, given)
        and not is_above_all(old @takes, @shot, highest_on_disk, given - 1)
    }
  }

  // A number waits until a take opens in its own shot, and no longer.
  claim @shot == old @shot and keeps_other_numbers(old self, self)
  claim if succeeds { not @next_numbers.has(@shot) }

  // It's only refused if its shot has used the highest number there is, and then nothing changes.
  claim if fails { identical(self, old self) }
  claim if fails {
    highest_on_disk == Int.max_value() or any one in old @takes {
      one.label.shot == @shot and one.label.number == Int.max_value()
    }
  }

  // README.md's "Who belongs together": a new take has only this part, whoever is still finishing.
  claim if succeeds {
    result.take_at == count
      and result.part_at == 0
      and ends_with(self, result, arrival)
      and @takes[count].parts[0].skipped == 0
  }

  // It has the current setup, and is open to those who start with it.
  claim if succeeds {
    @takes[count].setup == old @setup
      and @takes[count].opened == arrival.at
      and @takes[count].fresh_roll is none
      and @takes[count].closed is none
      and not vote.says_over(@takes[count])
  }

  // No earlier take is touched.
  claim every at, was in old @takes { @takes[at] == was }

  var number = max(highest_take_in_record(@takes, @shot), highest_on_disk).checked_add(1)
    else fail OutOfNumbers {}

  // A folder may have overtaken the waiting number since it was set.
  if @next_numbers.swap_remove(@shot) is some(waiting) { number = max(number, waiting) }
  label = Label { shot: @shot, number }
  var opened = Take { label, setup: @setup, stragglers: @stragglers(), opened: arrival.at }
  opened.join(arrival, part_number: 1)
  @takes.push(opened)
  PartId { take_at: @takes.size - 1, part_at: 0 }
}

// It's the last part of the newest take, is the arrival's, and has yet to start.
spec fn ends_with(current: Stage, id: PartId, arrival: Arrival) -> Bool {
  id.take_at == current.takes.size - 1
    and current.takes.last() is some(newest)
    and id.part_at == newest.parts.size - 1
    and newest.parts.last() is some(part)
    and part.recorder == arrival.recorder
    and part.arrived == arrival.at.on_clock_of(newest.opened)
    and part.progress == Progress {}
}

spec fn rolls_afresh(one: Take, arrival: Arrival) -> Bool {
  vote.says_over(one) and is_in_window(one, arrival) and is_new_to(one, arrival)
}

spec fn starts_within(one: Take, other_start: Moment, arrival: Arrival) -> Bool {
  now = arrival.at.on_clock_of(one.opened)
  (if now >= other_start { now - other_start } else { other_start - now }) <= one.setup.window
}

spec fn is_in_window(one: Take, arrival: Arrival) -> Bool {
  now = arrival.at.on_clock_of(one.opened)
  one.opened.date - now <= one.setup.window and now - window_start(one) <= one.setup.window
}

spec fn is_new_to(one: Take, arrival: Arrival) -> Bool {
  every part in one.parts { part.recorder != arrival.recorder }
}

spec fn can_rejoin(one: Take, arrival: Arrival) -> Bool {
  arrival.rejoins and any part in one.parts { part.progress.state is :running }
}

spec fn was_overtaken(one: Take, arrival: Arrival) -> Bool {
  (any part in one.parts { arrival.at.on_clock_of(one.opened) < part.arrived })
    and any part in one.parts { part.progress.state is :running }
}

fn Stage.stragglers(self) -> List<Straggler> {
  @alive_parts()
    .map(id => Straggler { recorder: @part(id).recorder, finishing: @takes[id.take_at].label })
}

fn highest_take_in_record(all: [Take], shot: Str) -> Int {
  claim result >= 0
  claim result == 0 or any one in all { one.label.shot == shot and one.label.number == result }
  claim every one in all {
    if one.label.shot == shot { one.label.number <= result }
  }

  var highest = 0
  for one in all {
    if one.label.shot == shot { highest = max(highest, one.label.number) }
  }

  highest
}
