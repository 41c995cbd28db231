// What the wrappers on a stage agree on. This module has the rules, and uses no ports.
import json { Json }
import ./names { Name }
import ./progress { Progress }
import ./takes { Arrival, Label, Part, Setup, Take }

pub type Stage {
  pub readonly setup: Setup,
  // The shot that the next take will belong to.
  pub readonly shot: Name,
  // Oldest first. Only the newest can be joined.
  pub readonly takes: List<Take> = [],
}
  // No take is ever dropped or relabeled.
  claim every method {
    @takes.size >= (old @takes).size
      and every at, was in old @takes { @takes[at].label == was.label }
  }
  // A new take's number is above all the others in its shot.
  claim every method {
    every at in (old @takes).size..@takes.size {
      every earlier in @takes[..at] {
        if earlier.label.shot == @takes[at].label.shot {
          earlier.label.number < @takes[at].label.number
        }
      }
    }
  }

pub Stage is Json { is_saved = true }

// Where a part is kept: the position of its take in the stage, and its own in that take.
pub data PartId { take_at: Size, part_at: Size }

pub data OutOfNumbers {}

pub OutOfNumbers is Shown {
  fn text(self) -> LogLine { "this shot has no take numbers left" }
}

pub fn Stage.new(setup: Setup, shot: Name) -> Stage { Stage { setup, shot } }

pub fn Stage.set_up(edit self, setup: Setup) { @setup = setup }

pub fn Stage.name_shot(edit self, shot: Name) {
  claim @takes == old @takes

  @shot = shot
}

// Returns the parts that hadn't ended when they were last checked.
pub fn Stage.alive_parts(self) -> List<PartId> {
  var alive = List<PartId>()
  for take_at, one in @takes {
    for part_at, part in one.parts {
      if part.progress.state.is_alive() { alive.push(PartId { take_at, part_at }) }
    }
  }

  alive
}

pub fn Stage.part(self, id: PartId) -> read Part { @takes[id.take_at].parts[id.part_at] }

pub fn Stage.part_key(self, id: PartId) -> Text { @takes[id.take_at].part_key(id.part_at) }

pub fn Stage.set_progress(edit self, id: PartId, latest: Progress) {
  @takes[id.take_at].parts[id.part_at].progress = latest
}

// Adds a part for the arrival, to the newest take or else to a new one. `highest_on_disk` is the
// highest number that has a folder in the current shot, which this record may not know of.
pub fn Stage.admit(edit self, arrival: Arrival, highest_on_disk: Int) -> PartId {
  if not (@takes.last() is some(newest) and newest.accepts(arrival)) {
    number = max(highest_number(@takes, @shot), highest_on_disk).checked_add(1)
      else fail OutOfNumbers {}
    @takes.push(Take { label: Label { shot: @shot, number }, setup: @setup, opened: arrival.at })
  }

  take_at = @takes.size - 1
  edit joined = @takes[take_at]
  joined.parts.push(Part {
    recorder: arrival.recorder,
    arrived: arrival.at.on_clock_of(joined.opened),
  })

  PartId { take_at, part_at: joined.parts.size - 1 }
}

fn highest_number(all: [Take], shot: Str) -> Int {
  claim result >= 0
  claim every one in all {
    if one.label.shot == shot { one.label.number <= result }
  }

  var highest = 0
  for one in all {
    if one.label.shot == shot { highest = max(highest, one.label.number) }
  }

  highest
}
