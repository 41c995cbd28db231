// Rules that span several changes to a stage. Each function plays them out, and claims that the
// rule held. They're here to be proved, and aren't called.
import ./clocks { Reading }
import ./names { Name }
import ./progress { Progress }
import ./stage { BoardNumber, PartId, Stage }
import ./takes { Arrival, Setup }

// Every way that a stage can change.
pub type Change =
  | starts(Arrival, highest_on_disk: Int)
  | names_shot(Name)
  | sets_next(Name, BoardNumber, highest_on_disk: Int)
  | sets_up(Setup)
  | progresses(PartId, Progress)
  | closes(take_at: Size, Reading)

// Admits a start as a wrapper does, when the record knows of every part's folder.
fn admit(edit current: Stage, arrival: Arrival, highest_on_disk: Int) -> PartId {
  newest = current.take_to_join(arrival) else return current.open_take(arrival, highest_on_disk)
  current.join_newest(arrival, newest.last_part_number(arrival.recorder) + 1)
}

// Whatever went before, those who start within the window of the first of them all get its take,
// in any order, and none is refused. The shot, its next number, the setup and the folders on disk
// may change in between. The window is that take's own. A start that began earlier still, however
// long it was held up, never splits them.
pub fn crew_stays_together(
  take current: Stage,
  first: Arrival,
  first_highest_on_disk: Int,
  changes: [Change],
) -> Bool {
  require not first.rejoins
  claim if succeeds { result }

  take_at = admit(edit current, first, first_highest_on_disk).take_at
  shared = copy current.takes[take_at]
  began = first.at.on_clock_of(shared.opened)
  spec first_at = shared.parts.size - 1
  for change in changes {
    invariant take_at == current.takes.size - 1
    invariant not current.takes[take_at].is_voted_over() and current.takes[take_at].closed is none
    invariant current.takes[take_at].opened == shared.opened
    invariant current.takes[take_at].setup == shared.setup
    invariant first_at < current.takes[take_at].parts.size
      and current.takes[take_at].parts[first_at].arrived == began
      and current.takes[take_at].parts[first_at].progress.state is :running

    match change {
      :starts(other, highest_on_disk) => {
        time = other.at.on_clock_of(shared.opened)
        is_crew = time < began or time - began <= shared.setup.window
        id = admit(edit current, other, highest_on_disk) catch _ { return not is_crew }

        // A start after the window may open the next take, and then this one can't be joined.
        if id.take_at != take_at { return not is_crew }
      }
      :names_shot(shot) => current.name_shot(shot)
      :sets_next(shot, number, highest_on_disk) => current.set_next(
        shot, number, highest_on_disk,
      ) catch _ {}
      :sets_up(setup) => current.set_up(setup)
      :progresses(id, latest) => {
        // The rule lasts until there's news that one of this take's recorders ended, or of when.
        known = current.part(id).progress
        is_news = latest.state != known.state
          or (known.state is not :running and latest.recorded != known.recorded)
        if id.take_at == take_at and is_news { break }
        current.set_progress(id, latest)
      }
      :closes(closed_at, now) => {
        // Recorders with a cut between their starts haven't started together.
        if closed_at == take_at { break }
        current.close(closed_at, now)
      }
    }
  }

  true
}

// A recorder that's still finishing holds up nobody: a start gets the take that it would have got
// if that recorder had exited. It's finishing if it was told to stop, or if a later take has
// opened.
pub fn finishing_holds_up_nobody(
  take waiting: Stage,
  slow: PartId,
  exited: Progress,
  arrival: Arrival,
  highest_on_disk: Int,
) -> Bool {
  require slow.take_at < waiting.takes.size
    and slow.part_at < waiting.takes[slow.take_at].parts.size
  require slow.take_at < waiting.takes.size - 1
    or (waiting.part(slow).progress.state is :stopping
      and exited.state.is_stop()
      and exited.recorded == waiting.part(slow).progress.recorded)
  claim if succeeds { result }

  var finished = copy waiting
  finished.set_progress(slow, exited)
  admit(edit waiting, arrival, highest_on_disk) == admit(edit finished, arrival, highest_on_disk)
}

// Giving one shot a number makes no difference to a start in another: it gets the same take, with
// the same name.
pub fn other_shots_keep_their_numbers(
  take plain: Stage,
  numbered_shot: Name,
  number: BoardNumber,
  numbered_on_disk: Int,
  arrival: Arrival,
  highest_on_disk: Int,
) -> Bool {
  require numbered_shot != plain.shot
  claim if succeeds { result }

  var numbered = copy plain
  numbered.set_next(numbered_shot, number, numbered_on_disk)
  numbered.name_shot(plain.shot)
  id = admit(edit plain, arrival, highest_on_disk)
  admit(edit numbered, arrival, highest_on_disk) == id
    and numbered.takes[id.take_at].label == plain.takes[id.take_at].label
}
