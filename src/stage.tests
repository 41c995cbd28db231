import ./progress { State }
import ./stretches { Stretch }

fn stage_needing(required: takes.Recorders) -> Stage {
  Stage(Setup { required, window: 2s }, "12A")
}

fn stage_of_three() -> Stage { stage_needing(["camera", "screens", "sound"]) }

fn reading(time: Duration) -> Reading {
  Reading { date: Moment.epoch() + time, boot: "a", uptime: time }
}

// Admits a start as a wrapper does, when the record knows of every part's folder.
fn Stage.admit(edit self, arrival: Arrival, highest_on_disk: Int) -> PartId {
  newest = @take_to_join(arrival) else return @open_take(arrival, highest_on_disk)
  @join_newest(arrival, newest.last_part_number(arrival.recorder) + 1)
}

// Returns the name of the take that the recorder is given.
fn Stage.start(edit self, recorder: Name, time: Duration, highest_on_disk: Int = 0) -> Text {
  id = @admit(Arrival { recorder, at: reading(time) }, highest_on_disk)
  @takes[id.take_at].label.name()
}

// Changes the state of every part of this recorder's that's alive.
fn Stage.mark(edit self, recorder: Str, state: State) {
  for id in @alive_parts() {
    if @part(id).recorder == recorder { @set_progress(id, Progress { state }) }
  }
}

// Returns a stage on which every required recorder has been rolling 12A_T001 since time 0.
fn rolling(required: takes.Recorders = ["camera", "screens", "sound"]) -> Stage {
  var current = stage_needing(required)
  for recorder in required { _ = current.start(recorder, 0s) }
  current
}

test "recorders that start within the window share a take, whoever got the lock first" {
  var current = stage_of_three()
  expect current.start("camera", 10s) == "12A_T001"
  expect current.start("sound", each(8s, 9999ms, 10s, 12s)) == "12A_T001"
}

test "each shot has its own numbers, which go on when the shot comes back" {
  var current = stage_of_three()
  expect current.start("camera", 10s) == "12A_T001"
  expect current.start("camera", 20s) == "12A_T002"
  current.name_shot("13")
  expect current.start("camera", 30s) == "13_T001"
  current.name_shot("12A")
  expect current.start("camera", 40s) == "12A_T003"
}

test "a new shot name within the window doesn't split the take" {
  var current = stage_of_three()
  expect current.start("camera", 10s) == "12A_T001"
  current.name_shot("13")
  expect current.start("sound", 11s) == "12A_T001"
}

test "a number that has a folder isn't used again" {
  var current = stage_of_three()
  expect current.start("camera", 10s, highest_on_disk: 999) == "12A_T1000"
  expect current.start("camera", 20s, highest_on_disk: Int.max_value()) fails OutOfNumbers {}
}

test "a waiting number goes to the next take that opens, and not to a start that joins one" {
  var current = rolling(["camera", "sound"])
  current.set_next("12A", 7, 1)
  current.mark("sound", :crashed(1))
  expect current.start("witness", 1s) == "12A_T001"
  expect current.start("sound", 1m) == "12A_T001"
  expect current.start("camera", 2m) == "12A_T007"
  expect current.start("sound", 2m) == "12A_T007"
  expect current.start("camera", 3m) == "12A_T008"
}

test "a number that isn't above all that its shot has used is refused, even if it was passed over" {
  var current = rolling(["camera"])
  current.set_next("12A", 7, 0)
  expect current.start("camera", 1m) == "12A_T007"
  current.set_next("12A", 20, 0)
  current.name_shot("13")
  before = copy current
  (number, on_disk, highest) = each((1, 0, 7), (5, 0, 7), (7, 0, 7), (9, 9, 9), (8, 9, 9))
  expect current.set_next("12A", number, on_disk) fails NumberPassed {
    highest: Label { shot: "12A", number: highest },
  }

  expect current == before
}

test "a folder that has overtaken a waiting number isn't used again" {
  var current = stage_of_three()
  current.set_next("12A", 7, 0)
  (on_disk, expected) = each((6, "12A_T007"), (7, "12A_T008"), (9, "12A_T010"))
  expect current.start("camera", 10s, on_disk) == expected
  expect current.next_numbers.is_empty()
}

type Shot = wide | medium | close_up
type SmallNumber = Int where 1 <= it <= 12  // So that it often meets a number that has been used.
type Call = names(Shot) | numbers(Shot, SmallNumber) | sets_up | rolls

test "each shot counts on as its own clapperboard does" (calls: List<Call>) {
  var current = Stage(Setup { required: ["camera"], window: 2s }, "wide"), shot = Shot.wide
  var board = [1, 1, 1], slated = [0, 0, 0]
  for at, call in calls {
    match call {
      :names(other) => {
        current.name_shot(other.name)
        shot = other
      }
      :numbers(other, number) => if number > slated[Int(other)] {
        current.set_next(other.name, number, 0)
        shot = other
        board[Int(shot)] = number
      } else {
        expect current.set_next(other.name, number, 0) fails NumberPassed { .. }
      }
      :sets_up => current.set_up(Setup { required: ["sound"], window: 5s })
      :rolls => {
        expect current.start("camera", 1m * at) == "{shot.name}_T{board[Int(shot)].zero_pad(3)}"
        slated[Int(shot)] = board[Int(shot)]
        board[Int(shot)] += 1
      }
    }
  }
}

test "a recorder that restarts while the others roll adds a part, under the take's old name" {
  var current = rolling()
  current.name_shot("13")
  current.mark("sound", each(:crashed(1), :lost, :stopping, :stopped(0)))
  expect current.start("sound", 1m) == "12A_T001"
  expect current.takes[0].part_number(3) == 2 and current.takes[0].made_roll("sound")
}

test "a recorder that's still finishing is kept apart from the next take" {
  var current = rolling()
  current.mark("camera", each(:stopped(0), :stopping, :crashed(1)))
  current.mark("sound", :stopped(0))
  current.mark("screens", each(:running, :stopping))
  expect current.start(each("camera", "screens", "sound", "stills"), 1m) == "12A_T002"
  expect current.takes[0].parts.size == 3 and current.takes[1].parts.size == 1
  expect current.takes[1].stragglers.has(Straggler {
    recorder: "screens",
    finishing: current.takes[0].label,
  })
}

test "of two recorders, one that crashed rejoins, and one that was stopped has to ask" {
  var current = rolling(["camera", "sound"])
  current.mark("sound", :crashed(1))
  expect current.start("sound", 1m) == "12A_T001"
  current.mark("sound", :stopped(0))
  expect current.admit(Arrival { recorder: "sound", at: reading(2m), rejoins: true }, 0).take_at
    == 0
  current.mark("sound", :stopped(0))
  expect current.start("sound", 3m) == "12A_T002"
}

test "a take that nobody is recording can't be rejoined" {
  var current = rolling(["camera"])
  current.mark("camera", each(:crashed(1), :lost, :stopping, :stopped(0)))
  expect current.admit(Arrival { recorder: "camera", at: reading(1m), rejoins: true }, 0).take_at
    == 1
}

test "a recorder that starts after the window is filed with the take, but has missed the roll" {
  var current = stage_of_three()
  expect current.start("camera", 0s) == "12A_T001"
  expect current.start("screens", 2s) == "12A_T001" and current.takes[0].made_roll("screens")
  expect current.start("sound", each(2001ms, 1m)) == "12A_T001"
  expect not current.takes[0].made_roll("sound")
}

test "a false start is over at once, even within its window" {
  var current = rolling()
  for recorder in ["camera", "screens"] { current.mark(recorder, :stopped(0)) }
  current.mark("sound", :crashed(1))
  expect current.start("sound", 1900ms) == "12A_T002"
  expect current.start("camera", 2100ms) == "12A_T002"
}

test "after a false start, both get one take, whichever is first" {
  var current = stage_needing(["camera", "sound"])
  _ = current.start("camera", 0s)
  current.mark("camera", each(:stopping, :stopped(0)))
  (first, second, expected): (Name, Name, Str) =
    each(("sound", "camera", "12A_T001"), ("camera", "sound", "12A_T002"))
  expect current.start(first, 1s) == expected
  expect current.start(second, 1s) == expected
}

test "after a false start, those who start on either side of its window's end all make the roll" {
  var current = stage_of_three()
  _ = current.start("sound", 0s)
  current.mark("sound", :stopped(0))
  expect current.start("camera", 1800ms) == "12A_T001"
  crew: List<Name> = each(["screens", "sound"], ["sound", "screens"])
  for recorder in crew { expect current.start(recorder, 2200ms) == "12A_T001" }
  expect current.setup.required.all(recorder => current.takes[0].made_roll(recorder))
}

// Returns a stage whose sound was told to stop at once, and whose take was rolled afresh at 1.8 s.
fn rolled_afresh_by(newcomer: Name) -> Stage {
  var current = stage_of_three()
  _ = current.start("sound", 0s)
  current.mark("sound", :stopping)
  expect current.start(newcomer, 1800ms) == "12A_T001"
  current
}

test "the window runs again from a fresh roll, whether or not its recorder is required" {
  newcomer: Name = each("camera", "witness")
  var current = rolled_afresh_by(newcomer)
  current.mark(newcomer, :stopped(0))
  (time, is_in_time) = each((3800ms, true), (3801ms, false))
  _ = current.start("screens", time)
  expect current.takes[0].made_roll("screens") == is_in_time
}

test "a stop from before a fresh roll doesn't count once its recorder exits, but later ones do" {
  var current = rolled_afresh_by("camera")
  current.mark("sound", :stopped(0))
  expect not current.takes[0].is_voted_over()
  expect current.start("sound", 2s) == "12A_T001"
  current.mark(each("camera", "sound"), :stopping)
  expect current.start("sound", 3s) == "12A_T002"
}

test "a recorder that rolls on through a fresh roll keeps its vote, and another roll can follow" {
  var current = stage_of_three()
  for recorder in ["camera", "sound"] { _ = current.start(recorder, 0s) }
  current.mark("sound", :stopped(0))
  expect current.start("witness", 2s) == "12A_T001" and not current.takes[0].is_voted_over()
  current.mark("camera", :stopped(0))
  expect current.takes[0].is_voted_over()
  expect current.start("screens", 4s) == "12A_T001" and not current.takes[0].is_voted_over()
  expect current.start("stills", 6s) == "12A_T001" and current.takes[0].made_roll("stills")
}

test "a fresh roll that was slow to get the lock doesn't make anyone late" {
  var current = stage_of_three()
  _ = current.start("sound", 10s)
  _ = current.start("screens", 12s)
  current.mark("sound", :stopped(0))
  expect current.start("camera", 9s) == "12A_T001" and not current.takes[0].is_voted_over()
  expect current.takes[0].made_roll("screens")
}

// Checks that the newest take's roll closes at this time, by starting a recorder that's new to it.
fn Stage.expect_roll_to_close(self, time: Duration) {
  for (delay, is_in_time) in [(0ms, true), (1ms, false)] {
    var later = copy self
    expect later.start("latecomer", time + delay) == "12A_T001"
    expect later.takes[0].made_roll("latecomer") == is_in_time
  }
}

test "a required start that was slow to get the lock doesn't close the roll early" {
  (camera, closes) = each((9s, 12s), (11s, 13s))
  var current = stage_of_three()
  _ = current.start("witness", 10s)
  _ = current.start("camera", camera)
  _ = current.start("sound", 8500ms)
  current.expect_roll_to_close(closes)
}

test "after a fresh roll, the roll runs from the next required start to reach the record" {
  (witness, camera, closes) = each((11s, 12s, 14s), (11s, 10900ms, 13s), (9900ms, 11s, 13s))
  var current = stage_of_three()
  _ = current.start("sound", 10s)
  _ = current.start("screens", 10500ms)
  current.mark("sound", :stopped(0))
  _ = current.start("witness", witness)
  _ = current.start("camera", camera)
  current.expect_roll_to_close(closes)
}

test "a fresh roll that was held up leaves the first required start its whole window" {
  var current = stage_of_three()
  _ = current.start("witness", 0s)
  _ = current.start("camera", 1900ms)
  current.mark("camera", :stopped(0))
  _ = current.start("screens", 1s)
  current.expect_roll_to_close(3900ms)
}

test "a start that was slow to get the lock doesn't split two others" {
  var current = rolling(["camera"])
  expect current.start("witness", 10s) == "12A_T001"
  expect current.start("stills", 8500ms) == "12A_T001"
  expect current.start("camera", 11s) == "12A_T001"
}

test "a held-up start joins if it began before any one of the take's starts" {
  var current = rolling(["camera", "sound"])
  _ = current.start("witness", 1m)
  (time, expected) = each((0s - 1h, "12A_T001"), (30s, "12A_T001"), (62001ms, "12A_T002"))
  expect current.start("camera", time) == expected
}

test "a held-up start opens the next take if the newest is closed, voted over or not recording" {
  var current = rolling(["camera", "sound"])
  match each(0..3) {
    0 => current.close(0, reading(1s))
    1 => current.mark("sound", :stopped(0))
    else => for recorder in ["camera", "sound"] { current.mark(recorder, :crashed(1)) }
  }

  expect current.start("camera", 0s - 4s) == "12A_T002"
}

test "a recorder that's started twice at once doesn't split the take" {
  var current = rolling()
  expect current.start("camera", 1s) == "12A_T001"
}

fn Stage.end_part(edit self, part_at: Size, state: State, time: Duration) {
  id = PartId { take_at: 0, part_at }
  recorded = Stretch { from: @part(id).arrived, to: reading(time).date }
  @set_progress(id, Progress { state, recorded })
}

test "a stop counts unless a later part of that recorder's ran as far, and crashed" {
  (crash, is_voted_over) = each((2s, true), (4999ms, true), (5s, false), (9s, false))
  var current = rolling(["camera", "sound"])
  _ = current.start("camera", 1s)
  current.end_part(0, :stopped(0), 5s)
  current.end_part(2, :crashed(1), crash)
  expect current.takes[0].is_voted_over() == is_voted_over
}

test "a stop of a recorder's latest part counts, even if an earlier one hangs on and is killed" {
  var current = rolling(["camera", "sound"])
  _ = current.start("camera", 1s)
  current.end_part(2, :stopped(0), 5s)
  current.end_part(0, :crashed(137), 9s)
  expect current.takes[0].is_voted_over()
}

test "a recorder that isn't required can't vote a take over, or keep it rolling" {
  var current = rolling(["camera", "sound"])
  for recorder in ["stills", "witness"] { _ = current.start(recorder, 0s) }
  current.mark("stills", :stopped(0))
  current.mark("sound", :crashed(1))
  expect current.start("sound", 1m) == "12A_T001"
  current.mark("camera", :stopped(0))
  expect current.start("camera", 2m) == "12A_T002"
}

test "a witness that runs on doesn't merge two takes" {
  var current = rolling(["camera", "sound"])
  _ = current.start("witness", 0s)
  for recorder in ["camera", "sound"] { current.mark(recorder, each(:crashed(255), :lost)) }
  expect current.start("camera", 4s) == "12A_T002"
  expect current.start("sound", 4s) == "12A_T002"
}

test "a take that only a witness is recording can be joined within a window, or rejoined" {
  var current = stage_of_three()
  _ = current.start("witness", 0s)
  expect current.start("stills", 2s) == "12A_T001"
  expect current.start("camera", 4s) == "12A_T001"
  current.mark("camera", :crashed(1))
  expect current.admit(Arrival { recorder: "camera", at: reading(1m), rejoins: true }, 0).take_at
    == 0
}

test "a closed take accepts nobody, even within its window or with --rejoin" {
  var current = rolling(["camera", "sound"])
  current.mark("sound", each(:running, :stopped(0), :crashed(1)))
  current.close(0, reading(1s))
  closed = copy current.takes[0]

  // The earlier of these was launched before the cut, and reached the record after it.
  at = reading(each(900ms, 1100ms))
  arrival = Arrival { recorder: each("camera", "sound", "witness"), at, rejoins: each(true, false) }
  expect current.admit(arrival, 0) == PartId { take_at: 1, part_at: 0 }
  expect current.takes[0] == closed
}

test "closing an older take doesn't split the newest, and closing it again changes nothing" {
  var current = rolling(["camera", "sound"])
  expect current.start("camera", 1m) == "12A_T002"
  current.close(0, reading(1m))
  expect current.start("sound", 61s) == "12A_T002"
  expect current.takes[1].parts.all(part => part.progress.state is :running)
  closed = copy current.takes
  current.close(0, reading(2m))
  expect current.takes == closed
}

test "a part's time ends at the cut, however late its wrapper hears of it" {
  var current = rolling(["camera"])
  current.end_part(0, :running, 7800ms)
  current.close(0, reading(8s))
  current.end_part(0, :running, 9s)
  recorded = Stretch { from: reading(0s).date, to: reading(8s).date }
  expect current.takes[0].parts[0].progress == Progress { state: :stopping, recorded }
}

test "a cut takes nothing from parts that had ended, even if the date was set back over a reboot" {
  var current = rolling(["camera", "sound"])
  current.end_part(0, :stopped(0), 8s)
  current.end_part(1, :crashed(1), 5s)
  ended = copy current.takes[0].parts
  current.close(0, Reading { ..reading(each(0s - 1h, 3s)), boot: "b" })
  expect current.takes[0].parts == ended and current.takes[0].closed == reading(8s).date
}

// What one of the three recorders does in a take, in which the camera always rolls to the end.
type Mishap = no_mishap | absent | crashes | restarts | finishes_slowly

test "over a day of takes, everyone gets the number that's on the clapperboard" (
  day: List<(Mishap, Mishap, u8)>,
) {
  var current = stage_of_three()
  for at, (of_screens, of_sound, order) in day {
    roll = 10m * at
    expected = "12A_T{(at + 1).zero_pad(3)}"
    crew: List<(Name, Mishap)> = [
      ("camera", :no_mishap),
      ("screens", of_screens),
      ("sound", of_sound),
    ]
    for turn in 0..3 {
      (recorder, mishap) = crew[(Int(order) + turn) % 3]
      if mishap is not :absent {
        expect current.start(recorder, roll + 900ms * turn) == expected
      }
    }

    for id in current.alive_parts() {
      if id.take_at < at { current.set_progress(id, Progress { state: :stopped(0) }) }
    }

    for (recorder, mishap) in crew {
      if mishap is :crashes | :restarts { current.mark(recorder, :crashed(1)) }
      if mishap is :restarts { expect current.start(recorder, roll + 1m) == expected }
    }

    // The screens' wrapper isn't told to stop, so they finish with no sign that they're doing so.
    for (recorder, mishap) in crew {
      if mishap is not :finishes_slowly {
        current.mark(recorder, :stopped(0))
      } else if recorder == "sound" {
        current.mark(recorder, :stopping)
      }
    }
  }
}

// The first three are required.
type Member = camera | screens | sound | stills | witness

type Step =
  | starts(Member)
  | rejoins(Member)
  | is_told_to_stop(Member)
  | exits(Member, is_clean: Bool)
  | loses_wrapper(Member)
  | cut_is_called
  | one_second_passes

// A plain model of the newest take, from README.md's rules. It orders events by their step.
data Run { member: Member, began: Int, is_recording: Bool = true, stopped_in_step: Int? = none }

data Model {
  number: Int = 0,
  runs: List<Run> = [],
  rolled: Int = 0,
  rolled_in_step: Int = 0,
  is_closed: Bool = false,
}

const required_members: List<Member> = [:camera, :screens, :sound]

fn Model.records(self, member: Member) -> Bool {
  @runs.any(run => run.member == member and run.is_recording)
}

fn Model.is_voted_over(self) -> Bool {
  runs = @runs.filter(run => not (run.stopped_in_step is some(step) and step < @rolled_in_step))
  stopped = required_members.count(member => {
    runs.last_where(run => run.member == member) is some(latest)
      and latest.stopped_in_step is not none
      and not @records(member)
  })

  stopped > 0 and stopped >= required_members.count(member => @records(member))
}

fn Model.start(edit self, member: Member, rejoins: Bool, second: Int, step: Int) {
  is_held = required_members.any(other => @records(other)) and not @records(member)
  is_recorded = @runs.any(run => run.is_recording)
  is_near = @runs.any(run => (second - run.began).abs() <= 2)
  was_overtaken = is_recorded and @runs.any(run => second < run.began)
  if @is_closed {
    self = Model { number: @number + 1, rolled: second }
  } else if @runs.first() is some(opener)
      and opener.began - 2 <= second <= @rolled + 2
      and @runs.all(run => run.member != member) {
    if @is_voted_over() {
      @rolled = second
      @rolled_in_step = step
    }
  } else if not (rejoins and is_recorded)
      and (@is_voted_over() or not (is_held or is_near or was_overtaken)) {
    self = Model { number: @number + 1, rolled: second }
  }

  @runs.push(Run { member, began: second })
}

// A start in the same instant as a fresh roll is part of it, unless a stop shows that it came
// first.
fn Model.made_roll(self, member: Member) -> Bool {
  false_start =
    @runs.find_last_where(run => run.stopped_in_step is some(step) and step < @rolled_in_step)
  first = @runs[(false_start else -1) + 1..].first_where(
    run => run.began >= @rolled and required_members.has(run.member)
  )
  @runs.any(
    run => run.member == member and not (first is some(start) and run.began > start.began + 2)
  )
}

fn Model.end(edit self, member: Member, is_on_purpose: Bool, step: Int) {
  for edit run in @runs {
    if run.member == member and run.is_recording {
      run.is_recording = false
      if is_on_purpose { run.stopped_in_step = step }
    }
  }
}

fn Stage.observe(edit self, member: Member, happen: fn(edit Progress)) {
  for id in @alive_parts() {
    var latest = copy @part(id).progress
    if @part(id).recorder == member.name { happen(edit latest) }
    @set_progress(id, latest)
  }
}

test "whoever starts and stops, the stage agrees with a plain model" (
  steps: List<Step>,
  slow: Member,
  held_up: SmallNumber,
) {
  var current = stage_of_three(), model = Model {}, second = 0
  for at, step in steps {
    now = reading(1s * second)
    match step {
      :starts(member) | :rejoins(member) => {
        rejoins = step is :rejoins(_)
        id = current.admit(Arrival { recorder: member.name, at: now, rejoins }, 0)
        model.start(member, rejoins, second, at)
        expect current.takes[id.take_at].label.number == model.number
      }
      :is_told_to_stop(member) => {
        current.observe(member, (edit latest) => latest.note(:told_to_stop(now.date)))
        model.end(member, true, at)
      }
      :exits(member, is_clean) => {
        code: u8 = if is_clean { 0 } else { 255 }
        current.observe(member, (edit latest) => latest.note(:exited(now.date, code)))
        model.end(member, is_clean, at)
      }
      :loses_wrapper(member) => {
        current.observe(member, (edit latest) => latest.lose_wrapper())
        model.end(member, false, at)
      }
      :cut_is_called => if model.number > 0 {
        current.close(current.takes.size - 1, now)
        model.is_closed = true
        for member in Member.all { model.end(member, true, at) }
      }
      :one_second_passes => second += 1
    }

    if current.takes.last() is some(newest) {
      expect newest.is_voted_over() == model.is_voted_over()
      expect Member.all.all(member => newest.made_roll(member.name) == model.made_roll(member))
    }

    // So does a start that was held up until now. It's tried on copies.
    began = second - held_up
    var trial = copy current, expected = copy model
    expected.start(slow, false, began, at)
    expect trial.start(slow.name, 1s * began) == "12A_T{expected.number.zero_pad(3)}"
  }
}
