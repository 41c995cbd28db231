import ./clocks { Reading }

fn stage_needing(required: takes.Recorders) -> Stage {
  Stage(Setup { required, window: 2s }, "12A")
}

fn stage_of_three() -> Stage { stage_needing(["camera", "screens", "sound"]) }

fn reading(time: Duration) -> Reading {
  Reading { date: Moment.epoch() + time, boot: "a", uptime: time }
}

// Returns the name of the take that the recorder is given.
fn Stage.start(edit self, recorder: Name, time: Duration, highest_on_disk: Int = 0) -> Text {
  id = @admit(Arrival { recorder, at: reading(time) }, highest_on_disk)
  @takes[id.take_at].label.name()
}

test "recorders that start within the window share a take, whoever got the lock first" {
  var current = stage_of_three()
  expect current.start("camera", 10s) == "12A_T001"
  expect current.start("sound", each(8s, 9999ms, 10s, 12s)) == "12A_T001"
}

test "each shot has its own numbers, which go on when the shot comes back" {
  var current = stage_of_three()
  expect current.start("camera", 10s) == "12A_T001"
  expect current.start("camera", 20s) == "12A_T002"
  current.name_shot("13")
  expect current.start("camera", 30s) == "13_T001"
  current.name_shot("12A")
  expect current.start("camera", 40s) == "12A_T003"
}

test "a new shot name within the window doesn't split the take" {
  var current = stage_of_three()
  expect current.start("camera", 10s) == "12A_T001"
  current.name_shot("13")
  expect current.start("sound", 11s) == "12A_T001"
}

test "a number that has a folder isn't used again" {
  var current = stage_of_three()
  expect current.start("camera", 10s, highest_on_disk: 999) == "12A_T1000"
  expect current.start("camera", 20s, highest_on_disk: Int.max_value()) fails OutOfNumbers {}
}
