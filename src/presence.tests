import system { FakeDisk }
import ./stretches { Stretch }

with Fs, Disk, FileInfo, FileControl = FakeDisk.new()

fn running_for(length: Duration) -> Progress {
  Progress { recorded: Stretch { from: Moment.epoch(), to: Moment.epoch() + length } }
}

test "a part whose progress can't be read keeps the credit that was saved" {
  _ = announce("stage", "key")
  io.save("stage/.slate/live/key/progress", each("", `{"state":`))
  expect check("stage", "key", running_for(5s)) == Progress { ..running_for(5s), state: :lost }
}

test "a new part gets no credit from what a lost record's part left under its key" {
  io.make_folders("stage/.slate/live/key")
  io.save("stage/.slate/live/key/progress", json.encode(running_for(5s)))
  _presence = announce("stage", "key")
  expect check("stage", "key", Progress {}) == Progress {}
}

test "a stop that was saved outlasts a power cut that brings back older progress" {
  _ = announce("stage", "key")
  io.save("stage/.slate/live/key/progress", json.encode(running_for(1s)))
  expect check("stage", "key", Progress { ..running_for(5s), state: :stopping }).state
    == :lost_stopping
}
