import system { FakeDisk }
import ./stretches { Stretch }

with Fs, Disk, FileInfo, FileControl = FakeDisk.new()

fn site() -> Site {
  sites.prepare("stage")
  Site.open("stage", :to_edit)
}

fn camera(progress: Progress = Progress {}) -> Part {
  Part { recorder: "camera", arrived: Moment.epoch(), progress }
}

fn running_for(length: Duration) -> Progress {
  Progress { recorded: Stretch { from: Moment.epoch(), to: Moment.epoch() + length } }
}

test "a part whose progress can't be read keeps the credit that was saved" {
  _ = announce(site(), "key", camera())
  io.save("stage/.slate/live/key/progress", each("", `{"state":`))
  expect check(site(), "key", camera(running_for(5s)))
    == Progress { ..running_for(5s), state: :lost }
}

test "a new part gets no credit from what a lost record's part left under its key" {
  io.make_folders("stage/.slate/live/key")
  io.save("stage/.slate/live/key/progress", json.encode(running_for(5s)))
  _presence = announce(site(), "key", camera())
  expect check(site(), "key", camera()) == Progress {}
}

test "a part gets no credit from another's presence, but does from one of an earlier version" {
  other =
    each(Part { ..camera(), recorder: "sound" }, Part { ..camera(), arrived: Moment.from_ms(1) })
  var presence = announce(site(), "key", other)
  presence.publish(running_for(5s))
  expect check(site(), "key", camera()) == Progress { state: :lost }
  expect not is_alive(site(), "key", camera())
  presence.lock.resize(0)
  expect check(site(), "key", camera()) == running_for(5s)
}

test "a stop that was saved outlasts a power cut that brings back older progress" {
  _ = announce(site(), "key", camera())
  io.save("stage/.slate/live/key/progress", json.encode(running_for(1s)))
  expect check(site(), "key", camera(Progress { ..running_for(5s), state: :stopping })).state
    == :lost_stopping
}

type Step = notes(progress.Event) | disk_fills | disk_is_cleared

test "others see a stop exactly when the wrapper has noted one, whenever the disk is full" (
  steps: List<Step>,
) {
  var presence = announce(site(), "key", camera()), latest = Progress {}
  var is_exit_unsaved = false
  for step in steps {
    match step {
      :notes(event) => if latest.state.is_alive() {
        latest.note(event)
        presence.publish(latest)
        is_exit_unsaved = event is :exited(_, _) and Disk.fullness is not :not_full
      }
      :disk_fills => Disk.fullness = :filling
      :disk_is_cleared => Disk.fullness = :not_full
    }

    expect check(site(), "key", camera()).state.is_stop() == latest.state.is_stop()

    // If an exit can't be saved, the part only ends when its wrapper lets go.
    seems_alive = latest.state.is_alive() or is_exit_unsaved
    expect is_alive(site(), "key", camera()) == seems_alive
    expect check(site(), "key", camera()).state.is_alive() == seems_alive
  }

  _ = take presence
  found = check(site(), "key", camera()).state
  expect not found.is_alive() and found.is_stop() == latest.state.is_stop()
  expect not is_alive(site(), "key", camera())
}
