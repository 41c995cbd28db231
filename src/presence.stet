// Shows other processes that a wrapper is alive, and how far its recorder has got.
//
// Each running part has a folder in .slate/live/. Its wrapper holds a lock there, which the kernel
// releases however the wrapper dies, so there are no process ids or timeouts to get wrong.
import io
import json
import ./progress { Progress }

pub type Presence { folder: Path, lock: io.File, has_warned: Bool = false }

fn folder_of(stage: Path, key: Str) -> Path { "{stage}/.slate/live/{key}" }

// The part counts as alive until the result is dropped. Call this with the stage locked.
pub fn announce(stage: Path, key: Str) -> Presence {
  folder = folder_of(stage, key)
  io.remove_tree(folder, durable: false)
  io.make_folders(folder, durable: false)
  lock = io.open_to_write("{folder}/lock", durable: false)
  lock.lock(wait: 0s)
  Presence { folder, lock }
}

// A failure here, as on a full disk, mustn't stop a recording. The part just gets less credit.
pub fn Presence.publish(edit self, latest: Progress) {
  io.save("{@folder}/progress", json.encode(latest), durable: false) catch e {
    if not @has_warned { Log.line("slate: can't note the recorder's progress: {e}") }
    @has_warned = true

    // Without its stop, the next take could be merged into this one. An empty file takes no room.
    if latest.state.is_stop() {
      _ = io.open_to_write("{@folder}/stopped", durable: false) catch _ { return }
    }
  }
}

// Returns the latest on a part that was alive when `saved` was saved. Call this with the stage
// locked.
pub fn check(stage: Path, key: Str, saved: Progress) -> Progress {
  // A stop that has reached the record stays, whatever is left of the presence.
  claim if succeeds and saved.state.is_stop() { result.state.is_stop() }

  folder = folder_of(stage, key)

  // The lock is tested first. The other way round, a wrapper could finish in between, and seem
  // lost.
  has_wrapper = is_locked("{folder}/lock")
  published = io.read("{folder}/progress") catch io.Error { reason: :missing, .. } { [] }

  // This file isn't synced, so a power cut may leave it unreadable, or out of date.
  var latest = json.try_decode<Progress>(published.utf8_lossy()) else saved
  if not latest.state.is_stop() and (saved.state.is_stop() or io.exists("{folder}/stopped")) {
    // A cut can reach the record first, and then the recorder may exit before its wrapper hears.
    latest.state = if latest.state is :crashed(code) { :stopped(code) } else { :stopping }
  }

  if not has_wrapper { latest.lose_wrapper() }
  latest
}

// Says whether a part that's in the record has yet to end. This needs no lock, since its presence
// is only removed once it has.
pub fn is_alive(stage: Path, key: Str) -> Bool { check(stage, key, Progress {}).state.is_alive() }

fn is_locked(path: Path) -> Bool {
  file = io.open(path) catch io.Error { reason: :missing, .. } { return false }
  file.lock(wait: 0s, shared: true) catch io.Error { reason: :busy, .. } { return true }
  false
}

// Removes what ended parts have left. Call this with the stage locked, once their ends are saved.
pub fn remove_all_but(stage: Path, alive: [Text]) {
  keys = io.list_names("{stage}/.slate/live") catch io.Error { reason: :missing, .. } { return }
  for key in keys {
    if not alive.has(key) { io.remove_tree(folder_of(stage, key), durable: false) }
  }
}
