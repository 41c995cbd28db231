// Shows other processes that a wrapper is alive, and how far its recorder has got.
//
// Each running part has a folder in .slate/live/. Its wrapper holds a lock there, which the kernel
// releases however the wrapper dies, so there are no process ids or timeouts to get wrong.
import io
import json
import ./progress { Progress }
import ./sites { Site }
import ./takes { Part }
import ./warnings { Warning }

// Its folder is held open, since a record that has lost this part may give its key to another.
pub type Presence { folder: io.Folder, lock: io.File, warning: Warning = Warning() }

fn folder_of(key: Str) -> Text { "live/{key}" }

// A lock file says whose it is, since a record that's put back may have another part with its key.
fn owner(part: Part) -> Text { "{part.recorder} {part.arrived}" }

// The part counts as alive until the result is dropped. Call this with the stage locked.
pub fn announce(site: Site, key: Str, part: Part) -> Presence {
  site.own.remove_tree(folder_of(key), durable: false) catch io.Error { reason: :not_empty, .. } {
    // The wrapper of a part that the record has lost was just writing there.
    site.own.remove_tree(folder_of(key), durable: false)
  }

  site.own.make_folders(folder_of(key), durable: false)
  folder = site.own.subfolder(folder_of(key))
  lock = folder.open_to_write("lock", durable: false)
  lock.lock(wait: 0s)
  lock.add(owner(part))
  Presence { folder, lock }
}

// A failure here, as on a full disk, mustn't stop a recording. The part just gets less credit.
pub fn Presence.publish(edit self, latest: Progress) {
  @folder.save("progress", json.encode(latest), durable: false) catch e {
    @warning.give("slate: can't note the recorder's progress: {e}")

    // Without its stop, the next take could be merged into this one. An empty file takes no room.
    if latest.state.is_stop() {
      _ = @folder.open_to_write("stopped", durable: false) catch _ { return }
    }
  }
}

// What a part's presence shows.
data Sighting { has_wrapper: Bool, progress: Progress }

// Returns none if the presence with that key is another part's.
fn observe(site: Site, key: Str, part: Part) -> Sighting? {
  folder = folder_of(key)

  // The lock is tested first. The other way round, a wrapper could finish in between, and seem
  // lost.
  has_wrapper = is_locked(site, "{folder}/lock")
  published = site.own.read("{folder}/progress") catch io.Error { reason: :missing, .. } { [] }

  // An earlier version left it empty.
  signed = site.own.read("{folder}/lock") catch io.Error { reason: :missing, .. } { [] }
  if not signed.is_empty() and signed != owner(part).bytes { return none }

  // This file isn't synced, so a power cut may leave it unreadable, or out of date.
  latest = json.try_decode<Progress>(published.utf8_lossy()) else part.progress
  Sighting { has_wrapper, progress: latest }
}

// Says whether a part that's in the record has yet to end. This doesn't need the stage's lock,
// since a presence is only removed once its part has ended.
pub fn is_alive(site: Site, key: Str, part: Part) -> Bool {
  observe(site, key, part) is some(seen) and seen.has_wrapper and seen.progress.state.is_alive()
}

// Returns the latest on a part that was alive when it was saved. Keep writers out from when the
// record is read, or one could save the part's end and remove its presence, and it would seem lost.
pub fn check(site: Site, key: Str, part: Part) -> Progress {
  // A stop that has reached the record stays, whatever is left of the presence.
  claim if succeeds and part.progress.state.is_stop() { result.state.is_stop() }

  saved = part.progress
  seen = observe(site, key, part) else {
    var lost = saved
    lost.lose_wrapper()
    return lost
  }

  var latest = seen.progress
  if not latest.state.is_stop()
      and (saved.state.is_stop() or site.own.exists("{folder_of(key)}/stopped")) {
    // A cut can reach the record first, and then the recorder may exit before its wrapper hears.
    latest.state = if latest.state is :crashed(code) { :stopped(code) } else { :stopping }
  }

  if not seen.has_wrapper { latest.lose_wrapper() }
  latest
}

fn is_locked(site: Site, path: Str) -> Bool {
  file = site.own.open(path) catch io.Error { reason: :missing, .. } { return false }
  file.lock(wait: 0s, shared: true) catch io.Error { reason: :busy, .. } { return true }
  false
}

// Removes what ended parts have left. Call this with the stage locked, once their ends are saved.
pub fn remove_all_but(site: Site, alive: [Text]) {
  keys = site.own.list_names("live") catch io.Error { reason: :missing, .. } { return }
  for key in keys {
    if not alive.has(key) { site.own.remove_tree(folder_of(key), durable: false) }
  }
}
