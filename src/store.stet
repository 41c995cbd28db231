// Keeps a Stage in the shared folder. Every change happens under one lock, and is saved whole.
import error
import io
import json
import ./clocks
import ./presence
import ./sites { Site }
import ./stage { Stage }
import ./takes { Take }

pub const record_name = "stage.json"
const lock_name = "lock"

// Saves `fresh` as the folder's stage if it has none, and otherwise gives the stage its setup.
pub fn set_up(site: Site, fresh: Stage) {
  turn = take_turn(site)
  var current = load(site) else fresh
  current.set_up(fresh.setup)
  save(site, current, turn)
}

// The latest stage, for a command to change and then save. It holds the stage's lock until it's
// dropped, so no other change can begin before then.
pub type Draft { pub stage: Stage, turn: io.File }

pub fn begin(site: Site) -> Draft {
  turn = take_turn(site)
  Draft { stage: load_latest(site), turn }
}

// If only the save's last sync fails, it has already replaced the record.
pub fn commit(site: Site, draft: Draft) { save(site, draft.stage, draft.turn) }

// If the draft can't be saved, this puts `was` back, so long as the disk allows that.
pub fn commit_or_undo(site: Site, draft: Draft, was: Stage) {
  commit(site, draft) catch e {
    save(site, was, draft.turn) catch _ {
      if draft.stage != was and load(site) == draft.stage {
        fail error.other("{e}. The change couldn't be undone, and may or may not last")
      }
    }

    fail e
  }
}

// Closes the take with this name, or else the newest, and returns it once that's on disk.
pub fn close(site: Site, name: Text?) -> Take {
  // It's closed in a record that this call has synced.
  claim if succeeds {
    result.closed is not none
      and ((last save(saved_in, saved, _) returned _
          and saved_in == site
          and saved.takes.has(result))
        or (last load_latest(site) returned loaded
          and loaded.takes.has(result)
          and io.Folder.sync(site.own, "") returned _))
  }

  // It closes no take but that one.
  claim Stage.close.calls.size <= 1
  claim before Stage.close(current, at, _) {
    if name is some(given) {
      current.takes[at].label.name() == given
    } else {
      at == current.takes.size - 1
    }
  }

  var draft = begin(site)
  at = draft.stage.takes.find_last_where(one => name is none or name == one.label.name())
    else fail no_take(name)

  if draft.stage.takes[at].closed is none {
    // The clocks are read under the lock, so that all that's in the record came before the cut.
    draft.stage.close(at, clocks.read_now(clocks.boot_id()))
    commit(site, draft)
  } else {
    // Whoever closed it may have been killed before the record's new name was synced.
    site.own.sync()
  }

  draft.stage.takes[at]
}

pub fn no_take(name: Text?) -> error.Error {
  unknown = name else return error.other("no take to cut")
  error.other("no take matches {unknown}")
}

pub fn lost_take(joined: Take) -> error.Error {
  error.other("the record no longer has {joined.label.name()}")
}

// Saves how parts have ended, so that it outlasts a power cut, and clears away their presence.
pub fn settle(site: Site, joined: Take) {
  // Until the save, a part's presence is all that says how it ended.
  claim before presence.remove_all_but(_, _) { save returned _ }

  // A record that was deleted and set up anew is another stage's, though it's in the same folder.
  claim before save(_, saved, _) {
    any one in saved.takes { one.label == joined.label and one.opened == joined.opened }
  }

  draft = begin(site)
  if draft.stage.latest_of(joined) is none { fail lost_take(joined) }
  commit(site, draft)
  presence.remove_all_but(site, draft.stage.alive_parts().map(id => draft.stage.part_key(id)))
}

// This needs no right to write, so it works on an archived stage too.
pub fn look(site: Site) -> Stage {
  claim never uses files except [files.read, io.File.lock]

  // Only a folder with no record is said not to be a stage.
  claim before sites.not_a_stage(_) { last load(_) returned loaded and loaded is none }

  file = find_lock(site) else {
    // A writer makes the lock file first, so if there's still none, nobody wrote during this read.
    unlocked = load_latest(site)
    find_lock(site) else return unlocked
  }

  file.lock(shared: true)
  load_latest(site)
}

fn find_lock(site: Site) -> io.File? {
  site.own.open(lock_name) catch io.Error { reason: :missing, .. } { return none }
}

// Waits for the stage's lock, which lasts until the file is closed. It isn't `io.lock`, whose file
// only one user could open.
fn take_turn(site: Site) -> io.File {
  claim if succeeds { io.File.lock(shared: false) returned _ }

  file = site.own.open_to_write(lock_name, durable: false) catch io.Error { reason: :missing, .. } {
    fail site.not_set_up()
  }

  file.lock()
  file
}

// Returns the saved stage, brought up to date with what its wrappers have done since.
fn load_latest(site: Site) -> Stage {
  var current = load(site) else fail site.not_set_up()
  spec loaded = current
  for id in current.alive_parts() {
    invariant stage.keeps_takes(loaded, current)
    invariant identical(current.next_numbers, loaded.next_numbers)

    current.set_progress(id, presence.check(site, current.part_key(id), current.part(id)))
  }

  current
}

// The record is replaced whole, so this needs no lock. But its parts may have got further since.
pub fn load(site: Site) -> Stage? {
  // A record that's damaged or can't be read never passes for a missing one.
  claim if succeeds and result is none { io.Folder.read failed io.Error { reason: :missing, .. } }

  saved = site.own.read(record_name) catch io.Error { reason: :missing, .. } { return none }
  json.decode_saved<Stage>(saved) catch e {
    fail error.other("{site.own.name_of(record_name)} is damaged: {e}")
  }
}

// It borrows the locked file, so that a caller can't have dropped the lock by now.
fn save(site: Site, current: Stage, _turn: io.File) {
  site.own.save(record_name, json.encode(current))
}
