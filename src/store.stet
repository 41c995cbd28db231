// Keeps a Stage in the shared folder. Every change happens under one lock, and is saved whole.
import error
import io
import json
import system
import ./clocks
import ./presence
import ./stage { Stage }
import ./takes { Take }

// Saves `fresh` as the folder's stage if it has none, and otherwise gives the stage its setup.
pub fn set_up(folder: Path, fresh: Stage) {
  io.make_folders("{folder}/.slate")
  turn = take_turn(folder)
  var current = load(folder) else fresh
  current.set_up(fresh.setup)
  save(folder, current, turn)
}

pub fn change<T: Owned, E>(folder: Path, apply: fn(edit Stage) -> T fails E) -> T {
  turn = take_turn(folder)
  var current = load_latest(folder)
  answer = apply(edit current)
  save(folder, current, turn)
  answer
}

// Like `change`, but a failure leaves the record as it was, if the disk allows that.
pub fn change_or_undo<E>(folder: Path, apply: fn(edit Stage) fails E) {
  turn = take_turn(folder)
  was = load_latest(folder)
  var current = copy was
  apply(edit current)
  save(folder, current, turn) catch e {
    // A save's last sync can fail when it has already replaced the record.
    save(folder, was, turn) catch _ {
      if current != was and load(folder) == current {
        fail error.other("{e}. The change couldn't be undone, and may or may not last")
      }
    }

    fail e
  }
}

// Closes the take with this name, or else the newest, and returns it once that's on disk.
pub fn close(folder: Path, name: Text?) -> Take {
  // It's closed in a record that this call has synced.
  claim if succeeds {
    result.closed is not none
      and ((last save(saved_in, saved, _) returned _
          and saved_in == folder
          and saved.takes.has(result))
        or (last load_latest(folder) returned loaded
          and loaded.takes.has(result)
          and io.sync_parent(record_path(folder)) returned _))
  }

  // It closes no take but that one.
  claim Stage.close.calls.size <= 1
  claim before Stage.close(current, at, _) {
    if name is some(given) {
      current.takes[at].label.name() == given
    } else {
      at == current.takes.size - 1
    }
  }

  turn = take_turn(folder)
  var current = load_latest(folder)
  at = current.takes.find_last_where(one => name is none or name == one.label.name())
    else fail no_take(name)

  if current.takes[at].closed is none {
    // The clocks are read under the lock, so that all that's in the record came before the cut.
    current.close(at, clocks.read_now(clocks.boot_id()))
    save(folder, current, turn)
  } else {
    // Whoever closed it may have been killed before the record's new name was synced.
    io.sync_parent(record_path(folder))
  }

  current.takes[at]
}

pub fn no_take(name: Text?) -> error.Error {
  unknown = name else return error.other("no take to cut")
  error.other("no take matches {unknown}")
}

// Saves how parts have ended, so that it outlasts a power cut, and clears away their presence.
pub fn settle(folder: Path) {
  // Until the save, a part's presence is all that says how it ended.
  claim before presence.remove_all_but(_, _) { save returned _ }

  turn = take_turn(folder)
  current = load_latest(folder)
  save(folder, current, turn)
  presence.remove_all_but(folder, current.alive_parts().map(id => current.part_key(id)))
}

// This needs no right to write, so it works on an archived stage too.
pub fn look(folder: Path) -> Stage {
  claim never uses files except [files.read, io.File.lock]

  // Only a folder with no record is said not to be a stage.
  claim before not_set_up(_) { last load(_) returned loaded and loaded is none }

  file = find_lock(folder) else {
    // A writer makes the lock file first, so if there's still none, nobody wrote during this read.
    unlocked = load_latest(folder)
    find_lock(folder) else return unlocked
  }

  file.lock(shared: true)
  load_latest(folder)
}

pub fn record_path(folder: Path) -> Path { "{folder}/.slate/stage.json" }

fn lock_path(folder: Path) -> Path { "{folder}/.slate/lock" }

fn find_lock(folder: Path) -> io.File? {
  io.open(lock_path(folder)) catch io.Error { reason: :missing, .. } { return none }
}

// Waits for the stage's lock, which lasts until the file is closed. It isn't `io.lock`, whose file
// only one user could open.
fn take_turn(folder: Path) -> io.File {
  claim if succeeds { io.File.lock(shared: false) returned _ }

  file = io.open_to_write(
    lock_path(folder),
    durable: false,
  ) catch io.Error { reason: :missing, .. } {
    fail not_set_up(folder)
  }

  file.lock()
  file
}

fn not_set_up(folder: Path) -> error.Error {
  error.other("{folder} isn't a stage yet. Run its setup command first")
}

// Returns the saved stage, brought up to date with what its wrappers have done since.
fn load_latest(folder: Path) -> Stage {
  var current = load(folder) else fail not_set_up(folder)
  spec loaded = current
  for id in current.alive_parts() {
    invariant stage.keeps_takes(loaded, current)
    invariant identical(current.next_numbers, loaded.next_numbers)

    current.set_progress(
      id,
      presence.check(folder, current.part_key(id), current.part(id).progress),
    )
  }

  current
}

// The record is replaced whole, so this needs no lock. But its parts may have got further since.
pub fn load(folder: Path) -> Stage? {
  // A record that's damaged or can't be read never passes for a missing one.
  claim if succeeds and result is none { io.read failed io.Error { reason: :missing, .. } }

  path = record_path(folder)
  saved = io.read(path) catch io.Error { reason: :missing, .. } { return none }
  json.decode_saved<Stage>(saved) catch e { fail error.other("{path} is damaged: {e}") }
}

// It borrows the locked file, so that a caller can't have dropped the lock by now.
fn save(folder: Path, current: Stage, _turn: io.File) {
  io.save(record_path(folder), json.encode(current))
}
