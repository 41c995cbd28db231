// Keeps a command with the stage that it found, wherever that stage's path leads later.
import error
import io
import system

pub type Site {
  // The way to its shots, which may be links. It's only given out once it has been checked.
  path: Path,
  // Its .slate folder. That's held open, so nothing in it is ever another stage's.
  pub readonly own: io.Folder,
}

// Reading needs no right to write, so it works on an archived stage too.
pub type Access = to_read | to_edit

// Makes the folders that a new stage needs before it can be opened.
pub fn prepare(folder: Path) { io.make_folders(own_path(folder)) }

// Keeps the path as it was typed, links and all, so that's what its messages name. If a link in it
// is changed meanwhile, the command fails. That suits `shot` and `sheet`, which are over at once,
// and can just be run again.
pub fn Site.open(folder: Path, access: Access) -> Site {
  // Its path and the .slate folder that it holds are both those of the given folder.
  claim if succeeds { path_of(result) == folder }
  claim before io.Folder.open_to_read(opened) { opened == own_path(folder) }
  claim before io.Folder.open_to_edit(opened) { opened == own_path(folder) and access is :to_edit }

  // A stage that can't be opened never passes for a missing one.
  claim before not_a_stage(_) {
    io.Folder.open_to_read failed io.Error { reason: :missing, .. }
      or io.Folder.open_to_edit failed io.Error { reason: :missing, .. }
  }

  own = match access {
    :to_read => io.Folder.open_to_read(own_path(folder))
    :to_edit => io.Folder.open_to_edit(own_path(folder))
  } catch io.Error { reason: :missing, .. } {
    fail not_a_stage(folder)
  }

  Site { path: folder, own }
}

// Opens a stage by a path with no links in it. That's for `roll` and `cut`, which may still need
// the take's folders when a link such as `today` has long been pointed elsewhere.
pub fn Site.resolve(folder: Path) -> Site {
  // It's the stage that the given folder leads to now.
  claim if succeeds {
    last io.real_path(folder) returned real and path_of(result) == system.any_path(real)
  }

  if not io.exists(own_path(folder)) { fail not_a_stage(folder) }
  Site.open(system.any_path(io.real_path(folder)), :to_edit)
}

// Returns the stage's path, if that still leads to it. Ask again after any wait.
pub fn Site.checked_path(self) -> Path {
  claim if succeeds { result == path_of(self) }

  @check_unmoved()
  @path
}

pub spec fn path_of(site: Site) -> Path { site.path }

// Fails unless its path still leads to it. This is for when others go by that path, as a recorder
// does.
pub fn Site.check_unmoved(self) {
  is_there = io.stat(own_path(@path)) is some(there)
    and @own.stat() is some(held)
    and there.is_same_file(held)
  if not is_there {
    fail error.other("the stage at {@path} has been moved or removed")
  }
}

pub fn Site.not_set_up(self) -> error.Error { not_a_stage(@path) }

fn not_a_stage(folder: Path) -> error.Error {
  error.other("{folder} isn't a stage yet. Run its setup command first")
}

fn own_path(folder: Path) -> Path { "{folder}/.slate" }
