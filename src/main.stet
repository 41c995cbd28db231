// slate STAGE COMMAND
//
// Reads the command line, runs the command, and turns its outcome into an exit code.
import cli
import exec
import io
import json
import system
import unix { ProcessControl }
import ./layout
import ./names { Name }
import ./outcome
import ./presence
import ./sheet
import ./sites { Site, path_of }
import ./stage { BoardNumber, Stage }
import ./store
import ./takes { Recorders, Setup }
import ./tty
import ./watches
import ./wrapper

// Lets recorders that are started separately agree on one take. STAGE is the folder that they
// share.
data Options { folder: cli.File, action: Action }

type Action =
  | setup(SetupOptions)  // make the folder a stage, or change its setup for later takes
  | shot(ShotOptions)    // name the shot for later takes, or print its name
  | roll(RollOptions)    // run a recorder in the take that it belongs to
  | cut(CutOptions)      // close that take, or else the newest, and stop its recorders
  | sheet(name: Text?)   // print the sheet of one take or shot, or of every take

data ShotOptions {
  name: Name?,
  next: BoardNumber?,  // give the next take that opens in that shot this number
} where next is none or name is not none, "--next needs a NAME"

data RollOptions {
  rejoin: Bool,  // this is a restart, so join the newest take if anyone is still recording it
  cut_signal: CutSignal = :term,  // what stops the recorder when its take is closed
  recorder: Name,
  program: cli.Setting,          // put -- before it, so that its options are left to it
  arguments: List<cli.Setting>,  // {file}, {dir}, {take}, {shot}, {number} and {part} are filled in
}

table CutSignal | kind: unix.SignalKind {
  term          | :term
  int           | :int
  hup           | :hup
  quit          | :quit
}

data CutOptions {
  name: Text?,
  // wait this long at most for the recorders to finish, and say if the take is complete
  wait: Span?,
}

data SetupOptions {
  required: Recorders,  // the recorders that a complete take needs
  window: Span = 2s,    // how long the others have to join a take
}

type Span = Duration where 1ms <= it <= 24h, "has to be from 1ms to 24h"

Options is cli.Cli { folder as "STAGE", action as "COMMAND" }

ShotOptions is cli.Cli { name as "NAME", next as "--next NUMBER" }

RollOptions is cli.Cli {
  cut_signal as "--cut-signal",
  recorder as "RECORDER",
  program as "PROGRAM",
  arguments as "ARGUMENT"
}

CutSignal is cli.Cli { term as "TERM", int as "INT", hup as "HUP", quit as "QUIT" }

CutOptions is cli.Cli { name as "TAKE", wait as "--wait DURATION" }

SetupOptions is cli.Cli { required as "RECORDER" }

// No command drops or relabels a take that it loaded, or saves over a record that it couldn't read.
claim before store.save(site, now, _) {
  last store.load(loaded_from) returned loaded
    and loaded_from == site
    and if loaded is some(was) { stage.keeps_takes(was, now) }
}

// No command changes a number that's waiting in another shot than the one that it leaves named.
claim before store.save(_, now, _) {
  last store.load(_) returned loaded
    and if loaded is some(was) { stage.keeps_other_numbers(was, now) }
}

// No command reads the record before it has taken a lock, unless there's none and it saves nothing.
claim before store.load(_) { io.File.lock returned _ or store.find_lock returned none }
claim before store.save(_, _, _) { not store.find_lock called }

// Besides the record, it only writes folders, the stage's lock and the wrappers' presence. A
// recorder may write anything, and its wrapper opens the terminal.
claim never uses files except [
  files.read,
  io.make_folders,
  io.File.lock,
  io.Folder.open_to_edit,
  io.Folder.sync,
  store.save,
  store.take_turn,
  presence.announce,
  presence.Presence.publish,
  presence.remove_all_but,
  exec.start,
  tty.open,
]

// While a recorder runs, a signal goes to its process group and to nothing else. For a tree,
// `Exec.signal` reaches every descendant, even one in another session.
claim before ProcessControl.signal_group(group, _) {
  last Exec.pid(_) returned pid and group == pid
}

claim before Exec.signal(_, _, _) { watches.is_running returned false }

const first_shot: Name = "untitled"

fn set_up(folder: Path, options: SetupOptions) {
  var required = List<Name>()
  for recorder in options.required { required.push_unique(recorder) }
  fresh = Stage(Setup { required, window: options.window }, first_shot)
  sites.prepare(folder)
  store.set_up(Site.open(folder, :to_edit), fresh)
}

fn name_shot(site: Site, name: Name) {
  var draft = store.begin(site)

  // Every roll uses the shot's folder, so find out now if it can't, and not on "action".
  layout.check_shot(site.checked_path(), name)
  draft.stage.name_shot(name)
  store.commit(site, draft)
}

fn set_next(site: Site, name: Name, number: BoardNumber) {
  // It only succeeds once the record has the shot and its number, and has been synced.
  claim if succeeds {
    last io.Folder.save(own, path, saved, _, durable) returned _
      and own == site.own
      and path == store.record_name
      and durable
      and any current: Stage {
        json.spells(saved, current)
          and current.shot == name
          and current.next_numbers.get(name) == number
      }
  }

  // The number is checked against the folders of the shot that it's for.
  claim before Stage.set_next(_, shot, _, highest) {
    last layout.highest_take_on_disk(searched, listed) returned found
      and searched == path_of(site)
      and listed == shot
      and found == highest
  }

  var draft = store.begin(site)
  was = copy draft.stage
  folder = site.checked_path()
  layout.check_shot(folder, name)
  draft.stage.set_next(name, number, layout.highest_take_on_disk(folder, name))
  store.commit_or_undo(site, draft, was)
}

fn roll(folder: Path, options: RollOptions) -> u8 {
  arguments = options.arguments.map(argument => copy argument.text())
  wrapper.roll(
    folder,
    options.recorder,
    options.rejoin,
    options.program.setting(),
    arguments,
    options.cut_signal.kind,
  )
}

fn cut(site: Site, name: Text?, wait: Span?) -> u8 {
  // It says nothing until the cut is on disk.
  claim before Console.print(_) { store.close(site, name) returned _ }

  closed = store.close(site, name)
  if wait is some(limit) { return outcome.report(site, closed, limit) }
  Console.print("{closed.label.name()} cut")
  0
}

fn print_sheets(site: Site, name: Text?) {
  // It needs no right to write.
  claim never uses files except [files.read, io.File.lock]

  // Apart from blank lines, it only prints the sheets of takes that are in the record.
  claim before Console.print(printed) {
    printed.is_empty()
      or (last store.look(site) returned looked
        and last layout.inspect(path_of(site), _) returned found
        and looked.takes.has(found.of)
        and printed == sheet.text(found))
  }

  current = store.look(site)
  folder = site.checked_path()
  chosen =
    current.takes.filter(one => name is none or name == one.label.shot or name == one.label.name())
  if name is not none and chosen.is_empty() { fail store.no_take(name) }
  for at, one in chosen {
    if at > 0 { Console.print("") }
    Console.print(sheet.text(layout.inspect(folder, one)))
  }
}

fn run(folder: Path, action: Action) -> u8 {
  match action {
    :setup(options) => set_up(folder, options)
    :shot(ShotOptions { name: some(name), next: none }) =>
      name_shot(Site.open(folder, :to_edit), name)
    :shot(ShotOptions { name: some(name), next: some(number) }) =>
      set_next(Site.open(folder, :to_edit), name, number)
    :shot(ShotOptions { name: none, .. }) =>
      Console.print(store.look(Site.open(folder, :to_read)).shot)
    :roll(options) => return roll(folder, options)
    :cut(options) => return cut(Site.resolve(folder), options.name, options.wait)
    :sheet(name) => print_sheets(Site.open(folder, :to_read), name)
  }

  0
}

fn main() -> u8 {
  options = cli.read<Options>("slate") catch e { return cli.report(e) }

  // `roll` exits with its recorder's code, so its own failures use one that recorders seldom do.
  failure_code: u8 = if options.action is :roll(_) { 125 } else { 1 }
  run(options.folder.path(), options.action) catch e { io.report(failure_code, "slate: {e}") }
}
