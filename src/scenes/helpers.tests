// What the scenes in this folder share. Call these inside `on_stage`, from main.tests.
import file_details
import io
import tasks
import unix
import server/scenarios {
  CommandResult, HostProcess, main_host, read_file, run_command, start_command, wait, write_file,
}
import ../progress
import ../sites { Site }
import ../store
import ../takes

with scenarios

// --- Running commands

// Runs commands that have to succeed and print nothing.
pub fn run_quietly(commands: [Text], on: Str = "stage") {
  for command in commands { expect run_command("{on} {command}") == CommandResult {} }
}

pub fn call_cut(name: Str = "") { expect run_command("stage cut {name}").exit_code == 0 }

// Rolls the camera once the last take is over, and returns the name of the take that it's given.
pub fn next_take() -> Text {
  wait(5s)
  expect run_command(`stage roll camera quick {take} {number}`).exit_code == 0
  [_, name, number] = Exec.calls[Exec.calls.size - 1] else panic("the recorder has two arguments")
  expect name.ends_with("_T{number.pad_start(3, '0')}")
  name
}

// --- Starting and stopping recorders

// Starts a recorder, and writes the file that it would, in the folder that it was given.
pub fn start(recorder: Str, program: Str = "steady") -> HostProcess {
  process = start_command("stage roll {recorder} {program} \{dir}")
  wait(100ms)
  call = Exec.calls.last() else panic("the recorder didn't start")
  write_file("{call[1]}/clip", "data")
  process
}

pub fn stop(processes: [HostProcess]) {
  for process in processes { process.signal(:term) }
  wait(1s)
}

// Holds up a wrapper, while its recorder runs on.
pub fn freeze(wrapper: HostProcess, meanwhile: fn()) {
  wrapper.signal(:stop)
  meanwhile()
  wrapper.signal(:cont)
}

// --- What the recorders were told

// Returns each recorder's take. They all have to have had {take} as their first argument.
pub fn takes_given() -> List<Text> {
  given: List<Text> = Exec.calls.map(call => call[1])
  expect given.all(name => not name.contains("/"))
  given
}

// Returns each recorder's folder. They all have to have had {dir} first, as they do from `start`.
pub fn folders_given() -> List<Text> {
  given: List<Text> = Exec.calls.map(call => call[1])
  expect given.all(folder => folder.starts_with("/"))
  given
}

// Returns the signals that recorders were sent, less the SIGCONT that follows each.
pub fn signals_sent() -> List<unix.SignalKind> { Exec.signals.filter(kind => kind is not :cont) }

// --- The machine's files

// Runs a test's own code on the simulated machine, where it mustn't fail.
pub fn on_host<R, E: Shown>(act: fn() -> R fails E) -> R {
  main_host().run_function(() => act() catch e { panic("{e}") })
}

pub fn link(at: Path, target: Path) { on_host(() => file_details.make_symlink(target, at)) }

pub fn delete(path: Path) { on_host(() => io.remove_tree(path)) }

pub fn hold_lock(time: Duration) {
  on_host(() => {
    file = io.open_to_write("stage/.slate/lock")
    file.lock()
    _ = tasks.sleep(time)
    file.unlock()
  })
}

// --- The record

pub fn saved_record() -> Text {
  read_file("stage/.slate/stage.json") else panic("there's no record")
}

pub fn write_record(contents: [u8]) { write_file("stage/.slate/stage.json", contents) }

// Returns what the next command would find of the newest take.
pub fn newest_take() -> takes.Take {
  current = on_host(() => store.look(Site.open("stage", :to_read)))
  current.takes[current.takes.size - 1]
}

pub fn first_progress() -> progress.Progress { newest_take().parts[0].progress }

// This was saved before takes could be rolled afresh. Sound joined T001 after it was voted over,
// and the camera was put in a take that only a witness was recording.
pub const earlier_record: [u8] = embed "earlier_stage.json"

// Saves a stage with one take, which needs camera and sound, as an earlier version would have. Each
// run is a recorder, its start, its end and its exit code, and has a file.
pub fn save_take(runs: [(Text, Duration, Duration, Int)], fresh_roll: Str = "null") {
  opened = Moment.from_ms(1_799_402_460_250)
  var parts = List<Text>()
  for at, (recorder, from, to, code) in runs {
    number = runs[..at].count(run => run.0 == recorder) + 1
    write_file("stage/12A/T001/{recorder}.{number}/f", "x\n")
    state = if code == 0 { "stopped" } else { "crashed" }
    parts.push("""
      \{"recorder":"{recorder}","arrived":"{opened + from}","progress":\{"state":\{"{state}":{code}},
      "recorded":\{"from":"{opened + from}","to":"{opened + to}"},"was_suspended":false}}
      """)
  }

  setup = `{"required":["camera","sound"],"window":2000}`
  write_record("""
    \{"setup":{setup},"shot":"12A","takes":[\{"label":\{"shot":"12A","number":1},"setup":{setup},
    "stragglers":[],"opened":\{"date":"{opened}","boot":"a","uptime":60000},
    "parts":[{parts.join(",")}],"fresh_roll":{fresh_roll}}]}
    """)
}

// --- Sheets

// Returns a sheet with no date, and with its times rounded down to whole seconds.
pub fn sheet_of(name: Str) -> Text {
  result = run_command("stage sheet {name}")
  expect result.exit_code == 0
  var lines = List<Text>()
  for line in result.stdout.lines() {
    words = line.split(' ').filter(word => not word.ends_with("Z"))
    lines.push(words.map(without_fraction).join(" ").trim_end())
  }

  lines.join("\n")
}

fn without_fraction(word: Str) -> Text {
  if word.cut('.') is (whole, some(rest)) and rest.get(3) == 's' {
    "{whole}{rest[3..]}"
  } else {
    word
  }
}

// Returns the exact sheet of the take from `save_take`, less its files.
pub fn saved_sheet() -> Text {
  run_command("stage sheet").stdout
    .lines()
    .filter(line => not line.ends_with("/f  2 bytes"))
    .join("\n")
}
