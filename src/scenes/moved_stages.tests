// What happens if a stage moves, or is replaced, while a command is using it.
import io
import tasks
import server/scenarios { run_command, start_command, wait, write_file }
import ../main { on_stage }
import ./helpers { call_cut, delete, hold_lock, link, on_host, run_quietly, sheet_of, start }

with scenarios

fn point(at: Path, target: Path) {
  delete(at)
  link(at, target)
}

// The ways that the link `today` can stop leading to the stage that it led to.
type Upset = relinked | renamed | record_deleted | slate_deleted | wiped

// Returns where that stage is now, if it still has its record.
fn Upset.happen(self) -> Text? {
  match self {
    :relinked => {
      write_file("other/notes.txt", "")
      point("today", "other")
      return "stage"
    }
    :renamed => {
      on_host(() => io.rename("stage", "moved"))
      write_file("stage/notes.txt", "")
      return "moved"
    }
    :record_deleted => delete("stage/.slate/stage.json")
    :slate_deleted => delete("stage/.slate")
    :wiped => {
      delete("stage")
      write_file("stage/notes.txt", "")
    }
  }

  delete("stage/12A")
  none
}

// Sets up a stage at `today`, whose 12A_T001 has a camera that was killed, and isn't yet settled.
fn make_rival() {
  run_quietly(["setup camera", "shot 12A"], on: "today")
  camera = start_command("today roll camera steady")
  wait(1s)
  expect camera.stderr() == "slate: camera is in 12A_T001, part 1\n"
  camera.signal(:kill)
  wait(1s)
}

// A file that's saved again shows as changed, even if its contents are the same.
fn files_of_rival() -> List<(Text, io.Stat)> {
  entries = on_host(() => io.walk("today/", enter: _ => true))
  entries.map(entry => (copy entry.name, entry.stat))
}

test "a wrapper hears its stage's cut and is credited there, though its link has been changed" {
  on_stage(() => {
    run_quietly(["setup camera"], on: "other")
    link("today", "stage")
    camera = start_command("today roll camera steady")
    wait(1s)
    point("today", "other")
    wait(3s)
    call_cut()
    expect camera.wait_for_exit(1s) == 143
    expect sheet_of("").contains("camera part 1: 0s to 4s, stopped with code 143")
  })
}

test "whatever becomes of its stage, a wrapper records on, and never changes or obeys another" {
  upset = each(Upset.all)
  on_stage(() => {
    link("today", "stage")
    camera = start_command("today roll camera steady")
    wait(1s)
    own = upset.happen()
    wait(each(0s, 500ms))
    make_rival()
    before = files_of_rival()
    wait(1s)
    expect files_of_rival() == before

    expect run_command("today cut").exit_code == 0
    closed = files_of_rival()
    wait(1s)
    expect camera.exit_code() is none
    expect camera.stderr().count(" a cut") == if upset is :relinked { 0 } else { 1 }

    if own is some(folder) {
      expect run_command("{folder} cut --wait 1s").exit_code == 3
      expect run_command("{folder} sheet").stdout.contains("s to 5.")
    } else {
      camera.signal(:term)
    }

    expect camera.wait_for_exit(1s) == 143
    expect files_of_rival() == closed
  })
}

test "a command that's waiting for one stage's lock never changes another" {
  // If only the record is deleted, the new stage has the same lock, so the command may be for it.
  upset: Upset = each(:relinked, :renamed, :slate_deleted, :wiped)
  command = each("roll sound quick", "cut", "shot 13", "shot 13 --next 7", "setup sound")
  on_stage(() => {
    link("today", "stage")
    expect run_command("stage roll camera quick").exit_code == 0
    (_, (waiting, before)) = tasks.all(
      () => hold_lock(10s),
      () => {
        wait(1s)
        process = start_command("today {command}")
        wait(1s)
        _ = upset.happen()
        make_rival()
        (process, files_of_rival())
      },
    )
    code = waiting.wait_for_exit(5s)
    expect files_of_rival() == before
    if upset is :relinked and command is "roll sound quick" | "cut" { expect code == 0 }
  })
}

test "cut --wait only answers for the stage that it cut" {
  upset = each(Upset.all)
  on_stage(() => {
    link("today", "stage")
    _ = start("camera", "stubborn")
    waiting = start_command("today cut --wait 1h")
    wait(1s)
    _ = upset.happen()
    make_rival()
    expect waiting.wait_for_exit(2m) == if upset is :relinked { 3 } else { 1 }
  })
}
