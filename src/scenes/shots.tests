// Naming the shot.
import server/scenarios {
  CommandResult, check_all_or_nothing, check_concurrent, run_command, write_file,
}
import ../main { on_stage }
import ./helpers { link, run_quietly }

with scenarios

test "the shot is kept, even through a new setup" {
  on_stage(() => {
    run_quietly(["setup camera --window 5s"])
    expect run_command("stage shot") == CommandResult { stdout: "12A\n" }
  })
}

test "a shot that can't have a folder is refused before anyone rolls" {
  on_stage(() => {
    write_file("stage/notes.txt", "lunch at one")
    expect run_command("stage shot notes.txt").exit_code == 1
    expect run_command("stage shot").stdout == "12A\n"
  })
}

test "a shot whose folder is a link to nothing is refused, as a plain file is" {
  on_stage(() => {
    if each(true, false) { link("stage/13", "gone") } else { write_file("stage/13", "") }
    expect run_command("stage shot 13")
      == CommandResult { exit_code: 1, stderr: "slate: \"stage/13\": it isn't a folder\n" }
    expect run_command("stage shot").stdout == "12A\n"
  })
}

type Entry = nothing | file | folder | below_nothing | below_file | itself

test "a shot is accepted exactly when it's new or leads to a folder, and the next roll works" {
  (entry, links) = (each(Entry.all), each(0..=2))
  on_stage(() => {
    match entry {
      :nothing => {}
      :file => write_file("stage/0", "")
      :folder => write_file("stage/0/notes.txt", "")
      :below_nothing => link("stage/0", "gone/below")
      :below_file => link("stage/0", ".slate/stage.json/below")
      :itself => link("stage/0", "0")
    }

    // Each shot is named for the number of links between it and that entry.
    link("stage/1", "0")
    link("stage/2", "1")
    can_roll = entry is :folder or (entry is :nothing and links == 0)
    expect run_command("stage shot {links}").exit_code == if can_roll { 0 } else { 1 }
    shot = if can_roll { "{links}" } else { "12A" }
    expect run_command("stage roll camera quick")
      == CommandResult { stderr: "slate: camera is in {shot}_T001, part 1\n" }
  })
}

test "a new shot and a new setup at once both take effect" {
  on_stage(() => check_concurrent("stage shot 3", "stage setup camera"))
}

test "whatever fails, the shot is the old one or the new one" {
  on_stage(() => check_all_or_nothing("stage shot 3", reads: ["stage shot"]))
}
