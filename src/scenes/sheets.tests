// Printing sheets, and reading a stage.
import file_details
import server/scenarios { CommandResult, main_host, read_file, run_command, wait, write_file }
import ../main { on_stage }
import ./helpers {
  delete, earlier_record, link, on_host, run_quietly, save_take, saved_sheet, sheet_of, start, stop,
  write_record,
}

with scenarios

test "the sheet shows a restart, under the name that the take began with" {
  on_stage(() => {
    (camera, screens) = (start("camera"), start("screens"))
    _ = start("sound", "crashes")
    run_quietly(["shot 13"])
    wait(6s)
    sound = start("sound")
    expect sheet_of("12A").starts_with("12A_T001  rolling")
    wait(4s)
    stop([camera, screens, sound])
    expect sheet_of("") == """
      12A_T001  complete
        common: 0s to 4s (4s)
        common: 6s to 10s (4s)
        camera part 1: 0s to 10s, stopped with code 143
          12A/T001/camera.1/clip  4 bytes
        screens part 1: 0s to 10s, stopped with code 143
          12A/T001/screens.1/clip  4 bytes
        sound part 1: 0s to 4s, failed with code 3
          12A/T001/sound.1/clip  4 bytes
        sound part 2: 6s to 10s, stopped with code 143
          12A/T001/sound.2/clip  4 bytes
      """
  })
}

test "the sheet says who was still finishing, and who missed the roll" {
  on_stage(() => {
    stop([start("camera"), start("sound"), start("screens", "stubborn")])
    (camera, stills) = (start("camera"), start("stills"))
    wait(3s)
    sound = start("sound")
    expect sound.stderr().contains("sound missed the roll")
    stop([camera, stills, sound])
    expect sheet_of("12A_T001").starts_with("12A_T001  finishing")
    expect sheet_of("12A_T002") == """
      12A_T002  incomplete
        common: none
        missing: screens (was still finishing 12A_T001)
        missing: sound (missed the roll)
        camera part 1: 0s to 3s, stopped with code 143
          12A/T002/camera.1/clip  4 bytes
        sound part 1: 3s to 3s, stopped with code 143, late
          12A/T002/sound.1/clip  4 bytes
        stills part 1: 0s to 3s, stopped with code 143, not required
          12A/T002/stills.1/clip  4 bytes
      """
    wait(1m)
    expect sheet_of("12A_T001").starts_with("12A_T001  complete")
  })
}

test "a take is judged by the setup that it was opened with" {
  on_stage(() => {
    expect run_command("stage roll camera quick").exit_code == 0
    run_quietly(["setup camera"])
    expect sheet_of("") == """
      12A_T001  incomplete
        common: none
        missing: camera (nothing recorded)
        missing: screens (didn't start)
        missing: sound (didn't start)
        camera part 1: 0s to 0s, stopped
      """
  })
}

test "a file's name can't add a line to the sheet, and a recorder that's named twice is listed once" {
  on_stage(() => {
    run_quietly(["setup camera sound sound"])
    expect run_command("stage roll camera quick").exit_code == 0
    write_file("stage/12A/T001/camera.1/reel/a\n  missing: camera", "data")
    expect sheet_of("") == """
      12A_T001  incomplete
        common: none
        missing: sound (didn't start)
        camera part 1: 0s to 0s, stopped
          12A/T001/camera.1/reel/a�  missing: camera  4 bytes
      """
  })
}

test "a link isn't a recording, and a folder that can't be read isn't taken for an empty one" {
  on_stage(() => {
    run_quietly(["setup camera"])
    expect run_command("stage roll camera quick").exit_code == 0
    link("stage/12A/T001/camera.1/clip", "gone.mov")
    expect sheet_of("") == """
      12A_T001  incomplete
        common: none
        missing: camera (nothing recorded)
        camera part 1: 0s to 0s, stopped
      """
    main_host().edit_disk(disk => disk.denied = ["stage/12A/T001/camera.1"])
    result = run_command("stage sheet")
    expect result.exit_code == 1 and result.stdout == ""
  })
}

test "a sheet that's asked for by name has to exist" {
  on_stage(() => {
    expect run_command("stage sheet") == CommandResult {}
    expect run_command("stage sheet 99")
      == CommandResult { exit_code: 1, stderr: "slate: no take matches 99\n" }
  })
}

test "a sheet that's asked for by name has that shot or take, and none with a longer name" {
  on_stage(() => {
    expect run_command("stage roll camera quick").exit_code == 0
    run_quietly(["shot 12"])
    expect run_command("stage roll camera quick").exit_code == 0
    headings = sheet_of(each("12", "12_T001")).lines().filter(line => line.starts_with("12"))
    expect headings == ["12_T001  incomplete"]
  })
}

test "a stage that an earlier version saved still has its sheets" {
  on_stage(() => {
    write_record(earlier_record)
    for part in ["T001/camera.1", "T001/sound.1", "T002/camera.1", "T002/witness.1"] {
      write_file("stage/12A/{part}/clip", "data\n")
    }

    sheets = """
      12A_T001  incomplete  2027-01-07T22:16:29.905Z
        common: none
        camera part 1: 0.013s to 0.515s, stopped
          12A/T001/camera.1/clip  5 bytes
        sound part 1: 1.521s to 2.523s, stopped
          12A/T001/sound.1/clip  5 bytes

      12A_T002  incomplete  2027-01-07T22:16:32.430Z
        common: none
        missing: sound (didn't start)
        camera part 1: 3.003s to 3.505s, stopped
          12A/T002/camera.1/clip  5 bytes
        witness part 1: 0.001s to 4.003s, stopped, not required
          12A/T002/witness.1/clip  5 bytes

      """
    expect run_command("stage sheet").stdout == sheets
    expect run_command("stage roll camera quick").stderr.contains("12A_T003")
    expect run_command("stage sheet").stdout.starts_with(sheets)
  })
}

test "a stage without its lock file has its sheets and its shot, even on a read-only copy" {
  on_stage(() => {
    save_take([("camera", 0s, 8s, 0), ("sound", 100ms, 8500ms, 0)])
    delete("stage/.slate/lock")
    mode = each(0o755, 0o555)
    on_host(() => file_details.chmod("stage/.slate", mode))
    expect run_command("stage shot") == CommandResult { stdout: "12A\n" }
    expect saved_sheet() == """
      12A_T001  complete  2027-01-08T10:01:00.250Z
        common: 0.100s to 8.000s (7.900s)
        camera part 1: 0.000s to 8.000s, stopped
        sound part 1: 0.100s to 8.500s, stopped
      """
    expect read_file("stage/.slate/lock") is none
  })
}

test "a folder with no record has no sheets and no shot, whatever else it has" {
  on_stage(() => {
    write_file("other/{each("notes.txt", ".slate/lock", ".slate/notes.txt")}", "x\n")
    stderr = "slate: \"other\" isn't a stage yet. Run its setup command first\n"
    expect run_command(each("other sheet", "other shot")) == CommandResult { exit_code: 1, stderr }
  })
}
