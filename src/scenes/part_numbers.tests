// Part numbers: a restart never gets the folder of an earlier part.
import tasks
import server/scenarios { HostProcess, main_host, run_command, wait, write_file }
import ../main { on_stage }
import ./helpers {
  delete, folders_given, newest_take, next_take, run_quietly, saved_record, sheet_of, start,
  write_record,
}

with scenarios

test "a restart is numbered past a part that the record has lost, which gets no line" {
  on_stage(() => {
    run_quietly(["setup camera --window 24h"])
    expect start("camera", "crashes").wait_for_exit(5s) == 3
    backup = saved_record()
    expect start("camera", "crashes").wait_for_exit(5s) == 3
    write_record(backup)
    third = start("camera", "crashes \{dir} \{part} \{file}")
    dir = "/here/stage/12A/T001/camera.3"
    expect Exec.calls[2][1..4] == [dir, "3", "{dir}/12A_T001_camera_p3"]
    expect third.wait_for_exit(5s) == 3
    expect sheet_of("") == """
      12A_T001  complete
        common: 0s to 4s (4s)
        common: 8s to 12s (4s)
        camera part 1: 0s to 4s, failed with code 3
          12A/T001/camera.1/clip  4 bytes
        camera part 3: 8s to 12s, failed with code 3
          12A/T001/camera.3/clip  4 bytes
      """
  })
}

type Mending = rolls(is_camera: Bool) | oldest_is_killed | backs_up | swaps_in_backup | restores

test "whichever record is put back, each run gets a new folder, and only its own time" (
  steps: [Mending; 10],
) {
  on_stage(() => {
    run_quietly(["setup camera sound --window 24h"])
    var running: List<HostProcess> = [start("camera")], backup = saved_record()
    for step in steps {
      match step {
        :rolls(is_camera) => {
          name = if is_camera { "camera" } else { "camera.1" }
          stem = "/here/stage/12A/T001/{name}"
          earlier = folders_given().count(dir => dir.cut_last('.').0 == stem)
          running.push(start(name))
          expect folders_given().last() == "{stem}.{earlier + 1}"
        }
        :oldest_is_killed => if not running.is_empty() { running.remove(0).signal(:kill) }
        :backs_up => backup = saved_record()
        :swaps_in_backup => write_record(replace(edit backup, saved_record()))
        :restores => write_record(backup)
      }

      wait(300ms)
      for part in newest_take().parts {
        if part.progress.recorded is some(stretch) {
          expect 0s <= stretch.from - part.arrived < 100ms
        }
      }
    }
  })
}

test "only a recorder's own folders move its number, and a file only if it's in the way" {
  (entry, part) = each(
    ("camera.10/clip", 11),
    ("camera.10", 2),
    ("camera.2", 3),
    ("camera.010/clip", 2),
    ("camera.5.7/clip", 2),
    ("camera.-3/clip", 2),
    ("camera.9223372036854775807/clip", 2),
    ("sound.10/clip", 2),
  )
  on_stage(() => {
    _ = start("camera")
    write_file("stage/12A/T001/{entry}", "data")
    expect start("camera").stderr() == "slate: camera is in 12A_T001, part {part}\n"

    // Earlier versions refuse this field.
    expect saved_record().contains("skipped") == (part != 2)
    delete("stage/12A")
    expect start("camera").stderr() == "slate: camera is in 12A_T001, part {part + 1}\n"
  })
}

test "a take whose folder can't be listed isn't joined blindly, and doesn't hold up the next" {
  on_stage(() => {
    _ = start("camera")
    main_host().edit_disk(disk => disk.denied = ["stage/12A/T001"])
    expect run_command("stage roll camera quick").exit_code == 125
    expect newest_take().parts.size == 1
    expect next_take() == "12A_T002"
  })
}

test "a start that would join a take is refused too if the current shot can't be listed" {
  on_stage(() => {
    _ = start("camera")
    run_quietly(["shot 13"])
    write_file("stage/13", "")
    expect run_command("stage roll sound quick").exit_code == 125
    expect newest_take().parts.size == 1
  })
}

test "a part's number that's too large for the record is refused" {
  on_stage(() => {
    _ = start("camera")
    write_file("stage/12A/T001/sound.{1 << 56}/clip", "data")
    write_file("stage/12A/T001/sound.{(1 << 56) + 1}", "")
    refused = run_command("stage roll sound quick")
    expect refused.exit_code == 125 and refused.stderr.contains("too large")
  })
}

test "restarts that race with an older record being put back get different folders" {
  on_stage(() => {
    run_quietly(["setup camera --window 24h"])
    _ = start("camera")
    backup = saved_record()
    roll = `stage roll camera crashes {dir}`
    delay = each(0..12)
    _ = tasks.all(
      () => run_command(roll),
      () => run_command(roll),
      () => {
        wait(2ms * delay)
        write_record(backup)
      },
    )
    expect Set.of(folders_given()).size == 3
  })
}
