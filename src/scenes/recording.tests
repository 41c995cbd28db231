// Running a recorder: what it's told, how it ends, and which of its time counts.
import tasks
import server/scenarios {
  CommandResult, power_loss, run_command, set_disk_fault, start_command, wait, write_file,
}
import ../main { on_stage }
import ./helpers { delete, first_progress, freeze, run_quietly, sheet_of, start, stop }

with scenarios

test "a recorder is told its take, and its wrapper exits as it does" {
  on_stage(() => {
    expect run_command(`stage roll sound -- crashes -o {take}.{part} --help`)
      == CommandResult { exit_code: 3, stderr: "slate: sound is in 12A_T001, part 1\n" }
    expect Exec.calls == [["crashes", "-o", "12A_T001.1", "--help"]]
  })
}

test "a recorder is told every word, on each of its restarts" {
  on_stage(() => {
    write_file("stage/12A/T006/camera.1/a.mov", "frames")
    _ = start("camera")
    for part in 1..=3 {
      _ = run_command(`stage roll sound crashes {shot} {number} {take} {part} {dir} {file}`)
      dir = "/here/stage/12A/T007/sound.{part}"
      expect Exec.calls[part]
        == ["crashes", "12A", "7", "12A_T007", "{part}", dir, "{dir}/12A_T007_sound_p{part}"]
    }
  })
}

test "a recorder that isn't installed is reported as a shell would" {
  on_stage(() => {
    Exec.only_scripts = true
    expect run_command("stage roll camera absent").exit_code == 127
  })
}

test "a signal to the wrapper stops the recorder" {
  on_stage(() => {
    camera = start_command("stage roll camera steady")
    wait(5s)
    camera.signal(:int)
    expect camera.wait_for_exit(1s) == 130
  })
}

test "a killed wrapper's part is lost, and keeps the time that it was seen to record" {
  on_stage(() => {
    camera = start_command("stage roll camera steady")
    wait(5s)
    expect first_progress().state == :running
    camera.signal(:kill)
    wait(1m)
    expect first_progress().state == :lost
    expect first_progress().recorded is some(stretch) and 4500ms <= stretch.to - stretch.from <= 5s
  })
}

test "how a part ended outlasts a power cut" {
  on_stage(() => {
    expect run_command("stage roll camera crashes").exit_code == 3
    power_loss()
    expect first_progress().state == :crashed(3)
    expect first_progress().recorded is some(stretch) and stretch.to - stretch.from == 4s
  })
}

test "a disk that fills up doesn't stop a recording" {
  on_stage(() => {
    camera = start("camera")
    set_disk_fault(:full)
    wait(5s)
    expect camera.exit_code() is none
    expect camera.stderr().count("can't note the recorder's progress") == 1
    set_disk_fault(:ok)
    stop([camera])
    expect sheet_of("").contains("camera part 1: 0s to 5s, stopped")
  })
}

test "a sheet that's printed as a part ends never shows it as lost" {
  on_stage(() => {
    if each(false, true) { delete("stage/.slate/lock") }
    _ = simulate(
      only: [],
      () => tasks.all(
        () => run_command("stage roll camera quick"),
        () => for _ in 0..3 {
          expect not sheet_of("").contains("lost")
          wait(50ms)
        },
      ),
    )
  })
}

test "a camera that was frozen while the sound recorded doesn't make a take complete" {
  on_stage(() => {
    run_quietly(["setup camera sound"])
    camera = start("camera")
    wait(400ms)
    freeze(camera, () => {
      wait(500ms)
      sound = start("sound")
      wait(3s)
      stop([sound])
    })

    wait(1s)
    stop([camera])
    expect sheet_of("") == """
      12A_T001  incomplete
        common: none
        camera part 1: 0s to 6s, stopped with code 143, unseen 0s to 5s
          12A/T001/camera.1/clip  4 bytes
        sound part 1: 1s to 4s, stopped with code 143
          12A/T001/sound.1/clip  4 bytes
      """
  })
}

test "a part's line ends with its gaps, in order, even if its wrapper is then killed" {
  on_stage(() => {
    witness = start("witness")
    for pause in [3s, 1s, 4s] {
      freeze(witness, () => wait(pause))
      wait(1100ms)
    }

    witness.signal(:kill)
    wait(1s)
    expect sheet_of("")
      .contains("lost its wrapper, not required, unseen 0s to 3s, unseen 6s to 10s\n")
  })
}
