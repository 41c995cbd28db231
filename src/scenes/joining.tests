// Who belongs together: the window, the vote, fresh rolls, and recorders that are still finishing.
import sim
import tasks
import server/scenarios { move_clock, run_command, set_disk_fault, start_command, wait, write_file }
import ../main { on_stage }
import ./helpers { hold_lock, run_quietly, sheet_of, start, stop, takes_given }

with scenarios

test "three wrappers that race, with a change of shot, agree on one take" {
  on_stage(() => {
    sim.set_max_delay(4s)  // This is longer than the window.
    commands: List<Text> = ["roll camera", "roll screens", "roll sound"].map(
      roll => "{roll} quick \{take}"
    ) + ["shot 13"]
    results =
      simulate(only: [], () => tasks.map(commands, command => run_command("stage {command}")))
    expect results.all(result => result.exit_code == 0)
    given = takes_given()
    expect given.size == 3 and given.all(name => name == given[0])
    expect given[0] is "12A_T001" | "13_T001"
  })
}

test "a start that was held up, and reaches the record between two others, joins their take" {
  on_stage(() => {
    run_quietly(["setup camera sound"])
    (_, first) = tasks.all(
      () => hold_lock(1s),
      () => {
        wait(100ms)
        waiting = start_command("stage roll camera steady")
        wait(100ms)
        waiting.signal(:stop)
        waiting
      },
    )
    wait(3s)
    retry = start("camera")
    first.signal(:cont)
    wait(500ms)
    sound = start("sound")
    expect first.stderr() == "slate: camera is in 12A_T001, part 2\n"
    expect sound.stderr() == "slate: sound is in 12A_T001, part 1\n"
    stop([first, retry, sound])
    expect sheet_of("").starts_with("12A_T001  complete")
  })
}

test "setting the date neither splits a take nor stretches it" {
  on_stage(() => {
    (camera, screens) = (start("camera"), start("screens"))
    move_clock(each(1h, 0s - 1h))
    sound = start("sound")
    wait(5s)
    stop([camera, screens, sound])
    expect sheet_of("").starts_with("12A_T001  complete\n  common: 0s to 5s (5s)\n")
  })
}

test "a take from before a reboot isn't joined, even at the same uptime" {
  on_stage(() => {
    expect run_command("stage roll camera quick").exit_code == 0
    write_file("/proc/sys/kernel/random/boot_id", "b\n")
    move_clock(1h)
    expect run_command("stage roll sound quick").stderr == "slate: sound is in 12A_T002, part 1\n"
  })
}

test "a witness that starts early is alone in its take, which is still rolling" {
  on_stage(() => {
    run_quietly(["setup camera sound"])
    _ = start("witness")
    wait(3s)
    crew = [start("camera"), start("sound")]
    wait(2500ms)
    stop(crew)
    expect sheet_of("12A_T001") == """
      12A_T001  rolling
        common: none
        missing: camera (didn't start)
        missing: sound (didn't start)
        witness part 1: 0s to 6s, running, not required
          12A/T001/witness.1/clip  4 bytes
      """
    expect sheet_of("12A_T002").starts_with("12A_T002  complete")
  })
}

test "of two recorders, one that was stopped only gets back into the take by --rejoin" {
  (roll, given) = each(("roll --rejoin", "12A_T001, part 2"), ("roll", "12A_T002, part 1"))
  on_stage(() => {
    run_quietly(["setup camera sound"])
    _ = start("camera")
    stop([start("sound")])
    expect run_command("stage {roll} sound quick").stderr == "slate: sound is in {given}\n"
  })
}

test "a stop still has its vote if its wrapper is killed before the recorder exits" {
  on_stage(() => {
    (camera, sound) = (start("camera", "stubborn"), start("sound", "stubborn"))
    _ = start("screens")  // It finishes with no signal, so the others have to outvote it.
    wait(5s)
    stop([camera, sound])
    for wrapper in [camera, sound] { wrapper.signal(:kill) }
    wait(15s)
    expect start("camera").stderr() == "slate: camera is in 12A_T002, part 1\n"
    expect sheet_of("12A_T001").contains("camera part 1: 0s to 5s, lost its wrapper\n")
  })
}

test "a stop still has its vote if the disk was full at the time" {
  on_stage(() => {
    crew = [start("camera"), start("sound")]
    _ = start("screens")  // It finishes with no signal, so the others have to outvote it.
    wait(5s)
    set_disk_fault(:full)
    stop(crew)
    set_disk_fault(:ok)
    expect start("camera").stderr() == "slate: camera is in 12A_T002, part 1\n"
  })
}

test "a second start that fails doesn't cost a recorder its vote when it's stopped later" {
  on_stage(() => {
    Exec.only_scripts = true
    crew = [start("camera"), start("sound")]
    _ = start("screens")  // It finishes with no signal, so the others have to outvote it.
    second = run_command("stage roll camera {each("crashes", "absent")}")
    expect second.stderr.starts_with("slate: camera is in 12A_T001, part 2\n")
    wait(5s)
    stop(crew)
    expect start("camera").stderr() == "slate: camera is in 12A_T002, part 1\n"
  })
}

test "a take that's rolled afresh is complete, and keeps its false start, name and times" {
  on_stage(() => {
    run_quietly(["setup camera sound --window 10s"])
    stop([start("camera")])
    run_quietly(["shot 13"])
    wait(4s)
    (sound, camera) = (start("sound"), start("camera"))
    expect sheet_of("").starts_with("12A_T001  rolling")
    wait(3s)
    stop([camera, sound])
    expect sheet_of("") == """
      12A_T001  complete
        common: 5s to 8s (3s)
        camera part 1: 0s to 0s, stopped with code 143
          12A/T001/camera.1/clip  4 bytes
        camera part 2: 5s to 8s, stopped with code 143
          12A/T001/camera.2/clip  4 bytes
        sound part 1: 5s to 8s, stopped with code 143
          12A/T001/sound.1/clip  4 bytes
      """
  })
}

test "two wrappers that race after a false start agree on one take" {
  on_stage(() => {
    run_quietly(["setup camera sound --window 10s"])
    expect run_command(`stage roll camera quick {take}`).exit_code == 0
    crew: List<Text> = ["camera", "sound"]
    _ = simulate(
      only: [],
      () => tasks.map(crew, recorder => run_command("stage roll {recorder} crashes \{take}")),
    )
    given = takes_given()
    expect given.size == 3 and given[1] == given[2]
  })
}

test "a recorder that's still finishing two takes doesn't count toward a third" {
  on_stage(() => {
    for _ in 0..2 {
      crew = [start("camera"), start("sound")]
      _ = start("screens")
      wait(3s)
      stop(crew)
    }

    stop([start("camera"), start("sound")])
    expect sheet_of("12A_T003").starts_with("""
      12A_T003  incomplete
        common: none
        missing: screens (was still finishing 12A_T002)
      """)
  })
}
