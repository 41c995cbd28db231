// Calling cut: closing a take, and stopping its recorders.
import exec { Script }
import sim
import tasks
import server/scenarios {
  CommandResult, HostProcess, power_loss, run_command, set_disk_fault, wait,
}
import ../main { on_stage }
import ./helpers {
  call_cut, delete, first_progress, freeze, newest_take, run_quietly, saved_record, sheet_of,
  signals_sent, start, stop, write_record,
}

with scenarios

test "cut closes the newest take whatever the shot is now, and the next start opens another" {
  on_stage(() => {
    run_quietly(["setup camera sound --window 1h"])
    expect run_command("stage roll camera quick").exit_code == 0
    run_quietly(["shot 13"])
    expect run_command("stage cut") == CommandResult { stdout: "12A_T001 cut\n" }
    for roll in ["roll --rejoin sound", "roll camera"] {
      expect run_command("stage {roll} quick").stderr.ends_with(" is in 13_T001, part 1\n")
    }
  })
}

test "cut needs a take, and the whole of its name" {
  on_stage(() => {
    expect run_command("stage cut")
      == CommandResult { exit_code: 1, stderr: "slate: no take to cut\n" }
    expect run_command("stage roll camera quick").exit_code == 0
    for name in ["12A", "12A_T002", "12A_T1"] {
      expect run_command("stage cut {name}")
        == CommandResult { exit_code: 1, stderr: "slate: no take matches {name}\n" }
    }

    expect not sheet_of("").contains("cut:")
  })
}

test "the sheet gives the cut, which stops the parts that were running and leaves the others" {
  on_stage(() => {
    _ = start("camera", "stubborn")
    _ = start("screens", "crashes")
    witness = start("witness")
    _ = start("sound", "stubborn")
    wait(2s)
    stop([witness])
    wait(5s)
    expect run_command("stage cut 12A_T001") == CommandResult { stdout: "12A_T001 cut\n" }
    expect sheet_of("").starts_with("12A_T001  finishing\n  cut: 8s\n")
    wait(1m)
    expect sheet_of("") == """
      12A_T001  complete
        cut: 8s
        common: 0s to 4s (3s)
        camera part 1: 0s to 8s, stopped
          12A/T001/camera.1/clip  4 bytes
        screens part 1: 0s to 4s, failed with code 3
          12A/T001/screens.1/clip  4 bytes
        sound part 1: 0s to 8s, stopped
          12A/T001/sound.1/clip  4 bytes
        witness part 1: 0s to 2s, stopped with code 143, not required
          12A/T001/witness.1/clip  4 bytes
      """
  })
}

test "a part that fails after the cut, before its wrapper has heard, was stopped on purpose" {
  on_stage(() => {
    camera = start("camera", "crashes")
    wait(3s)
    freeze(camera, () => {
      call_cut()
      wait(2s)
    })

    expect camera.wait_for_exit(1s) == 3
    expect first_progress().state == :stopped(3)
  })
}

test "a cut that can't be saved fails, and cutting a closed take saves nothing" {
  on_stage(() => {
    expect run_command("stage roll camera quick").exit_code == 0
    set_disk_fault(:full)
    refused = run_command("stage cut")
    expect refused.exit_code == 1 and refused.stdout == ""
    set_disk_fault(:ok)
    expect not sheet_of("").contains("cut:")

    call_cut()
    closed = saved_record()
    wait(1m)
    set_disk_fault(:full, optional: true)
    expect run_command("stage cut") == CommandResult { stdout: "12A_T001 cut\n" }
    expect saved_record() == closed
  })
}

test "once cut has printed, the take stays closed, whatever fails" {
  set_time_limit(120s)
  on_stage(() => {
    expect run_command("stage roll camera quick").exit_code == 0
    first = simulate(() => run_command("stage cut"))
    if first.stdout == "" { expect run_command("stage cut").stdout == "12A_T001 cut\n" }
    power_loss()
    expect sheet_of("").starts_with("12A_T001  incomplete\n  cut: ")
  })
}

test "a cut stops each recorder of its take within a second, with the signal that it asked for" {
  on_stage(() => {
    crew: List<(HostProcess, Int)> = [
      (start("camera"), 143),
      (start("--cut-signal TERM screens"), 143),
      (start("--cut-signal INT sound"), 130),
      (start("--cut-signal HUP witness"), 129),
      (start("--cut-signal QUIT stills"), 131),
    ]
    wait(5s)
    call_cut()
    wait(1s)
    for (wrapper, code) in crew { expect wrapper.exit_code() == code }
    expect signals_sent().size == 5
    expect sheet_of("").starts_with("12A_T001  complete\n  cut: 5s\n")
    closed = newest_take()
    expect closed.parts.all(part => part.progress.recorded?.to == closed.closed)
  })
}

test "no other signal can be asked for" {
  on_stage(() => {
    for signal in ["KILL", "USR1", "int", "SIGINT", "2"] {
      result = run_command("stage roll --cut-signal {signal} camera quick")
      expect result.exit_code == 2 and result.stdout == ""
    }

    expect Exec.calls.is_empty()
  })
}

test "a recorder that's stopping gets no signal from a cut, but still gets its wrapper's" {
  on_stage(() => {
    camera = start("--cut-signal HUP camera", "stubborn")
    stop([start("--cut-signal QUIT sound", "stubborn")])
    for _ in 0..2 {
      call_cut()
      wait(5s)
      expect signals_sent() == [:term, :hup]
    }

    camera.signal(:int)
    expect camera.wait_for_exit(1m) == 0
    expect signals_sent() == [:term, :hup, :int]
  })
}

test "a held-up wrapper that has both a signal and a cut waiting only passes on the signal" {
  on_stage(() => {
    camera = start("camera", "stubborn")
    freeze(camera, () => {
      camera.signal(:int)
      call_cut()
      wait(1s)
    })

    expect camera.wait_for_exit(2m) == 0
    expect signals_sent() == [:int]
  })
}

test "a held-up wrapper stops its recorder when it can, and only a long pause ends the part early" {
  (pause, reaches_cut) = each((700ms, true), (3s, false))
  on_stage(() => {
    camera = start("camera")
    wait(5100ms)
    freeze(camera, () => {
      wait(pause)
      call_cut()
      wait(pause)
    })

    expect camera.wait_for_exit(1s) == 143
    expect (first_progress().recorded?.to == newest_take().closed) == reaches_cut
    expect sheet_of("").contains("camera part 1: 0s to 5s, stopped with code 143\n")
  })
}

test "a record that can't be read doesn't stop a recording, or hide a cut once it's mended" {
  on_stage(() => {
    camera = start("camera")
    record = saved_record()
    write_record("\{")
    wait(5s)
    expect camera.exit_code() is none and camera.stderr().count("can't check for a cut") == 1
    write_record(record)
    call_cut()
    expect camera.wait_for_exit(1s) == 143
  })
}

test "a cut doesn't stop the recorders of an earlier or a later take" {
  on_stage(() => {
    first = start("camera")
    wait(3s)
    second = start("camera")
    (name, stopped, spared) = each(("12A_T001", first, second), ("", second, first))
    call_cut(name)
    wait(5s)
    expect stopped.exit_code() == 143 and spared.exit_code() is none
  })
}

test "a cut doesn't stop a recorder whose take had the same name on a stage that was wiped" {
  on_stage(() => {
    earlier = start("camera")
    delete("stage")
    run_quietly(["setup sound", "shot 12A"])
    later = start("sound")
    call_cut("12A_T001")
    wait(5s)
    expect later.exit_code() == 143 and earlier.exit_code() is none
  })
}

test "of starts that race with a cut, exactly those that got into its take are stopped" {
  on_stage(() => {
    Exec.register("long", Script { steps: [:sleep(20s)] })
    run_quietly(["setup camera sound --window 1h"])
    expect run_command("stage roll witness quick").exit_code == 0
    commands: List<Text> = ["roll camera long", "roll sound long", "cut 12A_T001"]
    sim.set_max_delay(100ms)
    results =
      simulate(only: [], () => tasks.map(commands, command => run_command("stage {command}")))
    expect results[2] == CommandResult { stdout: "12A_T001 cut\n" }
    for roll in results[..2] {
      expect (
        roll.exit_code,
        roll.stderr.ends_with("12A_T001, part 1\n"),
        roll.stderr.ends_with("12A_T002, part 1\n"),
      ) is (143, true, false) | (0, false, true)
    }
  })
}
