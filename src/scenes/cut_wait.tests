// Waiting for a take's verdict, with cut --wait.
import sim
import tasks
import server/scenarios { CommandResult, run_command, start_command, wait }
import ../main { on_stage }
import ./helpers { call_cut, hold_lock, run_quietly, save_take, sheet_of, signals_sent, start }

with scenarios

test "cut --wait answers as soon as the last part has ended, while the next take goes ahead" {
  on_stage(() => {
    _ = [start("camera"), start("screens"), start("sound", "stubborn")]
    waiting = start_command("stage cut --wait 24h")
    wait(1s)
    next = start("camera")
    expect next.stderr() == "slate: camera is in 12A_T002, part 1\n"
    wait(58s)
    expect waiting.exit_code() is none
    expect waiting.wait_for_exit(1500ms) == 0 and waiting.stdout() == "12A_T001 complete\n"
    expect sheet_of("12A_T001").starts_with("12A_T001  complete") and next.exit_code() is none
  })
}

test "cut --wait lists who's missing from a take, which may be closed already" {
  on_stage(() => {
    run_quietly(["setup camera sound --window 1h"])
    _ = start("--cut-signal INT camera")
    call_cut()
    expect run_command("stage roll sound quick").stderr.contains("12A_T002")
    expect run_command("stage cut 12A_T001 --wait 1s") == CommandResult {
      exit_code: 3,
      stdout: "12A_T001 incomplete\n  missing: sound (didn't start)\n",
    }

    expect run_command("stage roll camera quick").stderr.contains("12A_T002")
  })
}

test "cut --wait judges a saved take that has nothing running" {
  (sound, exit_code, verdict) = each((300ms, 0, "complete"), (1s, 3, "incomplete"))
  on_stage(() => {
    save_take([("camera", 0s, 1s, 0), ("sound", sound, 8500ms, 0)])
    expect run_command("stage cut --wait 1ms")
      == CommandResult { exit_code, stdout: "12A_T001 {verdict}\n" }
  })
}

test "cut --wait runs out on time even if the stage is locked, and lists the parts left in order" {
  on_stage(() => {
    for recorder in ["witness", "sound", "camera", "sound"] { _ = start(recorder, "stubborn") }
    _ = start("screens")
    waiting = start_command("stage cut --wait 5s")
    wait(1s)
    hold_lock(4500ms)
    expect waiting.exit_code() == 4
    expect waiting.stdout() == """
      12A_T001 finishing
        waiting for: camera part 1
        waiting for: sound part 1
        waiting for: sound part 2
        waiting for: witness part 1

      """
    expect run_command("stage cut --wait 1m") == CommandResult { stdout: "12A_T001 complete\n" }
    expect signals_sent().size == 5
  })
}

test "interrupting the wait leaves the take closed and its recorder finishing" {
  on_stage(() => {
    camera = start("camera", "stubborn")
    waiting = start_command("stage cut --wait 1h")
    wait(1s)
    waiting.signal(:int)
    expect waiting.wait_for_exit(1s) == 130 and waiting.stdout() == ""
    expect sheet_of("").starts_with("12A_T001  finishing\n  cut: 0s\n")
    expect camera.wait_for_exit(1m) == 0 and signals_sent() == [:term]
  })
}

test "cut --wait doesn't wait for a part whose wrapper is killed" {
  on_stage(() => {
    run_quietly(["setup camera"])
    camera = start("camera", "stubborn")
    wait(1s)
    waiting = start_command("stage cut --wait 1h")
    wait(1s)
    camera.signal(:kill)
    expect waiting.wait_for_exit(1s) == 0
    expect sheet_of("").contains("camera part 1: 0s to 1s, lost its wrapper\n")
  })
}

test "two who call cut at once both get the sheet's answer, and each recorder gets one signal" {
  on_stage(() => {
    run_quietly(["setup camera sound"])
    _ = [start("camera"), start("sound")]
    wait(500ms)
    sim.set_max_delay(100ms)
    ask = "stage cut --wait 1m"
    (one, other) =
      simulate(only: [], () => tasks.all(() => run_command(ask), () => run_command(ask)))
    expect one == CommandResult { stdout: "12A_T001 complete\n" } and other == one
    expect signals_sent() == [:term, :term]
  })
}
