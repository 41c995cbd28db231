// These tests run the real main on a simulated machine. This file has what all commands share, and
// scenes/ has a file for each group of rules.
import exec { Script }
import server/scenarios { CommandResult, run_command }
import ./scenes/helpers { run_quietly, saved_record, write_record }

with scenarios

// Runs a scene on a stage that needs three recorders, and whose shot is 12A.
pub fn on_stage(scene: fn()) {
  scenarios.run(main, autostart: false, files: [("/proc/sys/kernel/random/boot_id", "a\n")], () => {
    Exec.register("quick", Script { steps: [:sleep(100ms)] })
    Exec.register("steady", Script { steps: [:sleep(1h)] })
    Exec.register("crashes", Script { steps: [:sleep(4s)], code: 3 })
    Exec.register("stubborn", Script { steps: [:sleep(1m)], ignores_signals: true })
    run_quietly(["setup camera screens sound", "shot 12A"])
    scene()
  })
}

test "a mistaken command line is refused" {
  on_stage(() => {
    for mistake in [
      "shot ../x",
      "shot 14 --next 0",
      "shot 14 --next 10000",
      "shot 14 --next -7",
      "shot 14 --next 7.5",
      "shot 14 --next T007",
      "shot 14 --next",
      "shot --next 7",
      "setup",
      "setup a/b",
      "setup camera --window 0s",
      "cut --wait 0s",
      "cut --wait 25h",
    ] {
      expect run_command("stage {mistake}").exit_code == 2
    }
  })
}

test "a folder that isn't a stage is refused" {
  on_stage(() => {
    stderr = "slate: \"elsewhere\" isn't a stage yet. Run its setup command first\n"
    expect run_command(each("elsewhere shot", "elsewhere shot 3"))
      == CommandResult { exit_code: 1, stderr }
  })
}

test "a damaged record is reported, and isn't overwritten" {
  on_stage(() => {
    write_record("\{")
    (command, code) =
      each(("shot 3", 1), ("setup camera", 1), ("sheet", 1), ("cut", 1), ("roll camera quick", 125))
    result = run_command("stage {command}")
    expect result.exit_code == code and result.stderr.contains("is damaged")
    expect Exec.calls.is_empty()
    expect saved_record() == "\{"
  })
}
