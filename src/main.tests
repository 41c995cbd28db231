// These tests run the real main on a simulated machine.
import server/scenarios {
  CommandResult, check_all_or_nothing, check_concurrent, read_file, run_command, write_file,
}

// Runs a scene on a stage that needs three recorders, and whose shot is 12A.
fn on_stage(scene: fn()) {
  scenarios.run(main, autostart: false, () => {
    expect run_command("stage setup camera screens sound") == CommandResult {}
    expect run_command("stage shot 12A") == CommandResult {}
    scene()
  })
}

test "the shot is kept, even through a new setup" with scenarios {
  on_stage(() => {
    expect run_command("stage setup camera --window 5s") == CommandResult {}
    expect run_command("stage shot") == CommandResult { stdout: "12A\n" }
  })
}

test "a mistaken command line is refused" with scenarios {
  on_stage(() => {
    for mistake in ["shot ../x", "setup", "setup a/b", "setup camera --window 0s"] {
      expect run_command("stage {mistake}").exit_code == 2
    }
  })
}

test "a folder that isn't a stage is refused" with scenarios {
  on_stage(() => {
    stderr = "slate: \"elsewhere\" isn't a stage yet. Run its setup command first\n"
    expect run_command(each("elsewhere shot", "elsewhere shot 3"))
      == CommandResult { exit_code: 1, stderr }
  })
}

test "a damaged record is reported, and isn't overwritten" with scenarios {
  on_stage(() => {
    write_file("stage/.slate/stage.json", "\{")
    result = run_command(each("stage shot 3", "stage setup camera"))
    expect result.exit_code == 1 and result.stderr.contains("is damaged")
    expect read_file("stage/.slate/stage.json") == "\{"
  })
}

test "a new shot and a new setup at once both take effect" with scenarios {
  on_stage(() => check_concurrent("stage shot 3", "stage setup camera"))
}

test "whatever fails, the shot is the old one or the new one" with scenarios {
  on_stage(() => check_all_or_nothing("stage shot 3", reads: ["stage shot"]))
}
