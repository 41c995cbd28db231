// Who has made the roll, and who has missed it.
import exec { Script }
import server/scenarios { run_command, wait }
import ../main { on_stage }
import ./helpers { run_quietly, save_take, saved_sheet, sheet_of, start, stop }

with scenarios

test "a crew that starts together makes the roll, though a witness started first" {
  on_stage(() => {
    run_quietly(["setup camera sound"])
    witness = start("witness")
    wait(1800ms)
    camera = start("camera")
    wait(100ms)
    sound = start("sound")
    expect sound.stderr() == "slate: sound is in 12A_T001, part 1\n"
    stop([witness, camera, sound])
    expect sheet_of("").starts_with("12A_T001  complete")
  })
}

test "a crew makes the roll in a take that a restarting witness has kept open" {
  on_stage(() => {
    Exec.register("unplugged", Script { steps: [], code: 1 })
    run_quietly(["setup camera sound"])
    for _ in 0..5 {
      expect run_command("stage roll witness unplugged").exit_code == 1
      wait(1s)
    }

    stop([start("camera"), start("sound")])
    expect sheet_of("").starts_with("12A_T001  complete")
  })
}

test "in a saved take, the roll closes exactly one window after the first required start" {
  on_stage(() => {
    others: List<(Text, Duration, Duration, Int)> = [
      ("witness", 0s, 9s, 0),
      ("camera", 1900ms, 8s, 0),
    ]
    for (sound, from, length) in [(2100ms, "2.100s", "5.900s"), (3900ms, "3.900s", "4.100s")] {
      save_take(others + [("sound", sound, 8500ms, 0)])
      expect saved_sheet() == """
        12A_T001  complete  2027-01-08T10:01:00.250Z
          common: {from} to 8.000s ({length})
          camera part 1: 1.900s to 8.000s, stopped
          sound part 1: {from} to 8.500s, stopped
          witness part 1: 0.000s to 9.000s, stopped, not required
        """
    }

    save_take(others + [("sound", 3901ms, 8500ms, 0)])
    expect saved_sheet() == """
      12A_T001  incomplete  2027-01-08T10:01:00.250Z
        common: none
        missing: sound (missed the roll)
        camera part 1: 1.900s to 8.000s, stopped
        sound part 1: 3.901s to 8.500s, stopped, late
        witness part 1: 0.000s to 9.000s, stopped, not required
      """
  })
}

test "in a saved take that a witness rolled afresh, the roll runs from the next required start" {
  on_stage(() => {
    save_take(
      [
        ("camera", 0s, 300ms, 0),
        ("witness", 1s, 9s, 0),
        ("camera", 2900ms, 8s, 0),
        ("sound", 4500ms, 8500ms, 0),
      ],
      fresh_roll: `{"at":"2027-01-08T10:01:01.250Z","earlier_stops":[0]}`,
    )
    expect saved_sheet() == """
      12A_T001  complete  2027-01-08T10:01:00.250Z
        common: 4.500s to 8.000s (3.500s)
        camera part 1: 0.000s to 0.300s, stopped
        camera part 2: 2.900s to 8.000s, stopped
        sound part 1: 4.500s to 8.500s, stopped
        witness part 1: 1.000s to 9.000s, stopped, not required
      """
  })
}

test "in a saved take, a required recorder's restart doesn't move the roll" {
  on_stage(() => {
    save_take([("camera", 0s, 1s, 3), ("camera", 1900ms, 8s, 0), ("sound", 2100ms, 8500ms, 0)])
    expect saved_sheet() == """
      12A_T001  incomplete  2027-01-08T10:01:00.250Z
        common: none
        missing: sound (missed the roll)
        camera part 1: 0.000s to 1.000s, failed with code 3
        camera part 2: 1.900s to 8.000s, stopped
        sound part 1: 2.100s to 8.500s, stopped, late
      """
  })
}

test "in a saved take, nobody is late until a required recorder has started" {
  on_stage(() => {
    save_take([("witness", 0s, 500ms, 1), ("witness", 1500ms, 9s, 0), ("stills", 3s, 4s, 0)])
    expect saved_sheet() == """
      12A_T001  incomplete  2027-01-08T10:01:00.250Z
        common: none
        missing: camera (didn't start)
        missing: sound (didn't start)
        stills part 1: 3.000s to 4.000s, stopped, not required
        witness part 1: 0.000s to 0.500s, failed with code 1, not required
        witness part 2: 1.500s to 9.000s, stopped, not required
      """
  })
}
