// Take numbers: none is used twice, and --next chooses the next one.
import io
import tasks
import server/scenarios {
  CommandResult, check_all_or_nothing, check_concurrent, power_loss, run_command, set_disk_fault,
  wait, write_file,
}
import ../main { on_stage }
import ./helpers {
  delete, earlier_record, link, next_take, on_host, run_quietly, saved_record, sheet_of, start,
  stop, takes_given, write_record,
}

with scenarios

test "a take's folder keeps its number from being used, even if the record doesn't have it" {
  on_stage(() => {
    write_file("stage/12A/T041/camera.1/a.mov", "frames")
    expect run_command("stage roll camera quick").stderr.contains("12A_T042")
  })
}

test "folders are compared by their numbers, and only those of the current shot's takes count" {
  on_stage(() => {
    for folder in ["12A/T999", "12A/T1000", "12A/Tests", "12A/2000", "12A/T-3000", "13/T4000"] {
      write_file("stage/{folder}/a.mov", "frames")
    }

    expect run_command("stage roll camera quick").stderr
      == "slate: camera is in 12A_T1001, part 1\n"
  })
}

test "a number is only given out again if both the record and its folder are deleted" {
  (loses_record, loses_folder, next) =
    each((true, false, "12A_T002"), (false, true, "12A_T002"), (true, true, "12A_T001"))
  on_stage(() => {
    expect run_command(`stage roll camera quick {take}`).exit_code == 0
    power_loss()
    if loses_record { delete("stage/.slate") }
    if loses_folder { delete("stage/12A") }
    run_quietly(["setup camera", "shot 12A"])
    expect run_command(`stage roll camera quick {take}`).exit_code == 0
    expect takes_given() == ["12A_T001", next]
  })
}

test "whatever fails during a take, its number isn't given out again" {
  set_time_limit(120s)
  on_stage(() => {
    expect run_command(`stage roll camera quick {take}`).exit_code == 0
    _ = simulate(() => run_command(`stage roll camera quick {take}`))
    wait(1m)

    // With the recordings gone, only the record can remember their numbers.
    delete("stage/12A")
    expect run_command(`stage roll camera quick {take}`).exit_code == 0
    expect Set.of(takes_given()).size == takes_given().size
    expect not sheet_of("").contains("running")
  })
}

test "a saved stage takes up the clapperboard's number, after a slip and a take of another shot" {
  on_stage(() => {
    write_record(earlier_record)
    for number in 1..=2 { write_file("stage/12A/T00{number}/camera.1/f", "x\n") }
    run_quietly(["shot 12A --next 70", "shot 12A --next 7", "shot 13"])
    expect next_take() == "13_T001"
    run_quietly(["shot 12A"])
    expect [next_take(), next_take()] == ["12A_T007", "12A_T008"]

    folders = on_host(() => io.list_names("stage/12A"))
    expect folders == ["T001", "T002", "T007", "T008"]
    headings = sheet_of("12A").lines().filter(line => line.starts_with("12A"))
    expect headings.map(line => copy line) == folders.map(folder => "12A_{folder}  incomplete")
  })
}

test "--next names the shot, and several shots keep their numbers through a new setup" {
  on_stage(() => {
    run_quietly(["shot 13 --next 9999", "shot 14 --next 1", "shot 15 --next 7", "setup camera"])
    expect run_command("stage shot") == CommandResult { stdout: "15\n" }
    expect next_take() == "15_T007"
    run_quietly(["shot 14"])
    expect next_take() == "14_T001"
    run_quietly(["shot 13"])
    expect [next_take(), next_take()] == ["13_T9999", "13_T10000"]
  })
}

test "a number that the record or a folder has is refused, and the shot and the waiting one stay" {
  lost: Path = each("stage/12A", "stage/.slate")
  on_stage(() => {
    expect [next_take(), next_take()] == ["12A_T001", "12A_T002"]
    delete(lost)
    run_quietly(["setup camera", "shot 12A --next 7", "shot 13"])
    stderr = "slate: the next number has to be higher than 12A_T002\n"
    expect run_command("stage shot 12A --next {each(1, 2)}")
      == CommandResult { exit_code: 1, stderr }
    expect run_command("stage shot").stdout == "13\n"
    run_quietly(["shot 12A"])
    expect next_take() == "12A_T007"
  })
}

test "--next is refused wherever naming the shot is" {
  on_stage(() => {
    link("stage/13", "gone")
    for command in ["stage shot 13", "elsewhere shot 14"] {
      refused = run_command("{command} --next 7")
      expect refused.exit_code == 1 and refused == run_command(command)
    }

    expect next_take() == "12A_T001"
  })
}

test "a take that's rolling keeps its number and its crew, and the next gets the waiting one" {
  on_stage(() => {
    camera = start("camera")
    expect run_command("stage shot 12A --next 1").exit_code == 1
    run_quietly(["shot 12A --next 7"])
    sound = start("sound")
    expect sound.stderr() == "slate: sound is in 12A_T001, part 1\n"
    stop([camera, sound])
    expect next_take() == "12A_T007"
  })
}

test "wrappers that race with --next agree on one take, and its number is given out once" {
  on_stage(() => {
    number = each(1, 7)
    commands: List<Text> = [
      "shot 12A --next {number}",
      `roll camera quick {take}`,
      `roll sound quick {take}`,
    ]
    results =
      simulate(only: [], () => tasks.map(commands, command => run_command("stage {command}")))
    given = takes_given()
    expect given.size == 2 and given[0] == given[1]
    expect (number, results[0].exit_code, given[0], next_take()) is (7, 0, "12A_T007", "12A_T008")
      | (7, 0, "12A_T001", "12A_T007")
      | (1, 0 | 1, "12A_T001", "12A_T002")
  })
}

test "two shots that are given numbers at once both keep them" {
  on_stage(() => check_concurrent("stage shot 13 --next 7", "stage shot 14 --next 9"))
}

test "whatever fails, the shot and its number are both set or neither is" {
  on_stage(() => check_all_or_nothing("stage shot 13 --next 7", reads: ["stage shot"]))
}

test "whatever fails, --next lasts if it exits with 0, and with 1 it changed nothing or says so" {
  set_time_limit(120s)
  on_stage(() => {
    run_quietly(["shot 13 --next 70", "shot 12A"])
    result = simulate(() => run_command("stage shot 13 --next 7"))
    if each(true, false) { power_loss() }

    // This syncs what a killed command left, so that the shot and the number come from one record.
    run_quietly(["setup camera"])
    shot = run_command("stage shot").stdout
    run_quietly(["shot 13"])
    found = (shot, next_take())
    match result.exit_code {
      0 => expect found is ("13\n", "13_T007")
      1 if not result.stderr.contains("couldn't be undone") => expect found is ("12A\n", "13_T070")
      else => expect found is ("13\n", "13_T007") | ("12A\n", "13_T070")
    }
  })
}

test "--next says so if the disk fails after its save, and won't take the old record back" {
  (fault, shot) = each((scenarios.DiskFault.full, "12A\n"), (:error_after(1), "13\n"))
  on_stage(() => {
    set_disk_fault(fault)
    result = run_command("stage shot 13 --next 7")
    set_disk_fault(:ok)
    expect result.exit_code == 1 and run_command("stage shot").stdout == shot
    expect result.stderr.contains("couldn't be undone") == (shot == "13\n")
  })
}

test "the record only has a field that earlier versions refuse while a number is waiting" {
  on_stage(() => {
    run_quietly(["shot 12A --next 7"])
    expect saved_record().contains("next_numbers")
    expect next_take() == "12A_T007"
    expect not saved_record().contains("next_numbers")
  })
}
