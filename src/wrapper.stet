// The roll command: finds the recorder's take, and then runs the recorder in it.
import io
import system
import unix { Process }
import ./clocks { Reading }
import ./layout
import ./names { Name }
import ./recorder { Fact, Invocation }
import ./store
import ./takes { Arrival, Take }

// Returns the recorder's exit code.
pub fn roll(folder: Path, name: Name, program: Setting, arguments: [Text]) -> u8 {
  // The clock is read first, so that queuing for the lock can't make a recorder late.
  arrival = Arrival { recorder: name, at: read_clocks(boot_id()) }
  (joined, part_at) = store.change(folder, (edit current) => {
    id = current.admit(arrival, layout.highest_number(folder, current.shot))
    (copy current.takes[id.take_at], id.part_at)
  })

  number = joined.part_number(part_at)
  destination = layout.part_folder(folder, joined.label, name, number)
  io.make_folders(destination)
  facts = facts_for(joined, name, number, io.real_path(destination))
  Log.line("slate: {name} is in {joined.label.name()}, part {number}")
  recorder.run(Invocation { program, arguments, facts })
}

fn facts_for(joined: Take, name: Str, part_number: Int, destination: Str) -> List<Fact> {
  label = joined.label
  file = "{destination}/{label.name()}_{name}_p{part_number}"
  [
    Fact { word: "take", variable: "SLATE_TAKE", value: label.name() },
    Fact { word: "shot", variable: "SLATE_SHOT", value: label.shot },
    Fact { word: "number", variable: "SLATE_NUMBER", value: "{label.number}" },
    Fact { word: "part", variable: "SLATE_PART", value: "{part_number}" },
    Fact { word: "dir", variable: "SLATE_DIR", value: destination },
    Fact { word: "file", variable: "SLATE_FILE", value: file },
  ]
}

fn boot_id() -> Text { io.read_text("/proc/sys/kernel/random/boot_id").trim() }

// Reads whole milliseconds, which is what the record keeps.
fn read_clocks(boot: Str) -> Reading {
  uptime = Duration.from_ms(Process.read_clock(:since_boot) / 1_000_000)
  Reading { date: Moment.from_ms(Clock.now().ms()), boot, uptime }
}
