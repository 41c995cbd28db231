// Measures time between processes, in a way that setting the date can't upset.
import io
import time
import unix { Process }

// What a wrapper's clocks said at one instant.
pub data Reading {
  date: Moment,
  // Identifies one boot of one machine. Uptimes can only be compared within a boot.
  boot: Text,
  uptime: time.Milliseconds,
}

pub fn boot_id() -> Text { io.read_text("/proc/sys/kernel/random/boot_id").trim() }

// Reads whole milliseconds, which is what the record keeps.
pub fn read_now(boot: Str) -> Reading {
  uptime = Duration.from_ms(Process.read_clock(:since_boot) / 1_000_000)
  Reading { date: Moment.from_ms(Clock.now().ms()), boot, uptime }
}

// Returns when this reading was taken, on a clock that was set at `origin` and hasn't been since.
// Another machine has only the date to go by.
pub fn Reading.on_clock_of(self, origin: Reading) -> Moment {
  if @boot == origin.boot { origin.date + (@uptime - origin.uptime) } else { @date }
}

test "setting the date doesn't move a take's clock, but another boot goes by the date" {
  origin = Reading { date: Moment.from_ms(50_000), boot: "a", uptime: 7s }
  later = Reading { date: Moment.from_ms(1000), boot: "a", uptime: 9s }
  expect later.on_clock_of(origin) == Moment.from_ms(52_000)
  expect Reading { ..later, boot: "b" }.on_clock_of(origin) == Moment.from_ms(1000)
}
