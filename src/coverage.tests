import ./clocks { Reading }
import ./names
import ./progress { Progress }
import ./takes { Label, Part, Setup }

fn seconds(from: Int, to: Int) -> Stretch {
  Stretch { from: Moment.from_seconds(from), to: Moment.from_seconds(to) }
}

// Returns a finished take that needs a, b and c, in which each part has a file.
fn findings(runs: [(names.Name, Int, Int)]) -> Findings {
  parts = runs.map(((recorder, from, to)) => Part {
    recorder,
    arrived: Moment.from_seconds(from),
    progress: Progress { state: :stopped(0), recorded: seconds(from, to) },
  })

  of = Take {
    label: Label { shot: "1", number: 1 },
    setup: Setup { required: ["a", "b", "c"], window: 2s },
    stragglers: [],
    opened: Reading { date: Moment.epoch(), boot: "", uptime: 0s },
    parts,
  }

  Findings { of, files: List.filled(runs.size, [File { path: "x", size: 1 }]) }
}

test "a restart leaves a gap in the common time, and an extra recorder doesn't shorten it" {
  found = findings([("a", 0, 20), ("b", 1, 5), ("extra", 1, 3), ("c", 2, 19), ("b", 7, 21)])
  expect found.common() == [seconds(2, 5), seconds(7, 19)]
  expect found.verdict() == :complete
}

test "it isn't enough that each pair of recorders overlapped" {
  found =
    findings([("a", 0, 2), ("b", 0, 9), ("c", 2, 5), ("a", 10, 20), ("c", 10, 20), ("b", 20, 30)])
  expect found.verdict() == :incomplete
}

test "a recorder that's absent, late, or has nothing to show makes the take incomplete" {
  expect findings([("a", 0, 9), ("b", 0, 9)]).verdict() == :incomplete
  expect findings([("a", 0, 9), ("b", 0, 9), ("c", 3, 9)]).verdict() == :incomplete

  found = findings([("a", 0, 9), ("b", 0, 9), ("c", 0, 9)])
  nothing: List<File> = each([], [File { path: "x", size: 0 }])
  expect Findings { ..found, files: [found.files[0], found.files[1], nothing] }.verdict()
    == :incomplete
}

table Interval | length: Duration {
  instant      | 0ms
  beat         | 200ms
  longest      | 2s
  just_over    | 2001ms
  sleep        | 9h
}

test "what's common is the time between checks that were at most 2 s apart" (
  intervals: List<Interval>,
) {
  var now = Moment.epoch(), latest = Progress {}, watched = List<Stretch>()
  latest.note(:started(now))
  for interval in intervals {
    if 0s < interval.length <= 2s {
      if watched.last()?.to != now { watched.push(Stretch { from: now, to: now }) }
      watched[watched.size - 1].to = now + interval.length
    }

    now += interval.length
    latest.note(:seen_alive(now))
  }

  latest.note(:exited(now, 0))
  expect latest.recorded == Stretch { from: Moment.epoch(), to: now }

  end = now.seconds() + 1
  var found = findings([("a", 0, end), ("b", 0, end), ("c", 0, end)])
  found.of.parts[each(0, 2)].progress = latest
  expect found.common().sorted_by(stretch => stretch.from) == watched
  expect (found.verdict() is :complete) == not watched.is_empty()
}
