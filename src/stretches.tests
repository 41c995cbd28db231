type Tick = Int where 0 <= it < 24

fn stretch_of(from: Int, to: Int) -> Stretch {
  Stretch { from: Moment.from_ms(from), to: Moment.from_ms(to) }
}

fn set_of(pairs: [(Tick, Tick)]) -> List<Stretch> {
  var set = List<Stretch>()
  for (from, to) in pairs { set = plus(set, stretch_of(from, to)) }
  set
}

test "an overlap is the longest runs of ticks that both sides have" (
  first: List<(Tick, Tick)>,
  second: List<(Tick, Tick)>,
) {
  var runs = List<Stretch>(), run_start = 0
  for tick in 0..=24 {
    if first.any(((from, to)) => from <= tick < to)
        and second.any(((from, to)) => from <= tick < to) {
      continue
    }

    if run_start < tick { runs.push(stretch_of(run_start, tick)) }
    run_start = tick + 1
  }

  expect overlap(set_of(first), set_of(second)).sorted_by(stretch => stretch.from) == runs
}

test "stretches that only meet have nothing in common" {
  expect overlap([stretch_of(0, 5)], [stretch_of(5, 9)]).is_empty()
}
