// Sets of instants, kept as stretches of time that don't touch each other.

// It includes `from` but not `to`, so two that only meet have nothing in common.
pub data Stretch { from: Moment, to: Moment }

pub spec fn includes(stretch: Stretch, time: Moment) -> Bool { stretch.from <= time < stretch.to }

pub spec fn covers(set: [Stretch], time: Moment) -> Bool {
  any stretch in set { includes(stretch, time) }
}

pub spec fn has_no_empty(set: [Stretch]) -> Bool {
  every stretch in set { stretch.from < stretch.to }
}

// Returns the set with the new stretch added, and joined to any that it touches.
pub fn plus(set: [Stretch], new: Stretch) -> List<Stretch> {
  claim every time: Moment {
    covers(result, time) == (covers(set, time) or includes(new, time))
  }

  claim if has_no_empty(set) { has_no_empty(result) }

  if new.to <= new.from { return copy set }
  var apart = List<Stretch>(), joined = new
  for stretch in set {
    if stretch.to < joined.from or joined.to < stretch.from {
      apart.push(stretch)
    } else {
      joined = Stretch { from: min(joined.from, stretch.from), to: max(joined.to, stretch.to) }
    }
  }

  apart.push(joined)
  apart
}

// Returns the set with this gap taken out.
pub fn minus(set: [Stretch], gap: Stretch) -> List<Stretch> {
  claim every time: Moment {
    covers(result, time) == (covers(set, time) and not includes(gap, time))
  }

  var left = List<Stretch>()
  for stretch in set {
    if stretch.from < gap.from {
      left.push(Stretch { ..stretch, to: min(stretch.to, gap.from) })
    }

    if gap.to < stretch.to {
      left.push(Stretch { ..stretch, from: max(stretch.from, gap.to) })
    }
  }

  left
}

// Returns the time that's in both sets.
pub fn overlap(first: [Stretch], second: [Stretch]) -> List<Stretch> {
  claim every time: Moment {
    covers(result, time) == (covers(first, time) and covers(second, time))
  }

  claim has_no_empty(result)

  var both = List<Stretch>()
  for stretch in first { both.append(clipped(second, stretch)) }

  both
}

// Returns what the set has within these bounds.
fn clipped(set: [Stretch], bounds: Stretch) -> List<Stretch> {
  claim every time: Moment {
    covers(result, time) == (covers(set, time) and includes(bounds, time))
  }

  claim has_no_empty(result)

  var inside = List<Stretch>()
  for stretch in set {
    piece = Stretch { from: max(stretch.from, bounds.from), to: min(stretch.to, bounds.to) }
    if piece.from < piece.to { inside.push(piece) }
  }

  inside
}
