// Judges a take by what its recorders covered.
import ./progress { credits }
import ./stage { Stage }
import ./stretches { Stretch, covers, has_no_empty }
import ./takes { Take, is_in_time }

pub data File { path: Text, size: Int }

// A take, and the files that were found for each of its parts.
pub data Findings { of: Take, files: List<List<File>> } where files.size == of.parts.size

pub type Verdict = rolling | finishing | complete | incomplete

// The spec's words: at this instant, the recorder was recording something that we have.
spec fn was_recording(found: Findings, recorder: Str, time: Moment, part_count: Int) -> Bool {
  any at in 0..min(part_count, found.of.parts.size) {
    found.of.parts[at].recorder == recorder
      and credits(found.of.parts[at].progress, time)
      and any file in found.files[at] { file.size > 0 }
  }
}

spec fn counted_at(found: Findings, recorder: Str, time: Moment) -> Bool {
  was_recording(found, recorder, time, found.of.parts.size) and any part in found.of.parts {
    part.recorder == recorder and is_in_time(found.of, part.arrived)
  }
}

spec fn all_counted_at(found: Findings, recorders: [Text], time: Moment) -> Bool {
  every recorder in recorders { counted_at(found, recorder, time) }
}

// It's over, and there was a time that every required recorder covered.
pub spec fn is_complete(found: Findings) -> Bool {
  is_over(found.of) and any time: Moment { all_counted_at(found, found.of.setup.required, time) }
}

spec fn is_over(one: Take) -> Bool {
  every part in one.parts { part.progress.state is not :running | :stopping }
}

// There's no time that counts for it.
pub spec fn is_missing(found: Findings, recorder: Str) -> Bool {
  every time: Moment { not counted_at(found, recorder, time) }
}

// A Stage only holds closed takes whose parts are over by the cut, so nothing later counts.
pub proof fn nothing_counts_after_cut(
  current: Stage,
  found: Findings,
  recorder: Str,
  time: Moment,
) {
  require current.takes.has(found.of)
  claim if found.of.closed is some(cut) and counted_at(found, recorder, time) { time < cut }
}

// Returns the time that counts for this recorder.
pub fn Findings.covered_by(self, recorder: Str) -> List<Stretch> {
  claim every time: Moment { covers(result, time) == counted_at(self, recorder, time) }
  claim has_no_empty(result)

  var covered = List<Stretch>()
  if not @of.made_roll(recorder) { return covered }
  for at, part in @of.parts {
    invariant every time: Moment {
      covers(covered, time) == was_recording(self, recorder, time, at)
    }

    has_data = @files[at].any(file => file.size > 0)
    if part.recorder == recorder and has_data {
      for stretch in part.progress.credited() { covered = stretches.plus(covered, stretch) }
    }
  }

  covered
}

// Returns the time that every required recorder covered, in no particular order.
pub fn Findings.common(self) -> List<Stretch> {
  claim every time: Moment {
    covers(result, time) == all_counted_at(self, @of.setup.required, time)
  }

  claim has_no_empty(result)

  required = @of.setup.required
  var common = @covered_by(required[0])
  for at in 1..required.size {
    common = stretches.overlap(common, @covered_by(required[at]))
  }

  common
}

pub fn Findings.lacks(self, recorder: Str) -> Bool {
  claim result == is_missing(self, recorder)

  @covered_by(recorder).is_empty()
}

pub fn Findings.verdict(self) -> Verdict {
  claim (result is :complete) == is_complete(self)
  claim (result is :complete | :incomplete) == is_over(@of)

  if @of.has_anyone_recording() and not @of.is_voted_over() { return :rolling }
  if @of.parts.any(part => part.progress.state.is_alive()) { return :finishing }
  common = @common()
  if common.is_empty() { :incomplete } else { :complete }
}
