// Words the take sheet. Its times are seconds since the take opened.
import printf
import ./coverage { Findings, is_complete, is_missing }
import ./progress { State }
import ./stretches { Stretch }
import ./takes { Take }

pub fn text(found: Findings) -> Text {
  // No name of a file or a recorder can add a line of its own.
  claim result.parts('\n') == lines(found)

  lines(found).join("\n")
}

fn lines(found: Findings) -> List<Text> {
  // The heading says "complete" exactly when the take is.
  claim result.first() is some(heading) and says_complete(heading, found.of) == is_complete(found)

  // Every required recorder that's missing is listed, and no other line says that anyone is.
  claim every recorder in found.of.setup.required {
    if is_missing(found, recorder) {
      any line in result { lists_as_missing(line, recorder) }
    }
  }

  claim every line in result {
    if says_missing(line) {
      any recorder in found.of.setup.required {
        is_missing(found, recorder) and lists_as_missing(line, recorder)
      }
    }
  }

  claim every line in result { is_one_line(line) }

  var all: List<Text> = [heading_line(found)]
  if found.of.closed is some(cut) { all.push(cut_line(found.of, cut)) }
  all.append(common_lines(found))
  all.append(missing_lines(found))
  all.append(part_lines(found))
  all
}

spec fn says_complete(heading: [u8], of: Take) -> Bool {
  heading.starts_with("{of.label.name()}  complete ")
}

spec fn is_one_line(line: [u8]) -> Bool { not line.has('\n') }

spec fn says_missing(line: [u8]) -> Bool { line.starts_with("  missing:") }

spec fn lists_as_missing(line: [u8], recorder: Str) -> Bool {
  line.starts_with("  missing: {recorder} (")
}

fn heading_line(found: Findings) -> Text {
  claim is_one_line(result)
  claim says_complete(result, found.of) == is_complete(found)
  claim not says_missing(result)

  "{found.of.label.name()}  {found.verdict().name}  {found.of.opened.date}"
}

fn cut_line(of: Take, cut: Moment) -> Text {
  claim is_one_line(result)
  claim not says_missing(result)

  "  cut: {seconds(cut - of.opened.date)}"
}

fn common_lines(found: Findings) -> List<Text> {
  claim every line in result { is_one_line(line) }
  claim every line in result { not says_missing(line) }

  common = found.common().sorted_by(stretch => stretch.from)
  if common.is_empty() { return ["  common: none"] }
  common.map(
    stretch => "  common: {span(found.of, stretch)} ({seconds(stretch.to - stretch.from)})"
  )
}

pub fn missing_lines(found: Findings) -> List<Text> {
  claim every line in result { is_one_line(line) }

  found.of.setup.required
    .filter(recorder => found.lacks(recorder))
    .map(recorder => "  missing: {recorder} ({why_missing(found.of, recorder)})")
}

fn part_lines(found: Findings) -> List<Text> {
  claim every line in result { is_one_line(line) }
  claim every line in result { not says_missing(line) }

  var all = List<Text>()
  for at in part_order(found.of) {
    invariant every line in all { not says_missing(line) }

    all.push("  {part_line(found.of, at)}")
    for file in found.files[at] {
      all.push(
        "    {printf.replace_control_chars(file.path)}  {file.size.with_noun("byte", "bytes")}"
      )
    }
  }

  all
}

// Returns the parts' positions, by recorder and then by number.
pub fn part_order(of: Take) -> List<Size> {
  List.filled_by(of.parts.size, at => Size(at)).sorted_by(at => of.parts[at].recorder[..])
}

fn why_missing(of: Take, recorder: Str) -> Text {
  claim is_one_line(result)

  if of.made_roll(recorder) { return "nothing recorded" }
  if of.stragglers.last_where(straggler => straggler.recorder == recorder) is some(straggler) {
    return "was still finishing {straggler.finishing.name()}"
  }

  if of.has_part_of(recorder) { "missed the roll" } else { "didn't start" }
}

fn part_line(of: Take, at: Size) -> Text {
  claim is_one_line(result)
  claim not result.starts_with("missing:")

  part = of.parts[at]
  var remarks = List<Text>()
  if part.progress.recorded is some(stretch) { remarks.push(span(of, stretch)) }
  remarks.push(describe(part.progress.state))
  if part.progress.was_suspended { remarks.push("was suspended") }
  if not of.made_roll(part.recorder) { remarks.push("late") }
  if not of.setup.required.has(part.recorder) { remarks.push("not required") }
  for gap in part.progress.unseen { remarks.push("unseen {span(of, gap)}") }
  "{part.recorder} part {of.part_number(at)}: {remarks.join(", ")}"
}

fn describe(state: State) -> Text {
  claim is_one_line(result)

  match state {
    :running => "running"
    :stopping => "stopping"
    :stopped(0) => "stopped"
    :stopped(code) => "stopped with code {code}"
    :crashed(code) => "failed with code {code}"
    :lost | :lost_stopping => "lost its wrapper"
  }
}

fn span(of: Take, stretch: Stretch) -> Text {
  claim is_one_line(result)

  "{seconds(stretch.from - of.opened.date)} to {seconds(stretch.to - of.opened.date)}"
}

fn seconds(time: Duration) -> Text {
  claim is_one_line(result)

  "{time.float_seconds().to_fixed(3)}s"
}
