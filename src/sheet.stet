// Words the take sheet. Its times are seconds since the take opened.
import printf
import ./coverage { Findings }
import ./progress { State }
import ./stretches { Stretch }
import ./takes { Take }

pub fn text(found: Findings) -> Text {
  var lines: List<Text> = [
    "{found.of.label.name()}  {found.verdict().name}  {found.of.opened.date}",
  ]
  common = found.common().sorted_by(stretch => stretch.from)
  if common.is_empty() { lines.push("  common: none") }
  for stretch in common {
    lines.push("  common: {span(found.of, stretch)} ({seconds(stretch.to - stretch.from)})")
  }

  for recorder in found.of.setup.required {
    if found.covered_by(recorder).is_empty() {
      lines.push("  missing: {recorder} ({why_missing(found.of, recorder)})")
    }
  }

  positions = List.filled_by(found.of.parts.size, at => at)
  for at in positions.sorted_by(at => found.of.parts[at].recorder[..]) {
    lines.push("  {part_line(found.of, at)}")
    for file in found.files[at] {
      lines.push(
        "    {printf.replace_control_chars(file.path)}  {file.size.with_noun("byte", "bytes")}"
      )
    }
  }

  lines.join("\n")
}

fn why_missing(of: Take, recorder: Str) -> Text {
  if of.made_roll(recorder) { return "nothing recorded" }
  if of.stragglers.last_where(straggler => straggler.recorder == recorder) is some(straggler) {
    return "was still finishing {straggler.finishing.name()}"
  }

  if of.has_part_of(recorder) { "missed the roll" } else { "didn't start" }
}

fn part_line(of: Take, at: Size) -> Text {
  part = of.parts[at]
  var remarks = List<Text>()
  if part.progress.recorded is some(stretch) { remarks.push(span(of, stretch)) }
  remarks.push(describe(part.progress.state))
  if part.progress.was_suspended { remarks.push("was suspended") }
  if not of.made_roll(part.recorder) { remarks.push("late") }
  if not of.setup.required.has(part.recorder) { remarks.push("not required") }
  "{part.recorder} part {of.part_number(at)}: {remarks.join(", ")}"
}

fn describe(state: State) -> Text {
  match state {
    :running => "running"
    :stopping => "stopping"
    :stopped(0) => "stopped"
    :stopped(code) => "stopped with code {code}"
    :crashed(code) => "failed with code {code}"
    :lost | :lost_stopping => "lost its wrapper"
  }
}

fn span(of: Take, stretch: Stretch) -> Text {
  "{seconds(stretch.from - of.opened.date)} to {seconds(stretch.to - of.opened.date)}"
}

fn seconds(time: Duration) -> Text { "{time.float_seconds().to_fixed(3)}s" }
