// `cut --wait`: waits for a closed take's parts to end, and says whether we got it.
import tasks
import ./coverage { Findings, is_complete }
import ./layout
import ./presence
import ./sheet
import ./sites { Site, path_of }
import ./stage { Stage }
import ./store
import ./takes { Take }

const poll_interval = 50ms

// Returns the exit code.
pub fn report(site: Site, closed: Take, limit: Duration) -> u8 {
  // It only says that the take is complete, or exits with 0, if that take's sheet would say so.
  claim before Console.print(printed) {
    if printed == "{closed.label.name()} complete" {
      last store.look(site) returned looked
        and last layout.inspect(path_of(site), _) returned found
        and shows_complete(looked, found, closed)
    }
  }

  claim if succeeds and result == 0 {
    last store.look(site) returned looked
      and last layout.inspect(path_of(site), _) returned found
      and shows_complete(looked, found, closed)
  }

  // And it never calls a complete take incomplete.
  claim if succeeds and result == 3 {
    last layout.inspect(path_of(site), _) returned found and not is_complete(found)
  }

  name = closed.label.name()
  unfinished = wait_for_parts(site, closed, limit)
  if not unfinished.is_empty() {
    Console.print("{name} finishing")
    for at in unfinished {
      Console.print("  waiting for: {closed.parts[at].recorder} part {closed.part_number(at)}")
    }

    return 4
  }

  current = store.look(site)
  folder = site.checked_path()
  found = layout.inspect(folder, current.latest_of(closed) else fail store.no_take(name))
  if found.verdict() is :complete {
    Console.print("{name} complete")
    return 0
  }

  Console.print("{name} incomplete")
  for line in sheet.missing_lines(found) { Console.print(line) }
  3
}

spec fn shows_complete(current: Stage, found: Findings, closed: Take) -> Bool {
  current.takes.has(found.of) and found.of.label == closed.label and is_complete(found)
}

// Returns the positions of the parts that haven't ended in time, in the sheet's order. It doesn't
// take the stage's lock, so it neither holds up other commands nor is held up by them.
fn wait_for_parts(site: Site, closed: Take, limit: Duration) -> List<Size> {
  deadline = Clock.monotonic() + limit
  var unfinished = sheet.part_order(closed).filter(at => closed.parts[at].progress.state.is_alive())
  loop {
    unfinished.retain(at => presence.is_alive(site, closed.part_key(at), closed.parts[at]))
    left = deadline - Clock.monotonic()
    if unfinished.is_empty() or left <= 0s { return unfinished }
    _ = tasks.sleep(min(left, poll_interval))
  }
}
