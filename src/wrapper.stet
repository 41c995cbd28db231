// The roll command: finds the recorder's take, and then runs the recorder in it.
import exec
import io
import json
import system
import unix { SignalKind }
import ./clocks { Reading }
import ./layout
import ./lookout { Lookout }
import ./names { Name }
import ./presence { Presence }
import ./progress { Progress }
import ./recorder { Fact, Invocation }
import ./sites { Site, path_of }
import ./stage { PartId, Stage }
import ./store
import ./takes { Arrival, Take }

// A wrapper's place in a take. Dropping it ends the part.
type Place { joined: Take, part_at: Size, folder: Path, presence: Presence }

// Returns the recorder's exit code.
pub fn roll(
  folder: Path,
  name: Name,
  rejoins: Bool,
  program: Setting,
  arguments: [Text],
  cut_signal: SignalKind,
) -> u8 {
  // It finds the stage in the folder that it was given, once, and stays with it.
  claim Site.open.calls.size <= 1
  claim before record(site, _, _, _, _, _) { was_resolved_to(folder, path_of(site)) }

  // No recorder starts until the record with its part in it has been saved, and synced.
  claim never uses programs except [record]
  claim before record(site, place, arrival, _, _, _) {
    arrival.recorder == name
      and last io.Folder.save(own, path, saved, _, durable) returned _
      and own == site.own
      and path == store.record_name
      and durable
      and any current: Stage {
        json.spells(saved, current) and has_new_part(current, place, name)
      }
  }

  // Its folder is on disk by then, which keeps its number and its take's if the record is lost.
  claim before record(site, place, _, _, _, _) {
    any io.make_folders(made, durable) returned _ {
      made == layout.part_folder(
        path_of(site),
        place.joined.label,
        name,
        place.joined.part_number(place.part_at),
      )
        and made == place.folder
        and durable
    }
  }

  // A take is numbered past the folders of the shot that it's opened in.
  claim before Stage.open_take(current, _, highest) {
    last layout.highest_take_on_disk(searched, shot) returned found
      and was_resolved_to(folder, searched)
      and shot == current.shot
      and found == highest
  }

  // A part is numbered past its recorder's folders in the take that it joins.
  claim before Stage.join_newest(current, arrival, number) {
    current.takes.last() is some(newest)
      and last layout.next_part_number(searched, newest, arrival.recorder) returned found
      and was_resolved_to(folder, searched)
      and found == number
  }

  // The clocks are read before any file, so that a slow disk or a busy lock can't make it late.
  launched = clocks.read_now(boot: "")
  arrival = Arrival { recorder: name, at: Reading { ..launched, boot: clocks.boot_id() }, rejoins }
  site = Site.resolve(folder)
  place = join(site, arrival)
  joined = copy place.joined
  code = record(site, place, arrival, program, arguments, cut_signal)

  // The recording is over either way, and the next command will find how it ended.
  store.settle(site, joined) catch e { Log.line("slate: can't save the end of the part: {e}") }
  code
}

spec fn was_resolved_to(folder: Path, path: Path) -> Bool {
  any Site.resolve(given) returned site { given == folder and path == path_of(site) }
}

// The place is in the stage's newest take, whose last part is this recorder's and has yet to start.
spec fn has_new_part(current: Stage, place: Place, name: Str) -> Bool {
  current.takes.last() == place.joined
    and place.part_at == place.joined.parts.size - 1
    and place.joined.parts[place.part_at].recorder == name
    and place.joined.parts[place.part_at].progress == Progress {}
}

spec fn tells(told: [exec.Variable], name: Str, value: [u8]) -> Bool {
  any variable in told { variable.name.text() == name and variable.value == value }
}

fn join(site: Site, arrival: Arrival) -> Place {
  var draft = store.begin(site)
  id = admit(edit draft.stage, site.checked_path(), arrival)
  joined = draft.stage.takes[id.take_at]
  announced = presence.announce(site, joined.part_key(id.part_at), joined.parts[id.part_at])
  store.commit(site, draft)

  // The stage is still locked, so the next start finds this even if an older record is put back.
  number = joined.part_number(id.part_at)
  destination = layout.part_folder(site.checked_path(), joined.label, arrival.recorder, number)
  io.make_folders(destination)
  Place { joined, part_at: id.part_at, folder: destination, presence: announced }
}

// Gives the arrival a part, numbered past the folders that the stage has.
fn admit(edit current: Stage, folder: Path, arrival: Arrival) -> PartId {
  newest = current.take_to_join(arrival)
    else return current.open_take(arrival, layout.highest_take_on_disk(folder, current.shot))

  // A take is only listed if it's joined, so an unreadable one doesn't hold up the next.
  number = layout.next_part_number(folder, newest, arrival.recorder)

  // Nobody rolls while the current shot can't be listed, even to join a take.
  _ = layout.highest_take_on_disk(folder, current.shot)
  current.join_newest(arrival, number)
}

fn record(
  site: Site,
  take place: Place,
  arrival: Arrival,
  program: Setting,
  arguments: [Text],
  cut_signal: SignalKind,
) -> u8 {
  spec label = (old place.joined).label
  spec part = (old place.joined).part_number(old place.part_at)

  // The recorder is told the take and the part of its place.
  claim before exec.start(_, options) { tells(options.env, "SLATE_TAKE", label.name()) }
  claim before exec.start(_, options) { tells(options.env, "SLATE_PART", signed_decimal(part)) }

  joined = take place.joined
  number = joined.part_number(place.part_at)
  facts = facts_for(joined, arrival.recorder, number, io.real_path(place.folder))
  Log.line("slate: {arrival.recorder} is in {joined.label.name()}, part {number}")
  if not joined.made_roll(arrival.recorder) {
    Log.line("slate: {arrival.recorder} missed the roll, and won't count toward this take")
  }

  // Those lines can block, and by now the recorder's path might be a part of another stage.
  site.check_unmoved()

  var latest = Progress {}, lookout = Lookout(joined)
  recorder.run(
    Invocation { program, arguments, facts, cut_signal },
    () => clocks.read_now(arrival.at.boot).on_clock_of(joined.opened),
    event => {
      latest.note(event)
      place.presence.publish(latest)
    },
    () => lookout.sees_cut(site),
  )
}

fn facts_for(joined: Take, name: Str, part_number: Int, destination: Str) -> List<Fact> {
  label = joined.label
  file = "{destination}/{label.name()}_{name}_p{part_number}"
  [
    Fact { word: "take", variable: "SLATE_TAKE", value: label.name() },
    Fact { word: "shot", variable: "SLATE_SHOT", value: label.shot },
    Fact { word: "number", variable: "SLATE_NUMBER", value: "{label.number}" },
    Fact { word: "part", variable: "SLATE_PART", value: "{part_number}" },
    Fact { word: "dir", variable: "SLATE_DIR", value: destination },
    Fact { word: "file", variable: "SLATE_FILE", value: file },
  ]
}
