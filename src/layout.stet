// Where recordings go in the stage's folder, as in 12A/T003/camera.1/.
import io
import ./coverage { File, Findings }
import ./names { Name }
import ./takes { Label, Take }

fn take_folder_name(number: Int) -> Text { "T{number.zero_pad(3)}" }

fn part_folder_name(recorder: Str, number: Int) -> Text { "{recorder}.{number}" }

fn part_place(label: Label, recorder: Str, part_number: Int) -> Text {
  "{label.shot}/{take_folder_name(label.number)}/{part_folder_name(recorder, part_number)}"
}

// No two parts share a folder, so none overwrites another's files, or gets the credit for them.
pub proof fn places_differ(
  label: Label,
  recorder: Name,
  part: Int,
  other_label: Label,
  other_recorder: Name,
  other_part: Int,
) {
  claim if part_place(label, recorder, part)
      == part_place(other_label, other_recorder, other_part) {
    label == other_label and recorder == other_recorder and part == other_part
  }
}

fn shot_folder(stage: Path, shot: Str) -> Path { "{stage}/{shot}" }

fn take_folder(stage: Path, label: Label) -> Path {
  "{shot_folder(stage, label.shot)}/{take_folder_name(label.number)}"
}

pub fn part_folder(stage: Path, label: Label, recorder: Str, part_number: Int) -> Path {
  stage.inside(part_place(label, recorder, part_number)) else panic("a Name stays in its folder")
}

// Lists the regular files that each of the take's parts has now.
pub fn inspect(stage: Path, of: Take) -> Findings {
  var files = List<List<File>>()
  for at, part in of.parts {
    number = of.part_number(at)
    folder = part_folder(stage, of.label, part.recorder, number)
    entries = io.walk(folder, enter: _ => true) catch io.Error { reason: :missing, .. } { [] }
    place = part_place(of.label, part.recorder, number)
    regular = entries.filter(entry => entry.stat.kind is :file)
    files.push(regular.map(entry => File { path: "{place}/{entry.name}", size: entry.stat.size }))
  }

  Findings { of, files }
}

// Fails unless the shot has no folder yet, or has one that can be listed.
pub fn check_shot(stage: Path, shot: Str) {
  _ = highest_take_on_disk(stage, shot)

  // A link to nothing lists as a new shot does, but no folder can be made in its place.
  folder = shot_folder(stage, shot)
  if io.exists(folder) and io.stat(folder) is none { fail io.error(folder, :not_folder) }
}

// Returns the highest take number that has a folder in this shot, or 0.
pub fn highest_take_on_disk(stage: Path, shot: Str) -> Int {
  // Only a shot with no folder counts as empty. Any other failure to list it is passed on.
  claim if succeeds {
    (any io.list_names(listed) returned found {
      listed == shot_folder(stage, shot) and is_highest_among(found, result)
    })
      or (result == 0 and any io.list_names(listed) failed io.Error { reason: :missing, .. } {
        listed == shot_folder(stage, shot)
      })
  }

  found = io.list_names(shot_folder(stage, shot)) catch io.Error { reason: :missing, .. } {
    return 0
  }

  highest_among(found)
}

// No take with a higher number has one of these folders, and the number isn't made up.
spec fn is_highest_among(folders: [Text], highest: Int) -> Bool {
  (every folder in folders {
    every number: Int {
      if folder == take_folder_name(number) { number <= highest }
    }
  }) and (highest == 0 or any folder in folders { number_of(folder) == highest })
}

fn highest_among(folders: [Text]) -> Int {
  claim is_highest_among(folders, result)

  // The folder that a take is given reads back as its number.
  prove every number: Int { number_of(take_folder_name(number)) == number }

  folders.filter_map(folder => number_of(folder)).max() else 0
}

fn number_of(folder: Str) -> Int? { (try folder.strip_prefix("T")).to_int() }

// Returns the number for the recorder's next part in this take. That's past its parts in the
// record, and past any folders that the record doesn't know of.
pub fn next_part_number(stage: Path, of: Take, recorder: Str) -> Int {
  folder = take_folder(stage, of.label)
  entries = io.list(folder) catch io.Error { reason: :missing, .. } { [] }
  number = next_among(entries, recorder, of.last_part_number(recorder))
  if not of.can_number(recorder, number) { fail io.error(folder, :too_large) }
  number
}

fn next_among(entries: [io.Entry], recorder: Str, recorded: Int) -> Int {
  // It's past the parts in the record, and nothing that's there has its folder's name.
  claim result > recorded
  claim every entry in entries { entry.name != part_folder_name(recorder, result) }

  on_disk = entries.filter_map(entry => part_number_of(entry, recorder)).max() else 0
  var number = max(recorded, on_disk) + 1

  // A file isn't a part, but it may be in the way.
  while entries.any(entry => entry.name == part_folder_name(recorder, number)) { number += 1 }
  number
}

fn part_number_of(entry: io.Entry, recorder: Str) -> Size? {
  number = try (try entry.name.strip_prefix("{recorder}.")).to_int()
  if entry.stat.kind is :file or entry.name != part_folder_name(recorder, number) { return none }
  Size.of(number)
}
