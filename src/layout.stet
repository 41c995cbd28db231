// Where recordings go in the stage's folder, as in 12A/T003/camera.1/.
import io
import ./coverage { File, Findings }
import ./takes { Label, Take }

fn part_place(label: Label, recorder: Str, part_number: Int) -> Text {
  "{label.shot}/T{label.number.zero_pad(3)}/{recorder}.{part_number}"
}

pub fn part_folder(stage: Path, label: Label, recorder: Str, part_number: Int) -> Path {
  stage.inside(part_place(label, recorder, part_number)) else panic("a Name stays in its folder")
}

// Lists the regular files that each of the take's parts has now.
pub fn inspect(stage: Path, of: Take) -> Findings {
  var files = List<List<File>>()
  for at, part in of.parts {
    number = of.part_number(at)
    folder = part_folder(stage, of.label, part.recorder, number)
    entries = io.walk(folder, enter: _ => true) catch io.Error { reason: :missing, .. } { [] }
    place = part_place(of.label, part.recorder, number)
    regular = entries.filter(entry => entry.stat.kind is :file)
    files.push(regular.map(entry => File { path: "{place}/{entry.name}", size: entry.stat.size }))
  }

  Findings { of, files }
}

// Returns the highest take number that has a folder in this shot, or 0.
pub fn highest_number(stage: Path, shot: Str) -> Int {
  found = io.list_names("{stage}/{shot}") catch io.Error { reason: :missing, .. } { return 0 }
  found.filter_map(name => (try name.strip_prefix("T")).to_int()).max() else 0
}
