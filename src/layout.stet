// Where recordings go in the stage's folder, as in 12A/T003/camera.1/.
import io
import ./takes { Label }

pub fn part_folder(stage: Path, label: Label, recorder: Str, part_number: Int) -> Path {
  "{stage}/{label.shot}/T{label.number.zero_pad(3)}/{recorder}.{part_number}"
}

// Returns the highest take number that has a folder in this shot, or 0.
pub fn highest_number(stage: Path, shot: Str) -> Int {
  found = io.list_names("{stage}/{shot}") catch io.Error { reason: :missing, .. } { return 0 }
  found.filter_map(name => (try name.strip_prefix("T")).to_int()).max() else 0
}
