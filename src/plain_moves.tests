// The rules of `growth --moves`, worked out from the paths alone.
import ./samples { File }

pub fn is_file(files: [File], path: Str) -> Bool { files.any(file => file.path == path) }

// The paths beneath a folder that only the first disk has, in order.
pub fn only_in(files: [File], others: [File], folder: Str) -> List<Text> {
  other_paths = Set.of(samples.all_paths(others))
  samples.all_paths(files).filter(path => {
    path.starts_with("{folder}/")
      and not other_paths.has(path)
      and not others.any(other => samples.is_at_or_in(path, other.path))
  })
}
