// The rules of `growth --moves`, worked out from the paths alone.
import random
import ./samples { File }

pub fn is_file(files: [File], path: Str) -> Bool { files.any(file => file.path == path) }

// The paths beneath a folder that only the first disk has, in order.
pub fn only_in(files: [File], others: [File], folder: Str) -> List<Text> {
  other_paths = Set.of(samples.all_paths(others))
  samples.all_paths(files).filter(path => {
    path.starts_with("{folder}/")
      and not other_paths.has(path)
      and not others.any(other => samples.is_at_or_in(path, other.path))
  })
}

pub const mebibyte = 1 << 20

pub fn shared_by_folders(
  old_files: [File],
  old_path: Str,
  new_files: [File],
  new_path: Str,
) -> Int {
  old_files.sum(file => {
    relative = file.path.strip_prefix("{old_path}/") else return 0
    path = "{new_path}/{relative}"
    min(file.size, new_files.first_where(other => other.path == path)?.size else 0)
  })
}

// What a gone item shares with a new one, or 0 if they don't match.
fn shared_by(old_files: [File], old_path: Str, new_files: [File], new_path: Str) -> Int {
  (old_size, new_size) =
    (samples.size_at(old_files, old_path), samples.size_at(new_files, new_path))
  are_files = is_file(old_files, old_path) and is_file(new_files, new_path)
  has_same_name = old_path.cut_last('/').1 == new_path.cut_last('/').1
  if are_files and has_same_name and old_size == new_size { return old_size }
  shared = shared_by_folders(old_files, old_path, new_files, new_path)
  if 2 * shared > old_size and 2 * shared > new_size { shared } else { 0 }
}

fn overlap(a: Str, b: Str) -> Bool { samples.is_at_or_in(a, b) or samples.is_at_or_in(b, a) }

// Returns each move's old path and its new one, in the order taken.
pub fn find(old_files: [File], new_files: [File], folder: Str) -> List<(Text, Text)> {
  var matches = List<((Int, i128), Text, Text)>(), taken = List<(Text, Text)>()
  new_paths = only_in(new_files, old_files, folder)
  for old_path in only_in(old_files, new_files, folder) {
    for new_path in new_paths {
      shared = shared_by(old_files, old_path, new_files, new_path)
      if shared < mebibyte { continue }
      sizes = i128(samples.size_at(old_files, old_path)) + samples.size_at(new_files, new_path)
      matches.push(((-shared, sizes), old_path, new_path))
    }
  }

  for (_, old_path, new_path) in matches.sorted_by(((rank, _, _)) => rank) {
    if not taken.any(move => overlap(move.0, old_path) or overlap(move.1, new_path)) {
      taken.push((old_path, new_path))
    }
  }

  taken
}

pub fn apply(files: [File], moves: [(Text, Text)]) -> List<File> {
  files.map(file => match moves.first_where(move => samples.is_at_or_in(file.path, move.0)) {
    some((old_path, new_path)) => File { ..file, path: new_path + file.path.trim_prefix(old_path) }
    none => copy file
  })
}

// Two visits to a disk on which things were moved, copied, resized, added and removed. There are
// few names and sizes, so that ties, twins and exact halves are common.
pub fn any_visits(seed: u32) -> (List<File>, List<File>) {
  var rng = random.new(seed), files = List<File>()
  for _ in 0..12 {
    add(edit files, File { path: any_path(edit rng, "o"), size: any_size(edit rng) })
  }

  for _ in 0..4 { change(edit files, edit rng, "o") }
  old_files = copy files
  for _ in 0..rng.below(16) { change(edit files, edit rng, "n") }
  (old_files, apply(files, [("/o0", "/m0"), ("/a/o1", "/a/m1")]))
}

fn any_path(edit rng: random.Rng, own: Str) -> Text {
  names: List<Text> = ["a", "a", "a.b", "{own}0", "{own}1"]
  List.filled_by(2 + rng.below(3), _ => "/{names[rng.below(names.size)]}").join("")
}

fn any_size(edit rng: random.Rng) -> Int {
  if rng.below(10) == 0 { mebibyte - 1 } else { rng.below(6) * mebibyte / 2 }
}

fn add(edit files: List<File>, take file: File) {
  if not files.any(other => overlap(other.path, file.path)) { files.push(file) }
}

fn change(edit files: List<File>, edit rng: random.Rng, own: Str) {
  paths = samples.all_paths(files)
  (path, target) = (rng.choice(paths) else return, any_path(edit rng, own).cut_last('/').0 + "")
  inside = files.filter(file => samples.is_at_or_in(file.path, path)).first_items(6)
  new_path = if rng.below(2) == 0 { target } else { "{target}/{path.cut_last('/').1 else ""}" }
  if rng.below(3) > 0 { files.retain(file => not inside.has(file)) }
  for file in apply(inside, [(path, new_path)]) {
    match rng.below(10) {
      0 => {}
      1 | 2 => add(edit files, File { ..file, size: any_size(edit rng) })
      else => add(edit files, file)
    }
  }
}
