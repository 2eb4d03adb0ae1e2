import ./plain_moves
import ./samples { File, SampleFile }

fn expect_side(found: Strays, files: [File], others: [File], folder: Str) {
  paths = List.filled_by(found.nodes.size, node => folder + found.path_of(u32(node)).utf8_lossy())
  file_paths = samples.all_paths(files).filter(path => plain_moves.is_file(files, path))
  var stray_paths = List<Text>()
  for index, node in found.nodes {
    path = paths[index]
    if node.kind != :kept_folder { stray_paths.push(path) }
    expect node.size == samples.size_at(files, path)
    expect (node.kind == :file) == file_paths.has(path)
    expect paths[index..node.end] == paths.filter(other => samples.is_at_or_in(other, path))
    expect file_paths[node.files.first..node.files.end]
      == file_paths.filter(other => samples.is_at_or_in(other, path))
  }

  expect stray_paths == plain_moves.only_in(files, others, folder)
}

fn expect_as_plain(old_files: [File], new_files: [File], folder: Str) {
  samples.with_disks(old_files, new_files, (edit before, edit after) => {
    (some(old_folder), some(new_folder)) = (before.find(folder), after.find(folder)) else return
    if not old_folder.is_folder or not new_folder.is_folder { return }
    (gone, added) = find(edit before, edit after, old_folder, new_folder)
    expect_side(gone, old_files, new_files, folder)
    expect_side(added, new_files, old_files, folder)
  })
}

test "the strays are those that a plain version finds" (
  old_disk: List<SampleFile>,
  new_disk: List<SampleFile>,
) {
  for folder in ["", "/a"] {
    expect_as_plain(samples.files_of(old_disk), samples.files_of(new_disk), folder)
  }
}

test "strays are found by name, though the dictionaries number their names differently" {
  files = samples.many_files(150)
  expect_as_plain(files[..100], files[40..], each("", "/d1"))
}
