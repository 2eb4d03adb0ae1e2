import ./samples { File, SampleFile }

fn expect_as_plain(old_files: [File], new_files: [File], folder: Str) {
  samples.with_disks(old_files, new_files, (edit before, edit after) => {
    var visited = List<(Text, Int?, Int?)>()
    start = Pair { before: before.find(folder), after: after.find(folder) }
    each_child(edit before, edit after, start, each(3, batch_size), (name, pair) => {
      visited.push(("{folder}/{name.utf8_lossy()}", pair.before?.size, pair.after?.size))
    })

    expected = samples.all_paths(old_files + new_files)
      .filter(path => path.cut_last('/').0 == folder)
      .map(path => (path, size_if_there(old_files, path), size_if_there(new_files, path)))
    expect visited == expected
  })
}

fn size_if_there(files: [File], path: Str) -> Int? {
  if not files.any(file => samples.is_at_or_in(file.path, path)) { return none }
  samples.size_at(files, path)
}

test "children are paired as a plain version pairs them" (
  old_disk: List<SampleFile>,
  new_disk: List<SampleFile>,
) {
  for folder in ["", "/a", "/b/a"] {
    expect_as_plain(samples.files_of(old_disk), samples.files_of(new_disk), folder)
  }
}

test "children are paired by name, though the dictionaries number their names differently" {
  files = samples.many_files(900)
  expect_as_plain(files[..600], files[200..], "/d1/e3")
}
