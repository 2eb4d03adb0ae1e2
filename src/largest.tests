import ./samples { File, SampleFile }

fn plain_find(files: [File], folder: Str, among: Among, limit: Limit) -> List<(Text, Int)> {
  var found = List<(Text, Int)>()
  for path in samples.all_paths(files) {
    below = path.strip_prefix("{folder}/") else continue
    is_file = files.any(file => file.path == path)
    is_wanted = match among {
      :children => not below.has('/')
      :files => is_file
      :folders => not is_file
    }

    if is_wanted { found.push(("/{below}", samples.size_at(files, path))) }
  }

  found.sort_by(((_, size)) => -size)
  found.truncate(limit)
  found
}

fn expect_as_plain(files: [File], among: Among, limit: Limit) {
  bytes = samples.pack_files(files)
  var disk = samples.open(bytes)
  for path in ["", "/a", "/d1"] {
    folder = disk.find(path) else continue
    if not folder.is_folder { continue }
    expect find(edit disk, folder, among, limit).map(found => (found.path.utf8_lossy(), found.size))
      == plain_find(files, path, among, limit)
  }
}

test "the largest items are those that a plain version finds" (
  disk: List<SampleFile>,
  among: Among,
  limit: Limit,
) {
  expect_as_plain(samples.files_of(disk), among, limit)
}

test "items of equal size are in the order of their paths" (disk: List<SampleFile>, among: Among) {
  expect_as_plain(
    samples.files_of(disk).map(file => File { ..file, size: file.size % 2 }),
    among,
    3,
  )
}

test "in a larger tree, the largest items are those that a plain version finds" {
  expect_as_plain(samples.many_files(200), each(Among.all), each(7, 1, 500))
}
