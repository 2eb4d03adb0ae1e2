import ./samples { Name }

test "folders are numbered as a plain list would number them" (paths: List<List<Name>>, seed: u64) {
  var folders = Folders.new(seed), plain: List<Text> = [""]
  for names in paths {
    var path = ""
    for name in names {
      path.add("{name.text}/")
      plain.push_unique(path)
    }

    expect folders.add(
      path,
      folders.hash(path),
      if path == "" { 0 } else { folders.parent_hash(path) },
    ) == (plain.find(path) else -1)
  }

  expect folders.count() == plain.size
  for index, path in plain {
    number = u32(index)
    expect folders.find(path, folders.hash(path)) == number
    expect folders.find("{path}x/", folders.hash(path)) is none  // The hash alone isn't trusted.
    if number > 0 {
      expect concat([plain[folders.parent(number)], folders.name(number), "/"]) == path.bytes
    }
  }
}

test "paths of one length and one hash are told apart" {
  var folders = Folders.new(1)
  (first, second) = (folders.add("a/", 7, folders.hash("")), folders.add("b/", 7, folders.hash("")))
  expect (first, second) == (1, 2)
  expect (folders.find("a/", 7), folders.find("b/", 7), folders.find("c/", 7)) == (1, 2, none)
}
