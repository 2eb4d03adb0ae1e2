fn build(text: Str) -> Tree {
  var parser = listing.Parser.new(:newline), builder = Builder.new()
  parser.add(text, line => builder.add(line))
  parser.finish(line => builder.add(line))
  builder.finish()
}

test "a tree, worked by hand" {
  // As whole paths, a.txt would sort before a/b. As names, a comes first.
  expect build("1 /b\n2 /a/c/a\n3 /a.txt\n4 /a/b") == Tree {
    names: NameList.of(["a", "a.txt", "b", "c"].map(name => concat([name]))),
    child_counts: [3, 2, 0, 1, 0, 0, 0],
    child_names: [0, 1, 2, 2, 3, 0],
    sizes: [4, 2, 3, 1],
  }
}

test "an empty listing is an empty root" {
  expect build("") == Tree { names: NameList.new(), child_counts: [0], child_names: [], sizes: [] }
}

test "a file counts once, however its path is spelled" {
  expect build("1 a/b\n1 /a/b\n1 ./a//./b") == build("1 a/b")
  expect build("9223372036854775807 a\n9223372036854775807 a").sizes == [Int.max_value()]
}

test "a listing that contradicts itself is refused" {
  expect build("1 x/y/a\n1 b\n2 x/y/a") fails :two_sizes(path) and path == "/x/y/a".bytes
  expect build(each("0 x/a\n1 x/a/b", "1 x/a/b\n0 x/a")) fails :file_and_folder(_)
}

test "a total that's too large is refused" {
  expect build("9223372036854775807 a\n1 b/c") fails :too_many_bytes
}
