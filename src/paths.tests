expect plain("./a//b/") == "/a/b".bytes and plain("/") == []

expect is_beneath("/a", "") and is_beneath("/a/b/c", "/a")
expect not is_beneath("/a", "/a") and not is_beneath("/ab", "/a") and not is_beneath("/b/c", "/a")
expect is_at_or_beneath("/a", "/a") and is_at_or_beneath("/a/b", "/a")
expect not is_at_or_beneath("/ab", "/a") and not is_at_or_beneath("/a", "/a/b")

test "a stored name is refused if it's empty, is a dot or has a slash" {
  expect check_stored_name(each("", ".", "a/b", "/")) fails :bad_names
  expect check_stored_name(each("a", ".a", `a\b`)) succeeds
}

test "a folder comes before what's in it, and that comes before a longer name" {
  ordered = ["", "/a", "/a/b", "/a.b", "/b"]
  for i, path in ordered {
    for j, other in ordered { expect comes_before(path, other) == (i < j) }
  }
}

test "a path is spelled from the path of the top of its chain of parents" {
  (names, parents) = (["top", "a", "bc", "de"], [0, 0, 0, 2])
  top_path = each("", "/m/n")
  for item, expected in ["", "/a", "/bc", "/bc/de"] {
    expect spell(item, top_path, at => if at > 0 { (parents[at], names[at].bytes) } else { none })
      == concat([top_path, expected])
  }
}
