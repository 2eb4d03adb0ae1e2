import random
import ./plain_moves { mebibyte }
import ./samples { File }

fn paths_moved(old_listing: Str, new_listing: Str, folder: Str = "") -> List<(Text, Text)> {
  samples.with_listings(old_listing, new_listing, (edit before, edit after) => {
    scope = Pair { before: before.find(folder), after: after.find(folder) }
    find(edit before, edit after, scope).map(move => {
      (folder + move.before.path.utf8_lossy(), folder + move.after.path.utf8_lossy())
    })
  })
}

// Takes files such as "2 a/x, 1 b", whose sizes are in MiB.
fn listing_of(files: Str) -> Text {
  files.split_text(", ")
    .map(file => {
      (size, path) = file.cut(' ')
      "{(size.to_int() else panic("a size comes first")) * mebibyte} {path else ""}\n"
    })
    .join("")
}

fn summary(old_files: Str, new_files: Str, folder: Str = "") -> Text {
  paths_moved(listing_of(old_files), listing_of(new_files), folder)
    .map(((old_path, new_path)) => "{old_path} -> {new_path}")
    .join(", ")
}

fn expect_as_plain(old_files: [File], new_files: [File], folder: Str) {
  expect paths_moved(samples.listing_of(old_files), samples.listing_of(new_files), folder)
    == plain_moves.find(old_files, new_files, folder)
}

test "the moves, and their order, are those that a plain version finds" (seed: u32) {
  (old_files, new_files) = plain_moves.any_visits(seed)
  for folder in ["", "/a"] {
    expect_as_plain(old_files, new_files, folder)
    expect_as_plain(new_files, old_files, folder)
  }
}

// This goes by what really happened on the disk, and not by the rules.
test "whatever else came or went, each folder that moved unchanged is followed" (seed: u32) {
  var rng = random.new(seed), old_files = List<File>(), new_files = List<File>()
  var moved = List<(Text, Text)>()
  names = ["x", "in/y", "z"].first_items(1 + rng.below(3))
  for id in 0..12 {
    (old_path, new_path) = ("/old{rng.below(9)}-{id}", "/new{rng.below(3)}/{rng.below(9)}-{id}")
    (is_old, is_new) = (rng.below(4) > 0, rng.below(4) > 0)
    for name in names {
      size = (3 + rng.below(3)) * mebibyte + id  // No two folders are just the same.
      if is_old { old_files.push(File { path: "{old_path}/{name}", size }) }
      if is_new { new_files.push(File { path: "{new_path}/{name}", size }) }
    }

    if is_old and is_new { moved.push((old_path, new_path)) }
  }

  found = paths_moved(samples.listing_of(old_files), samples.listing_of(new_files))
  for move in moved { expect found.has(move) }
}

test "a moved file has to keep its name and its size" {
  expect summary("2 x", "2 a/x") == "/x -> /a/x"
  expect summary("2 x", each("2 y", "3 a/x", "2 a/x/y")) == ""
}

test "a file of less than a mebibyte isn't followed" {
  expect paths_moved("1048576 x\n", "1048576 a/x\n").size == 1
  expect paths_moved("1048575 x\n", "1048575 a/x\n").size == 0
}

test "a copy isn't a move" { expect summary("2 x", "2 x, 2 a/x") == "" }

test "the largest files move first, and equal ones pair up in the order of their paths" {
  expect summary("1 x, 2 y, 1 k/x, 0 k/k", "1 a.b/x, 1 a/x, 1 c/x, 2 c/y, 0 k/k")
    == "/y -> /c/y, /k/x -> /a/x, /x -> /a.b/x"
}

test "of matches that share as much, the one with the least sizes goes first" {
  expect summary("3 a/x", "5 b/x, 4 c/x, 4 d/x") == "/a -> /c"
  expect summary("5 b/x, 4 c/x, 4 d/x", "3 a/x") == "/c -> /a"
  expect summary("5 a/x, 6 b/y, 1 b/k", "9 c/x, 5 d/y") == "/b -> /d, /a -> /c"
}

test "of matches that share as much, the one with the least sizes wins even inside the other" {
  expect summary("3 a/in/x, 1 a/y", "3 b/in/x") == "/a/in -> /b/in"
  expect summary("5 a/x, 2 a/y", "5 b/x, 2 y") == "/a/x -> /b/x, /a/y -> /y"
  expect summary("5 a/x, 2 y", "5 b/x, 2 b/y") == "/a/x -> /b/x, /y -> /b/y"
}

test "only what's strictly beneath PATH can be part of a move" {
  expect summary("2 a/x, 0 a/k", "2 b/x, 0 a/k", each("/a", "/b", "/a/x", "/a/k")) == ""
}

test "nothing moves at or beneath a path that changed between a file and a folder" {
  (one, other) = each(("2 x", "2 x/x"), ("2 x, 0 a", "2 a/b/x"), ("2 x", "0 x/y, 2 a/x"))
  expect summary(one, other) == "" and summary(other, one) == ""
}

test "folders match if they share more than half of each" {
  expect summary("3 a/x, 2 a/y", "4 b/x, 1 b/z") == "/a -> /b"
  expect summary("3 a/x, 3 a/y", "4 b/x, 1 b/z") == ""
  expect summary("3 a/x, 2 a/y", "4 b/x, 2 b/z") == ""
}

test "small files count toward their folder's mebibyte" {
  expect paths_moved("1048575 a/x\n1 a/y\n", "1048575 b/x\n9 b/y\n").size == 1
  expect paths_moved("1048575 a/x\n1 a/y\n", "1048575 b/x\n9 b/z\n").size == 0
}

test "only a relative path that's a file in both folders is shared" {
  expect summary("2 a/x, 1 a/y", "3 b/x/x, 2 b/y") == "/a -> /b/x"
  expect summary("2 a/x, 1 a/y", "2 b/x/z, 2 b/y") == ""
}

test "a folder may move out of a gone folder, and into a new one" {
  expect summary("2 a/db/x, 5 a/y", "3 b/c/data/x, 5 b/z") == "/a/db -> /b/c/data"
}

test "a folder goes before what's in it, which then can't move by itself" {
  expect summary("2 a/in/x", "2 b/in/x") == "/a -> /b"
  expect summary("5 a/x, 1 a/z, 2 a/y", "5 b/x, 1 b/z, 2 y") == "/a -> /b"
  expect summary("5 a/x, 1 a/z, 2 y", "5 b/x, 1 b/z, 2 b/y") == "/a -> /b"
}

test "a folder can't move once something in it has" {
  expect summary("5 a/x", "4 b/x, 5 x") == "/a/x -> /x"
  expect summary("4 b/x, 5 x", "5 a/x") == "/x -> /a/x"
}

test "items of the largest possible sizes match by the same rules" {
  most = Int.max_value()
  expect paths_moved("{most} a/x\n", "{most} b/x\n").size == 1
  expect paths_moved("{most} a/x\n", "{most / 2 + 1} b/x\n{most / 2} c/x\n").size == 1
  expect paths_moved("{most} a/x\n", "{most / 2} b/x\n").size == 0
  expect paths_moved("{most - 1} a/x\n1 a/y\n", "{most - 1} b/x\n1 b/z\n") == [("/a/x", "/b/x")]
}
