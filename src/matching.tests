import random
import ./plain_moves { mebibyte }
import ./samples { File }
import ./strays

fn expect_as_plain(old_files: [File], new_files: [File]) {
  samples.with_disks(old_files, new_files, (edit before, edit after) => {
    (old_root, new_root) = (before.root(), after.root())
    (gone, added) = strays.find(edit before, edit after, old_root, new_root)
    expected = plain_moves.find(old_files, new_files, "")
    for widening in [2, 3, usual_widening] {
      paths = take_best(gone.nodes, added.nodes, widening).map(found => {
        (gone.path_of(found.gone).utf8_lossy(), added.path_of(found.added).utf8_lossy())
      })

      expect paths == expected
    }
  })
}

test "how a search is divided into rounds never changes the moves" (seed: u32) {
  (old_files, new_files) = plain_moves.any_visits(seed)
  expect_as_plain(old_files, new_files)
}

// Most of these match most of the other visit's, so each is likely to lose its first choices.
fn lookalikes(edit rng: random.Rng, prefix: Str) -> List<File> {
  (paths, spread) = (["a", "b", "in/a", "in/c", "in/in/a"], 1 + rng.below(5))
  List
    .filled_by(7 * paths.size, i => File {
      path: "/{prefix}{i / paths.size}/{paths[i % paths.size]}",
      size: (2 + rng.below(spread)) * mebibyte / 4,
    })
    .filter(_ => rng.below(7) > 0)
}

test "the moves are the plain version's where many folders compete for the same partners" (
  seed: u32,
) {
  var rng = random.new(seed)
  old_files = lookalikes(edit rng, "old")
  expect_as_plain(old_files, lookalikes(edit rng, "new"))
}

test "the moves are the plain version's where sketches can't tell huge folders apart" (seed: u32) {
  var rng = random.new(seed)
  factor = 1 << (8 + rng.below(29))
  visits = ["old", "new"].map(prefix => {
    lookalikes(edit rng, prefix)
      .map(file => File { ..file, size: file.size * factor + rng.below(3) })
  })

  expect_as_plain(visits[0], visits[1])
}

// These have few sizes between them, and a file that the other visit has elsewhere or not at all.
// So most matches tie, and some folders are too large for the partners of one that's otherwise
// alike.
fn padded(edit rng: random.Rng, prefix: Str) -> List<File> {
  var files = List<File>()
  padding = if rng.below(2) == 0 { prefix } else { "{prefix}/log" }
  for index in 0..8 {
    folder = "/{prefix}{rng.below(4)}/{prefix}{index}"
    files.extend([
      File { path: "{folder}/a", size: (3 + rng.below(2)) * mebibyte / 4 },
      File { path: "{folder}/in/b", size: (1 + rng.below(2)) * mebibyte / 2 },
      File { path: "{folder}/{padding}", size: rng.below(5) * mebibyte / 2 },
    ])
  }

  files
}

test "the moves are the plain version's where sizes decide between equal matches" (seed: u32) {
  var rng = random.new(seed)
  old_files = padded(edit rng, "old")
  expect_as_plain(old_files, padded(edit rng, "new"))
}
