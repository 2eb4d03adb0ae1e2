// Guesses what was moved between two surveys. README.md has the rules, and plain_moves.tests
// follows them by comparing every gone item with every new one. These modules get the same answer
// quickly:
//
//   strays       lists the items whose paths only one survey has: the gone ones and the new ones
//   sharing      works out what two strays share, and each one's likeness, which decides that
//   match_order  says which of two matches is taken first
//   matching     takes the matches in that order, and looks for one only if it could be next
//   pool         tells matching which strays are still free
//   clues        gives matching a folder's rivals, which are the few that it may match
//   sketch       tells clues the most that each of those could share, so few have to be compared
//
// relocation.stet then makes the survey that would have been taken after the moves.
//
// Strays can resemble each other in three ways:
// - Twins are in the same survey, and have one likeness. They're searched for as one.
// - A gone item and a new one are alike if they have one likeness, as they usually do if it moved
//   unchanged. They share all that either could, so their match needs no search.
// - Look-alikes are folders whose files have the same relative paths, but maybe not the same sizes.
//   Nearly any two may match, so they're the slow case, which sketches are for.
import ./matching
import ./pairs { Pair }
import ./strays { Files }
import ./survey { Survey }

// The path is from the scope, and begins with /.
pub data Place { path: List<u8>, files: Files }

// The size is the one that it had before.
pub data Move { before: Place, after: Place, is_folder: Bool, size: Int }

// Returns the moves beneath the scope, which is PATH, in the order taken.
pub fn find(edit before: Survey, edit after: Survey, scope: Pair) -> List<Move> {
  // No file, in either survey, is part of two moves.
  claim if succeeds {
    every j in 0..result.size {
      every i in 0..j {
        share_no_file(result[i].before.files, result[j].before.files)
          and share_no_file(result[i].after.files, result[j].after.files)
      }
    }
  }

  Pair { before: some(old_folder), after: some(new_folder) } = scope.without_files() else return []
  (gone, added) = strays.find(edit before, edit after, old_folder, new_folder)
  made = matching.take_best(gone.nodes, added.nodes).map(found => {
    node = gone.nodes[found.gone]
    Move {
      before: Place { path: gone.path_of(found.gone), files: node.files },
      after: Place { path: added.path_of(found.added), files: added.nodes[found.added].files },
      is_folder: node.kind == :folder,
      size: node.size,
    }
  })

  if not are_apart(made.map(move => move.before.files))
      or not are_apart(made.map(move => move.after.files)) {
    panic("a match is only taken if both its items are free")
  }

  made
}

spec fn share_no_file(a: Files, b: Files) -> Bool {
  every file in a.first..a.end { not b.first <= file < b.end }
}

fn are_apart(runs: [Files]) -> Bool {
  claim if result {
    every j in 0..runs.size {
      every i in 0..j { share_no_file(runs[i], runs[j]) }
    }
  }

  var is_used = List.filled(runs.map(run => run.end).max() else 0, false)
  for index, run in runs {
    invariant every i in 0..index {
      every file in runs[i].first..runs[i].end { file < is_used.size and is_used[file] }
    }

    if is_used[run.first..run.end].has(true) { return false }
    is_used[run.first..run.end].fill(true)
  }

  true
}
