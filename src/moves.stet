// Guesses what was moved between two surveys.
import ./matching
import ./pairs { Pair }
import ./strays { Files }
import ./survey { Survey }

// The path is from the starting folder, and begins with /.
pub data Place { path: List<u8>, files: Files }

// The size is the one that it had before.
pub data Move { before: Place, after: Place, is_folder: Bool, size: Int }

// Returns the moves beneath the starting folder, in the order taken.
pub fn find(edit before: Survey, edit after: Survey, start: Pair) -> List<Move> {
  Pair { before: some(old_folder), after: some(new_folder) } = start.without_files() else return []
  (gone, added) = strays.find(edit before, edit after, old_folder, new_folder)
  matching.take_best(gone.nodes, added.nodes).map(found => {
    node = gone.nodes[found.gone]
    Move {
      before: Place { path: gone.path_of(found.gone), files: node.files },
      after: Place { path: added.path_of(found.added), files: added.nodes[found.added].files },
      is_folder: node.kind == :folder,
      size: node.size,
    }
  })
}
