import ./plain_moves
import ./samples
import ./strays { Strays }

fn folders_in(found: Strays) -> List<(u32, Text)> {
  List
    .filled_by(found.nodes.size, node => u32(node))
    .filter(node => found.nodes[node].kind == :folder)
    .map(node => (node, found.path_of(node).utf8_lossy()))
}

test "any two folders share what the plain version says, and twins share as much as each other" (
  seed: u32,
) {
  (old_files, new_files) = plain_moves.any_visits(seed)
  samples.with_disks(old_files, new_files, (edit before, edit after) => {
    (old_root, new_root) = (before.root(), after.root())
    (gone, added) = strays.find(edit before, edit after, old_root, new_root)
    var numbering = Numbering.new()
    left = Contents.new(gone.nodes, namesakes(added.nodes), edit numbering)
    right = Contents.new(added.nodes, namesakes(gone.nodes), edit numbering)
    var by_id = Map<(u32, u32), Int>()
    for (old_folder, old_path) in folders_in(gone) {
      for (new_folder, new_path) in folders_in(added) {
        expected = plain_moves.shared_by_folders(old_files, old_path, new_files, new_path)
        expect shared(left, old_folder, right, new_folder, expected) is none
        expect expected == 0
          or shared(left, old_folder, right, new_folder, expected - 1) == expected
        expect by_id.get_or_insert((left.ids[old_folder], right.ids[new_folder]), expected)
          == expected
        if left.ids[old_folder] == right.ids[new_folder] {
          expect expected == left.sharable(old_folder)
        }
      }
    }
  })
}
