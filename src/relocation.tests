import ./pairs { Pair }
import ./plain_moves
import ./samples

test "relocating gives the very survey that would have been packed after the moves" (seed: u32) {
  (old_files, new_files) = plain_moves.any_visits(seed)
  samples.with_disks(old_files, new_files, (edit before, edit after) => {
    for path in ["", "/a"] {
      folder = before.find(path) else continue
      made = moves.find(edit before, edit after, Pair { before: folder, after: after.find(path) })
      expected = plain_moves.apply(
        old_files.filter(file => samples.is_at_or_in(file.path, path)),
        made.map(
          move => (path + move.before.path.utf8_lossy(), path + move.after.path.utf8_lossy())
        ),
      )

      tuning = Tuning { chunk_size: 50 + seed % 200, seed }
      expect survey_after(edit before, path, folder, made, tuning) == samples.pack_files(expected)
    }
  })
}
