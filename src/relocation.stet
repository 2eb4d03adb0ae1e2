// Makes the survey that would have been taken after some moves. It lists the files again at their
// new paths and packs that listing, so what reads the result needs to know nothing about moves.
import ./damage { Damage }
import ./dump
import ./intake { Intake, Tuning }
import ./listing { BadLine }
import ./moves { Move }
import ./packing
import ./region { Region }
import ./survey { Item, Survey }
import ./tree { Refusal }

// The moves are those beneath the folder, and the result has only that folder's files.
pub fn survey_after(
  edit disk: Survey,
  path: [u8],
  folder: Item,
  made: [Move],
  tuning: Tuning,
) -> List<u8> {
  var waiting = List.filled_by(made.size, index => index)
  waiting.sort_by_int(index => -Int(made[index].before.files.first))
  var relisting = dump.write(
    edit disk,
    :nul,
    Relisting { listed: Intake.new(:nul, tuning), waiting },
    (edit into, lines) => into.add(lines, path, folder, made),
  )

  relisting.flush()
  (gathered, names) = tree.build(take relisting.listed) catch Refusal(_) { fail Damage.bad_names }
  if gathered.total != folder.size { fail Damage.bad_names }  // A forged survey repeats a path.
  packing.encode(gathered, names)
}

type Relisting {
  listed: Intake,
  waiting: List<Int>,  // The indexes of the moves that have files still to come, the next last.
  file: Int = 0,
  text: List<u8> = [],
}

fn Relisting.add(edit self, lines: [u8], path: [u8], folder: Item, made: [Move]) {
  var rest = lines
  while rest.find(0) is some(end) {
    if folder.first_file() <= @file < folder.end_file() { @add_line(rest[..end + 1], path, made) }
    rest = rest[end + 1..]
    @file += 1
  }

  if @text.size >= @listed.batch_size() { @flush() }
}

fn Relisting.add_line(edit self, line: [u8], path: [u8], made: [Move]) {
  if @waiting.last() is some(next) and made[next].before.files.first <= @file {
    move = made[next]
    start = line.find_or_end('/') + path.size
    inside = line.slice(start, line.size)?.strip_prefix(move.before.path) else fail Damage.bad_names
    @text.extend(line[..start])
    @text.extend(move.after.path)
    @text.extend(inside)
    if @file + 1 == move.before.files.end { @waiting.pop() }
  } else {
    @text.extend(line)
  }
}

// A sound survey's lines are never refused.
fn Relisting.flush(edit self) {
  @listed.add(Region.of(@text)) catch BadLine(_) { fail Damage.bad_names }
  @text.clear()
}
