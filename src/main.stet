// The command line, and the steps of each command. input.stet reads its files, output.stet writes a
// survey, reports.stet has the text that's printed, and refusals.stet words each refusal.
import cli
import io
import system
import ./damage { Damage }
import ./display
import ./dump
import ./input
import ./intake
import ./largest { Limit }
import ./listing
import ./output
import ./packing
import ./paths
import ./refusals { WrongWatch }
import ./reports
import ./survey { Damaged, Survey }
import ./tree

// Records what fills a disk in a few bytes per file, and explains growth between two records.
type Command =
  // make a survey from lines of SIZE and PATH, or from - for stdin
  | pack(listing: cli.FileOrDash, Pack)
  // show a folder's size, and its largest children
  | ls(survey: cli.File, path: Text?, Ls)
  // show the largest files at any depth
  | top(survey: cli.File, path: Text?, Top)
  // name the few items that explain the change between two surveys
  | growth(before: cli.File, after: cli.File, path: Text?, Growth)
  // print the listing that a survey holds
  | dump(survey: cli.File, Dump)

data Pack {
  out: cli.File,  // the survey to write
  null: Bool,     // lines end with NUL, so names may hold line breaks
  force: Bool,    // replace the survey if it exists
}

data Ls {
  limit: Limit = 20,  // how many children to show
}

data Top {
  limit: Limit = 10,  // how many to show
  folders: Bool,      // rank folders in place of files
}

data Growth {
  limit: Limit = 10,  // the most items to name
  moves: Bool,        // find what moved, and explain the change that's left
  watch: Text?,       // always name this file or folder, given by its whole path
}

data Dump {
  null: Bool,  // end lines with NUL
}

Command is cli.Cli
Growth is cli.Cli { limit as "-n --limit", watch as "--watch ITEM" }
Dump is cli.Cli { null as "-0 --null" }
Ls is cli.Cli { limit as "-n --limit" }
Top is cli.Cli { limit as "-n --limit" }

Pack is cli.Cli {
  out as "-o --out SURVEY", null as "-0 --null", force as "-f --force"
}

// No other command can touch a survey, including one that's added later.
claim never uses files except [files.read, pack]

fn usual_tuning() -> intake.Tuning { intake.Tuning { seed: Random.bytes(8).load_le64(0) } }

fn pack(source: cli.FileOrDash, options: Pack) {
  // Without --force, nothing is called that could replace a file.
  claim if not options.force { io.update never called }
  claim never uses files except [files.read, io.update, io.save_new]

  // With it, the output is checked before the listing is read, and again as it's replaced.
  claim before input.read_listing(_, _, _) {
    not options.force or output.check_replaceable returned _
  }

  claim never uses io.update except [output.replace_survey]

  out = output.Target { path: options.out.path(), name: options.out.text() }

  // `save_new` would refuse too, but only after the whole disk had been listed.
  if not options.force { output.check_missing(out) }
  opened: io.File? = if source.path() is some(path) { io.open(path) } else { io.open_stdin() }
  if opened is some(file) { output.check_differs(out, file) }
  if options.force { output.check_replaceable(out) }

  (gathered, names) =
    tree.build(input.read_listing(opened, line_ending(options.null), usual_tuning()))
  (files, total) = (gathered.file_count, gathered.total)
  if files == 0 { fail refusals.NoFiles {} }
  bytes = packing.encode(gathered, names)
  if options.force { output.replace_survey(out, bytes) } else { output.save_new(out, bytes) }

  io.print_error(
    "Recorded {display.count(files, "file")} ({display.rounded(total)})"
      + " in {display.count(bytes.size, "byte")}, {(F64(bytes.size) / F64(files)).to_fixed(1)} per file."
  )
}

fn show_largest(file: cli.File, path: Text?, among: largest.Among, limit: Limit) {
  report = input.open_survey(file).with_bytes(bytes => {
    survey.ask(
      [bytes],
      (edit disks) => reports.largest_items(edit disks[0], path_bytes(path), among, limit),
    )
  }) catch Damaged(found) {
    fail refusals.damaged([file], found)
  }

  io.with_stdout(add => add(report))
}

fn growth_request(path: Text?, options: Growth) -> reports.GrowthRequest {
  scope = path_bytes(path)
  watched = options.watch.map(item => watched_path(item, scope))
  reports.GrowthRequest { scope, limit: options.limit, watched, has_moves: options.moves }
}

fn watched_path(item: Str, scope: [u8]) -> List<u8> {
  if times_given("--watch") > 1 { fail WrongWatch.repeated }
  path = path_bytes(item)
  if not paths.is_beneath(path, scope) { fail WrongWatch.not_beneath(path, scope) }
  path
}

// `cli` rejects repeats of all options or of none, and its help says that any List can be repeated.
// It never takes an argument that looks like an option for a value, so this count is exact.
fn times_given(option: Str) -> Int {
  args = Env.args()
  end = args.find_where(arg => arg == "--") else args.size
  args[..end].count(arg => arg.cut('=').0 == option)
}

fn show_growth(old_file: cli.File, new_file: cli.File, path: Text?, options: Growth) {
  request = growth_request(path, options)
  tuning = usual_tuning()
  (old_stored, new_stored) = (input.open_survey(old_file), input.open_survey(new_file))
  report = old_stored.with_bytes(before => new_stored.with_bytes(after => {
    check: survey.Check = if request.has_moves { :first } else { :alongside }
    survey.ask([before, after], check, (edit disks) => {
      reports.growth_report(edit disks[0], edit disks[1], request, tuning)
    })
  })) catch Damaged(found) {
    fail refusals.damaged([old_file, new_file], found)
  }

  io.with_stdout(add => add(report))
}

fn show_listing(file: cli.File, ending: listing.Ending) {
  input.open_survey(file).with_bytes(bytes => {
    var disk = Survey.open(bytes)
    dump.write(edit disk, ending, (), (edit _, lines) => io.with_stdout(add => add(lines)))
  }) catch Damage(damage) {
    fail refusals.damaged([file], Damaged { index: 0, damage })
  }
}

fn line_ending(is_nul: Bool) -> listing.Ending {
  if is_nul { :nul } else { :newline }
}

// With no path, a command is about the root.
fn path_bytes(path: Text?) -> List<u8> { paths.plain(system.raw_name_bytes(path else "")) }

fn run(command: Command) {
  match command {
    :pack(source, options) => pack(source, options)
    :ls(file, path, options) => show_largest(file, path, :children, options.limit)
    :top(file, path, options) =>
      show_largest(file, path, if options.folders { :folders } else { :files }, options.limit)
    :growth(before, after, path, options) => show_growth(before, after, path, options)
    :dump(file, options) => show_listing(file, line_ending(options.null))
  }
}

fn refuse(message: Str, exit_code: u8 = 1) -> u8 {
  io.print_error("survey: {message}")
  exit_code
}

fn main() -> u8 {
  command = cli.read<Command>("survey") catch e { return cli.report(e) }
  run(command) catch e {
    return match e {
      listing.BadLine(line) => refuse(refusals.of_line(line))
      intake.TooManyItems(_) => refuse(refusals.too_many_items)
      tree.Refusal(refusal) => refuse(refusals.of_listing(refusal))
      refusals.NoFiles(_) => refuse(refusals.no_files)
      output.Refusal(refusal) => refuse(refusals.of_output(refusal))
      refusals.DamagedFile(file) => refuse(refusals.of_damage(file))
      reports.NotFound(item) => refuse(refusals.of_missing(item))
      reports.MovedAway(item) => refuse(refusals.of_move(item))
      dump.HasLineBreak(name) => refuse(refusals.of_line_break(name))
      WrongWatch(wrong) => refuse(refusals.of_watch(wrong), exit_code: 2)
      io.Error(failure) => io.report(2, "survey: {failure}")
    }
  }

  0
}
