// The command line, and all that touches files or the standard streams.
import cli
import io
import system
import ./damage { Damage }
import ./display
import ./dump
import ./input
import ./intake
import ./largest { Limit }
import ./listing
import ./output
import ./packing
import ./paths
import ./reports
import ./survey { Damaged, Survey }
import ./tree

// Records what fills a disk in a few bytes per file, and explains growth between two records.
type Command =
  // make a survey from lines of SIZE and PATH, or from - for stdin
  | pack(listing: cli.FileOrDash, Pack)
  // show a folder's size, and its largest children
  | ls(survey: cli.File, path: Text?, Ls)
  // show the largest files at any depth
  | top(survey: cli.File, path: Text?, Top)
  // name the few items that explain the change between two surveys
  | growth(before: cli.File, after: cli.File, path: Text?, Growth)
  // print the listing that a survey holds
  | dump(survey: cli.File, Dump)

data Pack {
  out: cli.File,  // the survey to write
  null: Bool,     // lines end with NUL, so names may hold line breaks
  force: Bool,    // replace the survey if it exists
}

data Ls {
  limit: Limit = 20,  // how many children to show
}

data Top {
  limit: Limit = 10,  // how many to show
  folders: Bool,      // rank folders in place of files
}

data Growth {
  limit: Limit = 10,  // the most items to name
  moves: Bool,        // find what moved, and explain the change that's left
  watch: Text?,       // always name this file or folder, given by its whole path
}

data Dump {
  null: Bool,  // end lines with NUL
}

Command is cli.Cli
Growth is cli.Cli { limit as "-n --limit", watch as "--watch ITEM" }
Dump is cli.Cli { null as "-0 --null" }
Ls is cli.Cli { limit as "-n --limit" }
Top is cli.Cli { limit as "-n --limit" }

Pack is cli.Cli {
  out as "-o --out SURVEY", null as "-0 --null", force as "-f --force"
}

// No other command can touch a survey, including one that's added later.
claim never uses files except [files.read, pack]

// The input was read, but can't be used. The message is safe to print.
type Refused { message: Text }

// The command line is wrong, in a way that `cli` doesn't check. The message is safe to print.
type WrongOption { message: Text }

fn usual_tuning() -> intake.Tuning { intake.Tuning { seed: Random.bytes(8).load_le64(0) } }

fn pack(source: cli.FileOrDash, options: Pack) {
  // Without --force, nothing is called that could replace a file.
  claim if not options.force { io.update never called }
  claim never uses files except [files.read, io.update, io.save_new]

  // With it, the output is checked before the listing is read, and again as it's replaced.
  claim before input.read_listing(_, _, _) {
    not options.force or output.check_replaceable returned _
  }

  claim never uses io.update except [output.replace_survey]

  // `save_new` would refuse too, but only after the whole disk had been listed.
  if not options.force { output.check_missing(options.out) }
  opened: io.File? = if source.path() is some(path) { io.open(path) } else { io.open_stdin() }
  if opened is some(file) { output.check_differs(options.out, file) }
  if options.force { output.check_replaceable(options.out) }

  (gathered, names) =
    tree.build(input.read_listing(opened, line_ending(options.null), usual_tuning()))
  (files, total) = (gathered.file_count, gathered.total)
  if files == 0 { fail Refused { message: "the listing has no files" } }
  bytes = packing.encode(gathered, names)
  if options.force {
    output.replace_survey(options.out, bytes)
  } else {
    output.save_new(options.out, bytes)
  }

  io.print_error(
    "Recorded {display.count(files, "file")} ({display.rounded(total)})"
      + " in {display.count(bytes.size, "byte")}, {(F64(bytes.size) / F64(files)).to_fixed(1)} per file."
  )
}

fn damaged(files: [cli.File], found: Damaged) -> Refused {
  name = if found.index is some(index) {
    file_name(files[index].text())
  } else {
    files.map(file => file_name(file.text())).join(" or ")
  }

  Refused { message: "{name}: {found.damage.message}" }
}

fn show_largest(file: cli.File, path: Text?, among: largest.Among, limit: Limit) {
  report = input.open_survey(file).with_bytes(bytes => {
    survey.ask(
      [bytes],
      (edit disks) => reports.largest_items(edit disks[0], path_bytes(path), among, limit),
    )
  }) catch Damaged(found) {
    fail damaged([file], found)
  }

  io.with_stdout(add => add(report))
}

fn growth_request(path: Text?, options: Growth) -> reports.GrowthRequest {
  scope = path_bytes(path)
  watched = options.watch.map(item => watched_path(item, scope))
  reports.GrowthRequest { scope, limit: options.limit, watched, has_moves: options.moves }
}

fn watched_path(item: Str, scope: [u8]) -> List<u8> {
  if times_given("--watch") > 1 {
    fail WrongOption { message: "--watch: can be given only once" }
  }

  path = path_bytes(item)
  if not paths.is_beneath(path, scope) {
    shown = display.item_path(path, is_folder: path.is_empty())
    fail WrongOption {
      message: "--watch: {shown} isn't beneath {display.item_path(scope, is_folder: true)}",
    }
  }

  path
}

// `cli` rejects repeats of all options or of none, and its help says that any List can be repeated.
// It never takes an argument that looks like an option for a value, so this count is exact.
fn times_given(option: Str) -> Int {
  args = Env.args()
  end = args.find_where(arg => arg == "--") else args.size
  args[..end].count(arg => arg.cut('=').0 == option)
}

fn show_growth(old_file: cli.File, new_file: cli.File, path: Text?, options: Growth) {
  request = growth_request(path, options)
  tuning = usual_tuning()
  (old_stored, new_stored) = (input.open_survey(old_file), input.open_survey(new_file))
  report = old_stored.with_bytes(before => new_stored.with_bytes(after => {
    check: survey.Check = if request.has_moves { :first } else { :alongside }
    survey.ask([before, after], check, (edit disks) => {
      reports.growth_report(edit disks[0], edit disks[1], request, tuning)
    })
  })) catch Damaged(found) {
    fail damaged([old_file, new_file], found)
  }

  io.with_stdout(add => add(report))
}

fn show_listing(file: cli.File, ending: listing.Ending) {
  input.open_survey(file).with_bytes(bytes => {
    var disk = Survey.open(bytes)
    dump.write(edit disk, ending, (), (edit _, lines) => io.with_stdout(add => add(lines)))
  }) catch Damage(damage) {
    fail damaged([file], Damaged { index: 0, damage })
  }
}

fn line_ending(is_nul: Bool) -> listing.Ending {
  if is_nul { :nul } else { :newline }
}

// With no path, a command is about the root.
fn path_bytes(path: Text?) -> List<u8> { paths.plain(system.raw_name_bytes(path else "")) }

fn file_name(name: Str) -> Text { display.path(system.raw_name_bytes(name)) }

fn explain_output(refusal: output.Refusal) -> Text {
  match refusal {
    :exists(name) => "{file_name(name)} exists already. To replace it, use --force"
    :is_the_listing => "the survey would replace its own listing"
    :not_a_survey(name) => "{file_name(name)} isn't a survey, so --force won't replace it"
  }
}

fn explain(refusal: tree.Refusal) -> Text {
  match refusal {
    :two_sizes(path) => "{display.path(path)} is listed with two different sizes"
    :file_and_folder(path) =>
      "{display.path(path)} is listed as a file, but has files beneath it. List only files"
    :too_many_bytes => "the sizes add up to 2^63 bytes or more"
  }
}

fn explain_move(item: reports.MovedAway) -> Text {
  path = display.path(item.path)
  match item.new_path {
    some(new_path) => "{path} moved, so watch {display.path(new_path)} instead"
    none => "{path} can't be watched, since everything in it moved"
  }
}

fn run(command: Command) {
  match command {
    :pack(source, options) => pack(source, options)
    :ls(file, path, options) => show_largest(file, path, :children, options.limit)
    :top(file, path, options) =>
      show_largest(file, path, if options.folders { :folders } else { :files }, options.limit)
    :growth(before, after, path, options) => show_growth(before, after, path, options)
    :dump(file, options) => show_listing(file, line_ending(options.null))
  }
}

fn refuse(message: Str, exit_code: u8 = 1) -> u8 {
  io.print_error("survey: {message}")
  exit_code
}

fn main() -> u8 {
  command = cli.read<Command>("survey") catch e { return cli.report(e) }
  run(command) catch e {
    return match e {
      Refused(refused) => refuse(refused.message)
      listing.BadLine(line) => refuse("line {line.number}: {line.mistake.message}")
      intake.TooManyItems(_) => refuse("there are 2^31 or more files and folders")
      tree.Refusal(refusal) => refuse(explain(refusal))
      output.Refusal(refusal) => refuse(explain_output(refusal))
      reports.NotFound(missing) => refuse("{display.path(missing.path)} isn't in the survey")
      reports.MovedAway(item) => refuse(explain_move(item))
      dump.HasLineBreak(bad) => refuse("the name {display.path(bad.name)} has a line break. Use -0")
      WrongOption(wrong) => refuse(wrong.message, exit_code: 2)
      io.Error(failure) => io.report(2, "survey: {failure}")
    }
  }

  0
}
