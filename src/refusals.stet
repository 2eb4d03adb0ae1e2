// The words with which a command is refused. Every path and name in them is safe to print.
import cli
import system
import ./damage { Damage }
import ./display
import ./dump
import ./listing
import ./output
import ./reports
import ./survey { Damaged }
import ./tree

pub data NoFiles {}

// One of these files is damaged.
pub type DamagedFile { names: List<Text>, damage: Damage }

pub fn damaged(files: [cli.File], found: Damaged) -> DamagedFile {
  named = if found.index is some(index) { files[index..index + 1] } else { files }
  DamagedFile { names: named.map(file => copy file.text()), damage: found.damage }
}

// The command line is wrong, in a way that `cli` doesn't check.
pub type WrongWatch = repeated | not_beneath(item: List<u8>, scope: List<u8>)

pub const no_files = "the listing has no files"
pub const too_many_items = "there are 2^31 or more files and folders"

pub fn of_line(line: listing.BadLine) -> Text { "line {line.number}: {line.mistake.message}" }

pub fn of_listing(refusal: tree.Refusal) -> Text {
  match refusal {
    :two_sizes(path) => "{display.path(path)} is listed with two different sizes"
    :file_and_folder(path) =>
      "{display.path(path)} is listed as a file, but has files beneath it. List only files"
    :too_many_bytes => "the sizes add up to 2^63 bytes or more"
  }
}

pub fn of_output(refusal: output.Refusal) -> Text {
  match refusal {
    :exists(name) => "{file_name(name)} exists already. To replace it, use --force"
    :is_the_listing => "the survey would replace its own listing"
    :not_a_survey(name) => "{file_name(name)} isn't a survey, so --force won't replace it"
  }
}

pub fn of_move(item: reports.MovedAway) -> Text {
  path = display.path(item.path)
  match item.new_path {
    some(new_path) => "{path} moved, so watch {display.path(new_path)} instead"
    none => "{path} can't be watched, since everything in it moved"
  }
}

pub fn of_missing(item: reports.NotFound) -> Text {
  "{display.path(item.path)} isn't in the survey"
}

pub fn of_line_break(bad: dump.HasLineBreak) -> Text {
  "the name {display.path(bad.name)} has a line break. Use -0"
}

pub fn of_damage(file: DamagedFile) -> Text {
  "{file.names.map(name => file_name(name)).join(" or ")}: {file.damage.message}"
}

pub fn of_watch(wrong: WrongWatch) -> Text {
  match wrong {
    :repeated => "--watch: can be given only once"
    :not_beneath(item, scope) => {
      shown = display.item_path(item, is_folder: item.is_empty())
      "--watch: {shown} isn't beneath {display.item_path(scope, is_folder: true)}"
    }
  }
}

fn file_name(name: Str) -> Text { display.path(system.raw_name_bytes(name)) }
