// How paths and sizes are shown to a person.
import printf

// A name can hold any bytes, and comes from someone else's machine. This shows whatever isn't safe
// for a terminal as \xNN, and doubles a backslash, so different paths never look the same.
pub fn path(bytes: [u8]) -> Text {
  var text = "", at = 0
  while at < bytes.size {
    if bytes.decode_char(at) is some((char, size)) and not char.is_unsafe_to_print() {
      if char == '\\' { text.push('\\') }
      text.push_char(char)
      at += size
    } else {
      text.add("\\x{Int(bytes[at]).hex(2)}")
      at += 1
    }
  }

  text
}

expect path("/é b") == "/é b"
expect path(concat(["a\n", [0x1b, 0xff], "\u{202e}\\x"])) == `a\x0a\x1b\xff\xe2\x80\xae\\x`

pub fn count(number: Int, noun: Str) -> Text {
  "{number.with_commas()} {noun}{if number == 1 { "" } else { "s" }}"
}

expect count(1, "file") == "1 file" and count(1200, "file") == "1,200 files"

// A folder's path ends with a slash.
pub fn item_path(bytes: [u8], is_folder: Bool) -> Text {
  if is_folder { path(bytes) + "/" } else { path(bytes) }
}

pub fn rounded(bytes: Int) -> Text { printf.format_size(bytes, :binary) }

// One line of a report. The exact number is there so that the lines add up.
pub data Row { exact: Text, rounded: Text, label: Text }

pub fn size_row(bytes: Int, label: Str) -> Row {
  Row { exact: bytes.with_commas(), rounded: rounded(bytes), label }
}

pub fn change_row(change: Int, label: Str) -> Row {
  sign = if change > 0 { "+" } else if change < 0 { "-" } else { "" }
  Row { exact: sign + change.abs().with_commas(), rounded: sign + rounded(change.abs()), label }
}

pub fn aligned(rows: [Row]) -> Text {
  exact_width = rows.map(row => row.exact.size).max() else 0
  rounded_width = rows.map(row => row.rounded.size).max() else 0
  var text = ""
  for row in rows {
    text.add("{row.exact.pad_start(exact_width)}  {row.rounded.pad_start(rounded_width)}  ")
    text.add("{row.label}\n")
  }

  text
}
