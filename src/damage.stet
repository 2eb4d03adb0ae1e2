// The ways in which bytes can fail to be a survey. Every part of the format fails with these.

pub table Damage | message: Str {
  not_a_survey   | "this isn't a survey"
  other_version  | "this survey is in a version of the format that this program can't read"
  bad_checksum   | "this survey is damaged or incomplete: its checksum is wrong"
  bad_layout     | "this survey is damaged: its parts don't fit together"
  bad_totals     | "this survey is damaged: its running totals are impossible"
  bad_shape      | "this survey is damaged: its tree is impossible"
  bad_names      | "this survey is damaged: its names can't be decoded"
}
