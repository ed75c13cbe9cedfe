// Signs that a well-formed file is a damaged export. None is certain, so they only get a warning.
import ./census { Group, Survey }
import ./grouping
import ./source { Source }

pub table Sign    | warning: LogLine {
  cut_off         | "the last line has no ending, so the file may have been cut off"
  repeated_header | "the header seems to be repeated among the records"
}

// The groups are those that the survey's census found.
pub fn signs(input: Source, survey: Survey, groups: [Group]) -> List<Sign> {
  var found = List<Sign>()
  if input.has_added_line_feed() { found.push(:cut_off) }
  if repeats_header(survey, groups) { found.push(:repeated_header) }
  found
}

fn repeats_header(survey: Survey, groups: [Group]) -> Bool {
  headings = survey.columns.map(column => survey.header.names[column])

  // A heading may come after a byte-order mark, as the first of a second export's does.
  header = grouping.Pattern(headings, optional_prefix: source.byte_order_mark)
  not headings.is_empty() and groups.any(group => header.matches(group.name))
}

pub fn warn(sign: Sign) { Log.line("evensample: warning: {sign.warning}") }
