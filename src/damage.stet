// Signs that a well-formed file is a damaged export. None is certain, so they only get a warning.
import ./census { Group, Survey }
import ./grouping { Name }
import ./source { Source }

pub table Sign    | warning: LogLine {
  cut_off         | "the last line has no ending, so the file may have been cut off"
  repeated_header | "the header seems to be repeated among the records"
}

// The groups are those that the survey's census found.
pub fn signs(input: Source, survey: Survey, groups: [Group]) -> List<Sign> {
  var found = List<Sign>()
  if input.has_added_line_feed() { found.push(:cut_off) }
  if repeats_header(survey, groups) { found.push(:repeated_header) }
  found
}

fn repeats_header(survey: Survey, groups: [Group]) -> Bool {
  headings = survey.columns.map(column => {
    var heading = Name()
    grouping.add_cell(edit heading, survey.header.names[column].replace("\"", "\"\""))
    heading
  })

  not headings.is_empty() and groups.any(group => has_cells(group.name, headings))
}

// Any of them may come after a byte-order mark, as the first of a second export's does. There may
// be millions of groups, so this doesn't split the name.
fn has_cells(name: Name, cells: [Name]) -> Bool {
  var rest = name[..]
  for cell in cells {
    unmarked = rest.strip_prefix(source.byte_order_mark) else rest
    rest = (rest.strip_prefix(cell) else unmarked.strip_prefix(cell)) else return false
  }

  true
}

pub fn warn(sign: Sign) { Log.line("evensample: warning: {sign.warning}") }
