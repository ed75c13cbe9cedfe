// Signs that a well-formed file is a damaged export. None is certain, so they only get a warning.
import ./source { Source }

pub table Sign | warning: LogLine {
  cut_off      | "the last line has no ending, so the file may have been cut off"
}

// The census has to have found the file well formed.
pub fn signs(input: Source) -> List<Sign> {
  var found = List<Sign>()
  if input.has_added_line_feed() { found.push(:cut_off) }
  found
}

pub fn warn(sign: Sign) { Log.line("evensample: warning: {sign.warning}") }
