// Generated files, and the steps from a file to a sample, for the tests of several modules.
import io
import ./census { Census, Survey, Tuning }
import ./draw { Drawn }
import ./plan { Division, Request }
import ./shortlist { Pick }
import ./sieve { Margin }
import ./source { Source }
import ./tally { Forecast }

// Some cells hold what looks like a whole record, to mislead a guess at where one begins.
pub table Cell | text: Str                | value: Str {
  empty        | ""                       | ""
  north        | "north"                  | "north"
  quoted_north | "\"north\""              | "north"
  south        | "south"                  | "south"
  with_quote   | "\"5\"\" nail\""         | "5\" nail"
  decoy        | "\"\nx,y,z\nx,y,z\r\n\"" | "\nx,y,z\nx,y,z\r\n"
}

pub table Ending | text: Str {
  feed           | "\n"
  both           | "\r\n"
  with_blanks    | "\n\r\n\n"
}

pub data Row { region: Cell, note: Cell, kind: Cell, ending: Ending }

pub fn Row.text(self) -> Text { "{@region.text},{@note.text},{@kind.text}" }

pub fn file_of(rows: [Row], ends_last_line: Bool) -> Text {
  text = "region,note,kind\n" + rows.map(row => row.text() + row.ending.text).join("")
  if ends_last_line { text } else { text.trim_end_chars(ascii_set("\r\n")) }
}

// Returns the record that's picked from a file, whose last line may lack its ending.
pub fn text_of(pick: Pick, file: Str) -> Text {
  (file + "\n")[pick.offset..pick.offset + pick.size].trim_chars(ascii_set("\r\n"))
}

// Saves a file as "in" on the test's disk, and opens it.
pub fn source_of(text: [u8]) -> Source {
  io.save("in", text)
  Source.open("in")
}

pub fn survey_of(input: Source, tuning: Tuning = Tuning {}, columns: [Size] = [0]) -> Survey {
  Survey { header: input.header(','), columns, tuning }
}

// A file that's been counted by its first column, and its sample's division.
pub data Divided {
  input: Source,
  survey: Survey,
  forecast: Forecast,
  counted: Census,
  division: Division,
}

pub fn divided(
  text: [u8],
  request: Request,
  margin: Margin,
  tuning: Tuning = Tuning {},
) -> Divided {
  input = source_of(text)
  (survey, forecast) = (survey_of(input, tuning), Forecast { request, margin })
  counted = survey.take_census(input, forecast)
  division = plan.divide(counted, request)
  Divided { input, survey, forecast, counted, division }
}

pub fn Divided.drawn(self) -> Drawn {
  draw.draw(@input, @survey, @forecast, @counted, @division.demands)
}
