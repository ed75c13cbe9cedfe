// Generated files, for the tests of several modules.
import ./shortlist { Pick }

// Some cells hold what looks like a whole record, to mislead a guess at where one begins.
pub table Cell | text: Str                | value: Str {
  empty        | ""                       | ""
  north        | "north"                  | "north"
  quoted_north | "\"north\""              | "north"
  south        | "south"                  | "south"
  with_quote   | "\"5\"\" nail\""         | "5\" nail"
  decoy        | "\"\nx,y,z\nx,y,z\r\n\"" | "\nx,y,z\nx,y,z\r\n"
}

pub table Ending | text: Str {
  feed           | "\n"
  both           | "\r\n"
  with_blanks    | "\n\r\n\n"
}

pub data Row { region: Cell, note: Cell, kind: Cell, ending: Ending }

pub fn Row.text(self) -> Text { "{@region.text},{@note.text},{@kind.text}" }

pub fn file_of(rows: [Row], ends_last_line: Bool) -> Text {
  text = "region,note,kind\n" + rows.map(row => row.text() + row.ending.text).join("")
  if ends_last_line { text } else { text.trim_end_chars(ascii_set("\r\n")) }
}

// Returns the record that's picked from a file, whose last line may lack its ending.
pub fn text_of(pick: Pick, file: Str) -> Text {
  (file + "\n")[pick.offset..pick.offset + pick.size].trim_chars(ascii_set("\r\n"))
}
