const two_columns = Layout { separator: ',', columns: 2 }

fn problem_in(text: Str) -> Problem? { first_mistake(text, 0, two_columns)?.problem }

test problem_in {
  "a,b\n,\r\n"              => none
  "\n\r\na,b\n\n"           => none
  "\"a,\r\n\"\"\",\"\"\r\n" => none
  "a,b\nc,\"cut short"      => none
  "a,5\" nail\n"            => :bare_quote
  "a, \"b\"\n"              => :bare_quote
  "\"a\"b,c\n"              => :text_after_quote
  "a,b\rc,d\n"              => :bare_return
  "a,b\r\r\n"               => :bare_return
  "a,b,"                    => :too_many_cells
  "a\n"                     => :too_few_cells
  "\"\"\n"                  => :too_few_cells
  " \n"                     => :too_few_cells
}

test "a mistake is reported at the start of its record" {
  expect first_mistake("a,b\n\n\"c\n\",d,e\n", 100, two_columns)?.offset == 105
}

test "a header can arrive in pieces" {
  text = "a;\"b\"\"\n;\";c,d\r\nrest".bytes
  cut = each(0..15)
  var lexer = Lexer.for_header(';', 0)
  expect lexer.feed(text[..cut]) is none
  expect lexer.feed(text[cut..]) == 15 - cut
  expect lexer.cells == 3
}

table Piece       | text: Str {
  letter          | "a"
  quote           | "\""
  comma           | ","
  carriage_return | "\r"
  line_feed       | "\n"
}

test "a value that's written as a cell is read back the same" (pieces: List<Piece>) {
  written = pieces.map(piece => piece.text).join("")
  var row = List<u8>()
  add_cell(edit row, written, ',')
  expect first_mistake(row + "\n".bytes, 0, two_columns) is none
  expect cells(row, ',').map(cell => value(cell)) == [written.bytes.list()]
}
