import ./syntax { Layout }

table Cell | text: Str       | value: Str {
  empty    | ""              | ""
  no_text  | "\"\""          | ""
  zero     | "\u{0}"         | "\u{0}"
  a        | "a"             | "a"
  quoted_a | "\"a\""         | "a"
  a_zeros  | "a\u{0}\u{0}"   | "a\u{0}\u{0}"
  a_one    | "a\u{1}"        | "a\u{1}"
  awkward  | "\"\n,\"\"\r\"" | "\n,\"\r"
  quote    | `""""`          | `"`
  quotes   | `""""""`        | `""`
  quote_a  | `"""a"`         | `"a`
}

data Record { is_after_blanks: Bool, cells: [Cell; 4], has_return: Bool }

type Column = Size where it < 4

fn name_of(record: Record, columns: [Size]) -> Name {
  text = (if record.is_after_blanks { "\r\n\n" } else { "" })
    + record.cells.map(cell => "{cell.text}").join(",")
    + (if record.has_return { "\r\n" } else { "\n" })
  var rows = Block(Layout { separator: ',', columns: 4 }), spelling = List<u8>()
  rows.load(0, text.size, (edit into) => into.copy_from(text))
  by = Grouping(columns, ',')
  by.spell(rows, 0, edit spelling)
  plain = by.spelling_of(syntax.cells(text.trim_start_chars(syntax.line_breaks), ','))
  expect by.name(plain) == by.name(spelling)
  by.name(spelling)
}

test "names hold the cells' values, and compare as those do" (
  first: Record,
  second: Record,
  chosen: List<Column>,
) {
  columns = chosen.first_items(5).map(column => Size(column))
  values = [first, second].map(record => columns.map(at => record.cells[at].value.bytes.list()))
  names = [first, second].map(record => name_of(record, columns))
  expect names.map(name => cells_of(name)) == values
  expect Pattern(values[1], []).matches(names[0]) == (values[0] == values[1])
  expect (names[0] == names[1]) == (values[0] == values[1])
  expect (names[0] < names[1]) == (values[0] < values[1])
}

expect Grouping([5, 1, 2, 1], ',').runs == [Run { start: 1, end: 3 }, Run { start: 5, end: 6 }]
