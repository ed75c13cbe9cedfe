import ./examples
import ./grouping { Grouping }

const by: List<Text> = ["region", "a:b", "", "x=y"]

fn parsed(text: Str) -> (Int, Int?, Text) {
  Minimum { count, cell } = parse(text, by)
  (count, cell?.column, cell?.value.utf8_lossy() else "")
}

test parsed {
  "2"              => (2, none, "")
  "+007"           => (7, none, "")
  "0:region=north" => (0, 0, "north")
  "1:region="      => (1, 0, "")
  "1:a:b=c=d:e"    => (1, 1, "c=d:e")
  "1:= "           => (1, 2, " ")
}

test "any other form is refused" {
  text =
    each("", "-1", "1.5", " 1", "1,000", "{(1 << 56) + 1}", "1:", "1:region", ":region=a", "1=a")
  expect parse(text, by) fails :wrong_form
}

expect parse("1:Region=north", by) fails :not_grouped_by("Region")
expect parse("1:x=y=z", by) fails :not_grouped_by("x")

test "a value needn't be UTF-8, and is described as it was given" {
  condition = system.decode_file_name(concat(["region=\"", [0xe9], "\"\""]))
  cell = parse("1:{condition}", by).cell else panic("it names a cell")
  expect cell.value == concat(["\"", [0xe9], "\"\""]) and cell.describe(by) == condition
}

type Column = Size where it < 2

data Asked { count: u8, column: Column?, cell: examples.Cell }

test "minimums apply by the cells' values, however the file spells them" (
  asked: List<Asked>,
  rows: List<[examples.Cell; 2]>,
) {
  conditions = asked.map(one => one.column.map(column => "{by[column]}={one.cell.value}"))
  minimums = Minimums(List.filled_by(asked.size, at => {
    parse("{asked[at].count}" + (conditions[at].map(text => ":{text}") else ""), by)
  }))

  // The file has its columns in the other order.
  groups = rows.map(row => Group {
    name: Grouping([1, 0], ',').name("{row[1].text},{row[0].text}\n"),
    size: 1,
    ceiling: 0,
  })

  for at, row in rows {
    applying = asked.filter(one => one.applies_to(row))
    expect minimums.for_group(groups[at].name) == (applying.map(one => one.count).max() else 0)
  }

  slip =
    asked.find_where(one => one.column is not none and not rows.any(row => one.applies_to(row)))
  expect minimums.first_unmatched(groups).map(cell => cell.describe(by))
    == if slip is some(at) { conditions[at] } else { none }
}

fn Asked.applies_to(self, row: [examples.Cell; 2]) -> Bool {
  column = @column else return true
  row[column].value == @cell.value
}
