import system { FakeDisk }
import ./examples { Row, source_of, survey_of }
import ./plan { Request }

with Fs, Disk, FileInfo, FileControl = FakeDisk.new()

// A margin this wide puts every record on the shortlist.
const keep_all = Forecast {
  request: Request { sample_size: 1, reserves: 0, seed: 1 },
  margin: 1 << 28,
}

fn census_of(text: [u8], columns: [Size], tuning: Tuning) -> Census {
  input = source_of(text)
  survey_of(input, tuning, columns).take_census(input, keep_all)
}

fn Census.by_name(self) -> Map<List<Text>, Int> {
  Map.of(@groups, group => {
    (grouping.cells_of(group.name).map(cell => cell.utf8_lossy()), Int(group.size))
  })
}

type SmallSize = Size where 1 <= it <= 100

test "the counts don't depend on where the file is cut" (
  rows: List<Row>,
  ends_last_line: Bool,
  stretch_size: SmallSize,
  block_size: SmallSize,
) {
  var expected = Map<List<Text>, Int>()
  for row in rows { expected.increment([row.kind.value, row.region.value]) }

  text = examples.file_of(rows, ends_last_line)
  census = census_of(text, [2, 0], Tuning { stretch_size, block_size })
  expect census.by_name() == expected
  expect census.records == rows.size
  expect census.groups.size == expected.size and census.shortlist.size() == rows.size
  for at, row in rows {
    pick = census.shortlist.find(at + 1)
    expect examples.text_of(pick, text) == row.text()
  }
}

test "a wrong guess is corrected, even if what follows it is well formed" {
  // From inside the first quotes, this reads as different records with nothing wrong.
  text = "a,b\n" + "k,\"\nx,y\nx,\"\n".repeat(4)
  census = census_of(text, [0], Tuning { stretch_size: each(1..30), block_size: each(5, 64) })
  expect census.by_name() == Map.of_pairs([(["k"], 4)])
}

test "the first mistake is the one that's reported" {
  text = "a,b\n1,2\n\"3\n\",4\n5\n6,7\"\n"
  tuning = Tuning { stretch_size: each(1..20), block_size: each(3, 64) }
  expect census_of(text, [0], tuning) fails Malformed { offset: 15, problem: :too_few_cells }
}

test "a quote that's never closed is a mistake" {
  text = "a,b\n1,2\n3,\"4\n5,6\n"
  tuning = Tuning { stretch_size: each(1..20), block_size: each(3, 64) }
  expect census_of(text, [0], tuning) fails Malformed { offset: 8, problem: :unclosed_quote }
}

test "cores that meet a new spelling at the same time agree on its Id" {
  layout = Layout { separator: ',', columns: 1 }
  long = "x".repeat(70)
  texts = ["a\nb\n{long}\n", "{long}\na\nb\n", "b\nc\na\n"]
  simulate(only: [], () => with Known = Groups(Grouping([0], ','), Salt.random()) {
    found = cores.map(texts, text => {
      var stretch = Stretch { start: 0, end: 0 }, pending = Pending(), rows = Block(layout)
      rows.load(0, text.size, (edit into) => into.copy_from(text))
      add_block(edit stretch, edit pending, rows)
      Draft { stretch, pending }.confirm().ids
    })

    names = Known.names(0)
    expect names.size == 1 + 4
    for at, ids in found {
      expect ids.map(id => grouping.cells_of(names[id])[0].utf8_lossy() + "\n").join("")
        == texts[at]
    }
  })
}

// RFC 4180's grammar, as NOTES.md amends it. Returns how many records follow the header, or none if
// the file is malformed or has no header.
fn records_by_grammar(file: Str) -> Int? {
  var rest = file, widths = List<Int>()
  while not rest.is_empty() {
    if after_line_ending(rest) is none {
      var width = 1
      rest = try after_cell(rest)
      while rest.starts_with(",") {
        rest = try after_cell(rest[1..])
        width += 1
      }

      widths.push(width)
    }

    if not rest.is_empty() { rest = try after_line_ending(rest) }
  }

  columns = try widths.first()
  if widths.all(width => width == columns) { widths.size - 1 } else { none }
}

fn after_line_ending(text: Str) -> Str? { text.strip_prefix("\n") else text.strip_prefix("\r\n") }

fn after_cell(text: Str) -> Str? {
  if not text.starts_with("\"") {
    return text[(text.find_in(ascii_set(",\"\r\n")) else text.size)..]
  }

  var rest = text
  while rest.starts_with("\"") { rest = try rest[1..].cut('"').1 }
  rest
}

test "a file is accepted exactly when it's well formed, whatever it ends with" {
  var file: Text = each("", "a,b\n1,")
  for _ in 0..each(0..=4) { file.add(each("a", ",", "\"", "\r", "\n")) }

  for tuning in [Tuning {}, Tuning { stretch_size: 3, block_size: 2 }] {
    records: Int? = { some(Int(census_of(file, [0], tuning).records)) } catch _ { none }
    expect records == records_by_grammar(file)
  }
}

// Returns how many records have each of the spellings that a pass keeps in its table.
fn spelling_counts(text: [u8], tuning: Tuning) -> List<Int> {
  input = source_of(text)
  with Known = Groups(Grouping([0], ','), Salt.random()) {
    counts = survey_of(input, tuning).count_file(input, keep_all).counts
    List.filled_by(Known.id_limit() - 1, at => Int(counts[at + 1].size))
  }
}

test "the lines of a long cell don't become groups" {
  text = "a,b\nk,\"" + List.filled_by(100, line => "{line},x\n").join("") + "\"\n"
  expect spelling_counts(text, Tuning { stretch_size: 50 }) == [1]
}

// At these sizes a whole stretch can fit inside a decoy, so guesses are often wrong.
type TinySize = Size where 1 <= it <= 12

test "the table has only the spellings of real records, wherever the file is cut" (
  rows: List<Row>,
  stretch_size: TinySize,
  block_size: TinySize,
) {
  counts = spelling_counts(examples.file_of(rows, true), Tuning { stretch_size, block_size })
  expect counts.sum() == rows.size
  expect not counts.has(0)
}

fn largest_read() -> Int {
  Disk.read_at_yielding.calls.map(call => if call.result is :ok(size) { size } else { 0 }).max()
    else panic("a source reads by this operation")
}

test "a closing quote that's taken for an opening one doesn't make the file one record" {
  text = "a,b\n1,\"note\n\"\n" + "2,x\n".repeat(2000) + "\",y\nz\",3\n"
  expect census_of(text, [0], Tuning { stretch_size: 8 }).records == 2002
  expect largest_read() <= first_window
}

test "no guess reads far past its own stretch" (
  rows: [Row; 3],
  stretch_size: SmallSize,
  block_size: SmallSize,
) {
  beginning = examples.file_of(rows, true)
  input = source_of(beginning + "x,y,z\n".repeat(first_window))
  survey = survey_of(input, Tuning { stretch_size, block_size })
  with Known = Groups(Grouping([0], ','), Salt.random()) {
    for from in survey.header.end..beginning.size by stretch_size {
      _ = survey.read_from_guess(input, from, from + stretch_size)
    }
  }

  for call in Disk.read_at_yielding.calls {
    expect call.args.at <= beginning.size + stretch_size + first_window
  }
}
