import ./syntax { Layout }

fn block_of(text: [u8], columns: syntax.Columns = 3) -> Block {
  var made = Block(Layout { separator: ',', columns })
  made.load(0, text.size, (edit into) => into.copy_from(text))
  made
}

fn Groups.add_all(edit self, from: Block) -> List<Id> {
  var ids = List.filled(from.records, unknown), pending = Pending()
  if not @find_all(from, edit ids) { @spell_unknown(from, ids, edit pending) }
  @add_unknown(pending, edit ids)
  ids
}

// Returns none unless it finds them all.
fn Groups.found(self, from: Block) -> List<Id>? {
  var ids = List.filled(from.records, unknown)
  if @find_all(from, edit ids) { ids } else { none }
}

// With this salt everything collides, so only the comparison tells spellings apart.
const no_salt = Salt { words: [0; 16], multiplier: 0 }

// With their endings, two of these make a little less than a key, exactly one, or more.
fn cell_texts() -> List<Text> {
  stem = "0123456789abcdef0123456789abcd"
  ["", "a", "a\u{0}"].map(text => "{text}")
    + ["", "x", "y", "xx", "xy", "{stem}--x", "{stem}--y", "{stem}---"].map(end => stem + end)
}

test "records share an Id exactly when their cells have the same spelling" {
  pairs = cell_texts().flat_map(first => cell_texts().map(second => (first, second)))
  values = pairs.map(((x, y)) => [x.bytes.list(), y.bytes.list()].list())
  (second_column, lines) =
    each((1, pairs.map(((x, y)) => "{x},{y},{x}\n")), (2, pairs.map(((x, y)) => "{x},{y}-,{y}\n")))

  records = block_of(lines.join("").repeat(2))
  var groups = Groups(
    Grouping([0, second_column], ','),
    if each(true, false) { Salt.random() } else { no_salt },
  )
  ids = groups.add_all(records)
  names = groups.names(0)
  for first in [1, names.size / 2, names.size] { expect groups.names(first) == names[first..] }
  expect groups.found(records) == ids
  for at, id in ids {
    expect grouping.cells_of(names[id]) == values[at % pairs.size]
    expect ids.find(id) == at % pairs.size
  }

  expect groups.found(block_of("a,b,b\n")) is none
}

test "a table keeps its groups as it grows" {
  records =
    block_of(List.filled_by(2000, n => "{n % 7},{"long ".repeat(n % 9 / 8 * 14)}{n},\n").join(""))
  var groups = Groups(Grouping([0, 1], ','), Salt.random())
  known = groups.add("2,1234,")
  ids = groups.add_all(records)
  expect Set.of(ids).size == 2000 and ids[1234] == known
  expect groups.found(records) == ids
}

test "with no columns, every record is in one group" {
  var groups = Groups(Grouping([], ','), no_salt)
  records = block_of("a,b,c\nd,e,f\n")
  expect groups.add_all(records) == [1, 1]
  expect groups.found(records) == [1, 1].map(id => Id(id))
  expect groups.names(0)[1].is_empty()
}

test "a key can be gathered from any number of runs" {
  runs = each(1..=5)
  lines = List.filled_by(200, n => {
    List.filled_by(9, column => "{n % (column + 2)}".repeat(n % 50 / 10 * column)).join(",") + "\n"
  })

  records = block_of(lines.join(""), columns: 9)
  by = Grouping(List.filled_by(runs, run => 2 * run), ',')
  var groups = Groups(by, Salt.random())
  ids = lines.map(line => groups.add(by.spelling_of(syntax.cells(line, ','))))
  expect groups.found(records) == ids
}
