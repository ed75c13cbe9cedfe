import ./syntax { Layout }

fn block_of(text: [u8]) -> Block {
  var made = Block(Layout { separator: ',', columns: 2 })
  made.load(0, text.size, (edit into) => into.copy_from(text))
  made
}

fn Groups.add_all(edit self, from: Block) -> List<Id> {
  List.filled_by(from.records, record => @add(from, record, [0, 1]))
}

// With this salt nearly everything collides, so only the comparison tells groups apart.
const no_salt = Salt { words: [0; 6] }

table Name  | text: Str                          | value: Str {
  empty     | ""                                 | ""
  no_text   | "\"\""                             | ""
  a         | "a"                                | "a"
  quoted_a  | "\"a\""                            | "a"
  a_zero    | "a\u{0}"                           | "a\u{0}"
  full_head | "0123456789abcdef0123456789abcdef" | "0123456789abcdef0123456789abcdef"
  late_head | "0123456789abcdef0123456789abcdeF" | "0123456789abcdef0123456789abcdeF"
  tail_x    | "0123456789abcdef0123456789abcdef-------- x" | "0123456789abcdef0123456789abcdef-------- x"
  tail_y    | "0123456789abcdef0123456789abcdef-------- y" | "0123456789abcdef0123456789abcdef-------- y"
}

test "records share a group exactly when their cells have the same values" {
  pairs = Name.all.flat_map(first => Name.all.map(second => (first, second)))
  values = pairs.map(((x, y)) => [x.value.bytes.list(), y.value.bytes.list()].list())
  records = block_of(pairs.map(((x, y)) => "{x.text},{y.text}\n").join(""))
  var groups = Groups(if each(true, false) { Salt.random() } else { no_salt })
  ids = groups.add_all(records)
  for at, id in ids {
    expect groups.name(id) == values[at]
    expect groups.add(records, at, [0, 1]) == id
    expect ids.find(id) == values.find(values[at])
  }

  expect not ids.has(groups.add(block_of("a,b\n"), 0, [0, 1]))
}

test "a table keeps its groups as it grows, and as it absorbs another" {
  records = block_of(List.filled_by(3000, n => "{n % 7},{"long ".repeat(n % 9)}{n}\n").join(""))
  var first = Groups(Salt.random()), second = Groups(Salt.random())
  second_ids = second.add_all(records)
  known = first.add(records, 1234, [0, 1])
  renamed = first.absorb(second)
  expect Set.of(second_ids).size == 3000
  expect renamed[second_ids[1234]] == known
  for record, id in second_ids { expect first.add(records, record, [0, 1]) == renamed[id] }
}

test "with no columns, every record is in one group" {
  var groups = Groups(no_salt)
  expect groups.add(block_of("a,b\n"), 0, []) == root
  expect groups.name(root).is_empty()
}
