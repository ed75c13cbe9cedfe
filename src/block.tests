import csv

// What an earlier read left in a block mustn't matter.
fn used_block(columns: syntax.Columns) -> Block {
  var block = Block(Layout { separator: ',', columns })
  block.bytes[..8192].copy_from("\"\n,\r".bytes.repeat(2048))
  block
}

fn Block.load_text(edit self, text: [u8]) {
  @load(0, text.size, (edit into) => into.copy_from(text))
}

fn block_of(text: [u8], columns: syntax.Columns) -> Block {
  var block = used_block(columns)
  block.load_text(text)
  block
}

fn Block.text_of(self, record: Size, start: Size, end: Size) -> [u8] {
  text = @cells(record, start, end)
  if start == 0 { text.trim_start_chars(syntax.line_breaks) } else { text }
}

fn Block.rows(self) -> List<List<Text>> {
  List.filled_by(@records, record => List.filled_by(@layout.columns, column => {
    syntax.value(@text_of(record, column, column + 1)).utf8_lossy()
  }))
}

test "it finds cells and records, and leaves out one that's cut short" {
  block = block_of("\r\n,\"b,\"\"\r\n\"\r\n\n\"\",d\ne,\"f\n", 2)
  expect block.rows() == [["", "b,\"\r\n"], ["", "d"]]
  expect block.text_of(0, 0, 2) == ",\"b,\"\"\r\n\"\r\n".bytes
  expect block.text_of(1, 0, 2) == "\"\",d\n".bytes
  expect block.size == 19
}

test "a long record and a short one don't cancel out" {
  expect block_of("a,b,c\nd\n", 2) fails syntax.Malformed { offset: 0, problem: :too_many_cells }
}

test "every byte can end a cell" {
  expect block_of((",".repeat(199) + "\n").repeat(2), 200).rows()
    == List.filled(2, List<Text>.filled(200, ""))
}

// Checks a block against the lexer, and against the library's reader.
fn check_against_plain_readers(text: Str, edit block: Block) {
  mistake = syntax.first_mistake(text, 0, block.layout)
  block.load_text(text) catch found {
    expect mistake == found
    return
  }

  expect mistake is none
  expect block.rows() == csv.rows(text.first_bytes(block.size), ',')

  // What's left over has no whole record in it.
  var lexer = syntax.Lexer.for_record(block.layout, 0)
  expect lexer.feed(text.bytes[block.size..]) is none
}

// Checks every text of this size, with the end of a chunk or a page at each place in it.
fn check_every_text(size: Size, edge: Size) {
  var one_column = used_block(1), two_columns = used_block(2)
  letters = ["a", ",", "\"", "\r", "\n"]
  for code in 0..letters.size.pow(size) {
    text =
      List.filled_by(size, at => "{letters[code / letters.size.pow(at) % letters.size]}").join("")
    for before in edge - size..=edge {
      check_against_plain_readers("x".repeat(before - 1) + "\n" + text, edit one_column)
      check_against_plain_readers("x".repeat(before - 2) + ",\n" + text, edit two_columns)
    }

    check_against_plain_readers(text, edit two_columns)
  }
}

test "every short text agrees with the plain readers, wherever a chunk ends in it" {
  set_time_limit(120s)
  check_every_text(5, chunk_size)
}

test "and wherever a page does" {
  set_time_limit(120s)
  check_every_text(4, page_size)
}

test "a chunk can have any number of cells" {
  columns = each(1..=70)
  text = ("x".repeat(columns % 7 + 1) + ",".repeat(columns - 1) + "\n" + "y".repeat(60)).repeat(9)
  var block = used_block(columns)
  check_against_plain_readers(text, edit block)
  expect block.records == 9
}

test "a block can be full" {
  (line, columns) =
    each((",\n", 2), ("\"a\nb\",c\r\n", 2), (",".repeat(capacity - 1) + "\n", capacity))
  var block = used_block(columns)
  check_against_plain_readers(line.repeat(capacity / line.size), edit block)
  expect block.size == capacity
}

table Cell | text: Str {
  empty    | ""
  word     | "north"
  long     | "a cell that is longer than the sixty-four bytes that one mask covers"
  nothing  | "\"\""
  awkward  | "\"a,\"\"b\"\"\r\n\nc\""
  spanning | "\"a quoted cell,\nwhich is longer than the sixty-four bytes that one mask covers\""
}

table Ending | text: Str {
  feed       | "\n"
  both       | "\r\n"
  with_blank | "\n\r\n\n"
}

test "generated records agree with the plain readers" (
  rows: List<(Cell, Cell, Cell, Ending)>,
  repeats: u8,
  cut: u16,
) {
  once = rows.map(((a, b, c, ending)) => "{a.text},{b.text},{c.text}{ending.text}").join("")
  count = min(1 + Int(repeats) % 8, capacity / max(once.size, 1))
  text = once.repeat(count)
  var block = used_block(3)
  check_against_plain_readers(text, edit block)
  expect block.records == count * rows.size
  check_against_plain_readers(text.first_bytes(Int(cut) % (text.size + 1)), edit block)
}
