import csv

fn block_of(text: [u8], columns: syntax.Columns) -> Block {
  var block = Block(Layout { separator: ',', columns })

  // What an earlier read left in the block mustn't matter.
  block.bytes = "\"\n,\r".bytes.repeat(text.size + padding)
  block.load(0, text.size, (edit into) => into.copy_from(text))
  block
}

fn Block.text_at(self, span: Span) -> Text { @bytes[span.start..span.end].utf8_lossy() }

fn Block.rows(self) -> List<List<Text>> {
  List.filled_by(@records, record => List.filled_by(@layout.columns, column => {
    @text_at(@cell(record, column)).replace("\"\"", "\"")
  }))
}

test "it finds cells and records, and leaves out one that's cut short" {
  block = block_of("\r\n,\"b,\"\"\r\n\"\r\n\n\"\",d\ne,\"f\n", 2)
  expect block.rows() == [["", "b,\"\r\n"], ["", "d"]]
  expect block.text_at(block.record(0)) == ",\"b,\"\"\r\n\""
  expect block.text_at(block.record(1)) == "\"\",d"
  expect block.size == 19
}

test "a long record and a short one don't cancel out" {
  expect block_of("a,b,c\nd\n", 2) fails syntax.Malformed { offset: 0, problem: :too_many_cells }
}

test "every byte can end a cell" {
  expect block_of((",".repeat(199) + "\n").repeat(2), 200).rows()
    == List.filled(2, List<Text>.filled(200, ""))
}

// Checks a block against the lexer, and against the library's reader.
fn check_against_plain_readers(text: Str, columns: syntax.Columns) {
  mistake = syntax.first_mistake(text, 0, Layout { separator: ',', columns })
  block = block_of(text, columns) catch found {
    expect mistake == found
    return
  }

  expect mistake is none
  expect block.rows() == csv.rows(text.first_bytes(block.size), ',')

  // What's left over has no whole record in it.
  var lexer = syntax.Lexer.for_record(block.layout, 0)
  expect lexer.feed(text.bytes[block.size..]) is none
}

test "every short text agrees with the plain readers, wherever a vector ends in it" {
  set_time_limit(120s)
  letters = ["a", ",", "\"", "\r", "\n"]
  for code in 0..letters.size.pow(5) {
    text = List.filled_by(5, at => "{letters[code / letters.size.pow(at) % letters.size]}").join("")
    for before in 59..=64 {
      check_against_plain_readers("x".repeat(before - 1) + "\n" + text, 1)
      check_against_plain_readers("x".repeat(before - 2) + ",\n" + text, 2)
    }

    check_against_plain_readers(text, 2)
  }
}

table Cell | text: Str {
  empty    | ""
  word     | "north"
  long     | "a cell that is longer than the sixty-four bytes that one mask covers"
  nothing  | "\"\""
  awkward  | "\"a,\"\"b\"\"\r\n\nc\""
  spanning | "\"a quoted cell,\nwhich is longer than the sixty-four bytes that one mask covers\""
}

table Ending | text: Str {
  feed       | "\n"
  both       | "\r\n"
  with_blank | "\n\r\n\n"
}

test "generated records agree with the plain readers" (
  rows: List<(Cell, Cell, Cell, Ending)>,
  cut: u8,
) {
  text = rows.map(((a, b, c, ending)) => "{a.text},{b.text},{c.text}{ending.text}").join("")
  expect block_of(text, 3).records == rows.size
  check_against_plain_readers(text, 3)
  check_against_plain_readers(text.first_bytes(cut), 3)
}
