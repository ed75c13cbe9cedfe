// The rules of CSV (RFC 4180), a byte at a time. Most records are read by block.stet, which is much
// faster. This reads the header and any record that's too long for a block, and says what's wrong
// with one that's malformed. The lexer keeps no bytes, so an unclosed quote can't fill the memory.
import csv

pub data Layout { separator: csv.Separator, columns: Columns }

pub type Columns = Size where it >= 1

pub table Problem  | message: LogLine {
  bare_quote       | "a cell has a quote in it, but doesn't begin with one"
  text_after_quote | "a cell goes on after its closing quote"
  unclosed_quote   | "a quote is never closed"
  bare_return      | "a carriage return isn't followed by a line feed"
  too_many_cells   | "the record has more cells than the header"
  too_few_cells    | "the record has fewer cells than the header"
}

// The offset is that of the record's first byte.
pub data Malformed { offset: Size, problem: Problem }

type State = cell_start | unquoted | quoted | after_quote | after_return

// Follows one record, or one blank line.
pub type Lexer {
  separator: csv.Separator,
  columns: Columns?,  // This is none for the header, which may have any number.
  offset: Size,
  state: State = :cell_start,
  pub readonly cells: Columns = 1,
  pub readonly is_blank: Bool = true,
}

pub fn Lexer.for_header(separator: csv.Separator, offset: Size) -> Lexer {
  Lexer { separator, columns: none, offset }
}

pub fn Lexer.for_record(layout: Layout, offset: Size) -> Lexer {
  Lexer { separator: layout.separator, columns: layout.columns, offset }
}

// Takes the record's next bytes. If it ends among them, returns how many were its own.
pub fn Lexer.feed(edit self, bytes: [u8]) -> Size? {
  claim if succeeds and result is some(used) { 1 <= used <= bytes.size }

  for at, byte in bytes {
    if @state is :quoted {
      if byte == '"' { @state = :after_quote }
    } else if byte == '\n' {
      @end_record()
      return at + 1
    } else {
      @step_outside_quotes(byte)
    }
  }

  none
}

fn Lexer.step_outside_quotes(edit self, byte: u8) {
  if @state is :after_return { fail @malformed(:bare_return) }
  if byte == '\r' {
    @state = :after_return
    return
  }

  @is_blank = false
  if byte == @separator {
    if @columns == @cells { fail @malformed(:too_many_cells) }
    @cells += 1
    @state = :cell_start
  } else if byte == '"' {
    if @state is :unquoted { fail @malformed(:bare_quote) }
    @state = :quoted
  } else {
    if @state is :after_quote { fail @malformed(:text_after_quote) }
    @state = :unquoted
  }
}

fn Lexer.end_record(self) {
  if @columns is some(columns) and @cells < columns and not @is_blank {
    fail @malformed(:too_few_cells)
  }
}

// Says why the record is still open at the end of a source, which would have ended any other.
pub fn Lexer.cut_short(self) -> Malformed {
  @malformed(if @state is :after_return { :bare_return } else { :unclosed_quote })
}

fn Lexer.malformed(self, problem: Problem) -> Malformed { Malformed { offset: @offset, problem } }

// Returns the first mistake in bytes that begin with a record, and are at this offset of the file.
// The last record may be cut short.
pub fn first_mistake(bytes: [u8], offset: Size, layout: Layout) -> Malformed? {
  var at: Size = 0
  loop {
    var lexer = Lexer.for_record(layout, offset + at)
    used = lexer.feed(bytes[at..]) catch mistake { return mistake }
    at += try used
  }
}

pub const line_breaks = ascii_set("\r\n")

// Splits well-formed text into cells, each with the separator or line ending after it.
pub fn cells(text: [u8], separator: u8) -> List<[u8]> {
  var found = List<[u8]>(), start: Size = 0, at: Size = 0
  while at < text.size {
    if text[at] == '"' {
      at += 1 + text[at + 1..].find_or_end('"')
    } else if text[at] == separator or text[at] == '\n' {
      found.push(text[start..=at])
      start = at + 1
    }

    at += 1
  }

  found
}

// Returns what one of those cells stands for, which is its *value*. That has no ending and no
// quotes around it, and has each quote inside it once. Only this module sees doubled quotes.
pub fn value(cell: [u8]) -> List<u8> {
  var whole = List<u8>()
  value_in_pieces(cell, piece => whole.extend(piece))
  whole
}

// Passes a cell's value to `add` a piece at a time, so that it needn't be copied first.
pub inline fn value_in_pieces(cell: [u8], add: fn([u8])) {
  var rest = cell[..cell.size - 1].trim_end_chars("\r")
  if rest.starts_with("\"") {
    rest = rest[1..rest.size - 1]
    loop {
      through_quote = rest.find_or_end('"') + 1
      if through_quote >= rest.size { break }
      add(rest[..through_quote])
      rest = rest[through_quote + 1..]
    }
  }

  add(rest)
}

// Adds a cell that has this value, and a separator. It's only quoted if it has to be.
pub fn add_cell(edit row: List<u8>, value: [u8], separator: u8) {
  if value.any(byte => byte == separator or byte is '"' | '\r' | '\n') {
    row.push('"')
    for at, piece in value.split('"') {
      if at > 0 { row.extend(`""`) }
      row.extend(piece)
    }

    row.push('"')
  } else {
    row.extend(value)
  }

  row.push(separator)
}
