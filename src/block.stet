// Finds the cells of a block of CSV, 64 bytes at a time. Each kind of byte that matters becomes a
// mask with a bit for each position, and the rules of syntax.stet become arithmetic on the masks.
import masks
import ./syntax { Layout }

// The spare bytes after a block's text, which let a whole vector be loaded from anywhere in it.
pub const padding = 64

// A block is reused for one read after another.
pub type Block {
  pub readonly layout: Layout,
  pub readonly bytes: List<u8> = [],

  // These leave out a last record that's cut short.
  pub readonly records: Size = 0,
  pub readonly size: Size = 0,

  // Cell i, counting through all the records, ends just before `bounds[i + 1]`, where its separator
  // or line feed is. Blank lines have no bounds, so they lie at the front of the next cell.
  pub readonly bounds: List<Size> = [0],
}

pub fn Block.new(layout: Layout) -> Block { Block { layout } }

// Has `fill` supply `size` bytes that begin with a record, and finds their cells. Fails if they're
// malformed, using `offset` to say where.
pub inline fn Block.load<E>(edit self, offset: Size, size: Size, fill: fn(edit [u8]) fails E) {
  @bytes.grow_to(size + padding, 0)
  fill(edit @bytes[..size])
  @index(offset, size)
}

fn Block.index(edit self, offset: Size, size: Size) {
  found = find_bounds(@bytes, size, @layout.separator, edit @bounds)
  if found.has_mistake or not @has_even_records(found) {
    fail syntax.first_mistake(@bytes[..size], offset, @layout)
      else panic("the two readers of CSV agree on what's malformed")
  }

  @records = found.records
  @size = found.whole_size
}

// Whether the cells that end records are exactly those in the last column.
fn Block.has_even_records(self, found: Found) -> Bool {
  columns = @layout.columns
  if found.cells / columns != found.records { return false }
  for record in 0..found.records {
    if @bytes[@bounds[(record + 1) * columns] - 1] != '\n' { return false }
  }

  true
}

// Returns a record's cells from one column up to another, as `syntax.cells` would, but with any
// blank lines that come before the first column.
pub fn Block.cells(self, record: Size, start: Size, end: Size) -> [u8] {
  require record < @records, start <= end <= @layout.columns

  first = record * @layout.columns
  @bytes[@bounds[first + start]..@bounds[first + end]]
}

// A range of a block's bytes.
pub data Span { start: Size, end: Size }

// Returns where a record is, without its line ending.
pub fn Block.record(self, record: Size) -> Span {
  require record < @records

  @trimmed(record * @layout.columns, (record + 1) * @layout.columns)
}

// Returns where a cell is, without the quotes around it. A quote inside it is still doubled, so two
// cells have the same value exactly when they have the same bytes here.
pub inline fn Block.cell(self, record: Size, column: Size) -> Span {
  require record < @records, column < @layout.columns

  at = record * @layout.columns + column
  span = @trimmed(at, at + 1)
  quote = Int(@bytes[span.start] == '"')
  Span { start: span.start + quote, end: span.end - quote }
}

// Returns the bytes between two bounds, without the blank lines before or the line ending after.
inline fn Block.trimmed(self, first: Size, last: Size) -> Span {
  var start = @bounds[first], end: Size = @bounds[last] - 1
  while start < end and @bytes[start] is '\n' | '\r' { start += 1 }
  if start < end and @bytes[end - 1] == '\r' { end -= 1 }
  Span { start, end }
}

data Found { cells: Size, records: Size, whole_size: Size, has_mistake: Bool }

simd fn find_bounds(bytes: [u8], size: Size, separator: u8, edit bounds: List<Size>) -> Found {
  require size + padding <= bytes.size

  var cells: Size = 0, records: Size = 0, whole_size: Size = 0, mistakes = u64(0)

  // These are the masks of the 64 bytes before. The text begins as if after a line feed.
  var last_quoted = u64(0), last_closes = u64(0), last_returns = u64(0), last_blank_returns = u64(0)
  var last_line_ends = u64(1) << 63, last_cell_ends = u64(1) << 63

  for at in 0..size by 64 {
    chunk = bytes[at..at + 64]
    present = if size - at >= 64 { u64.max_value() } else { (u64(1) << (size - at)) - 1 }
    quotes = positions_of('"', chunk) & present

    // This has each opening quote and the bytes after it. A doubled quote closes and opens again.
    quoted = running_parity(quotes) ^ (u64(0) -% (last_quoted >> 63))
    unquoted = present & ~quoted
    closes = quotes & unquoted
    returns = positions_of('\r', chunk) & unquoted
    line_ends = positions_of('\n', chunk) & unquoted
    cell_ends = line_ends | (positions_of(separator, chunk) & unquoted)

    after_close = following(closes, last_closes)
    mistakes |= quotes & quoted & ~(following(cell_ends, last_cell_ends) | after_close)
    mistakes |= after_close & present & ~(cell_ends | returns | quotes)
    mistakes |= following(returns, last_returns) & present & ~line_ends

    line_starts = following(line_ends, last_line_ends)
    blank_returns = returns & line_starts
    blank_ends = line_ends & (line_starts | following(blank_returns, last_blank_returns))

    records += (line_ends & ~blank_ends).count_ones()
    whole_size = if line_ends == 0 { whole_size } else { at + 64 - line_ends.leading_zeros() }
    if bounds.size < cells + 65 { bounds.grow_to(2 * cells + 65, 0) }
    cells += write_bounds(cell_ends & ~blank_ends, at, edit bounds[cells + 1..cells + 65])

    (last_quoted, last_closes, last_returns) = (quoted, closes, returns)
    (last_line_ends, last_cell_ends, last_blank_returns) = (line_ends, cell_ends, blank_returns)
  }

  Found { cells, records, whole_size, has_mistake: mistakes != 0 }
}

inline fn positions_of(byte: u8, chunk: [u8]) -> u64 {
  require chunk.size == 64

  masks.bitmask_x64(k => chunk[k] == byte)
}

// Returns the positions just after those in `mask`, given the same mask for the 64 bytes before.
inline fn following(mask: u64, previous: u64) -> u64 { (mask <<% 1) | (previous >> 63) }

// Sets each bit that has an odd number of the mask's bits at or below it.
inline fn running_parity(mask: u64) -> u64 {
  var parity = mask
  for step in 0..6 { parity ^= parity <<% (1 << step) }
  parity
}

// Writes the position after each of the mask's bits, and returns how many there are. It writes a
// fixed number at a time, past the last if need be, because that loop is easier to predict.
inline fn write_bounds(mask: u64, base: Size, edit out: [Size]) -> Size {
  require out.size == 64

  var rest = mask
  for first in 0..64 by 8 {
    for k in 0..8 {
      out[first + k] = base + masks.first_set_bit(rest) + 1
      rest = masks.clear_first_set_bit(rest)
    }

    if rest == 0 { break }
  }

  mask.count_ones()
}
