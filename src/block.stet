// Finds the cells of a block of CSV. Each kind of byte that matters becomes a mask with a bit for
// each position, and the rules of syntax.stet become arithmetic on the masks. A word covers
// a *chunk* of 64 bytes, and a vector of eight words covers a *page*.
import masks
import ./lanes { Lane, Lanes, lanes, lanes_where }
import ./syntax { Layout }

const chunk_size = 64
const page_size = 8 * chunk_size

// The most text that a block holds, which lets a position fit in 16 bits.
pub const capacity = 63 << 10
pub type BlockSize = Size where it <= capacity

// There's room to load or store a whole vector at any 16-bit index.
const room = (1 << 16) + 2048

// A block is reused for one read after another.
pub type Block {
  pub readonly layout: Layout,
  pub readonly bytes: Box<[u8; room]> = Box.of([0; room]),

  // Cell i, counting through all the records, ends just before `bounds[i + 1]`, where its separator
  // or line feed is. Blank lines have no bounds, so they lie at the front of the next cell.
  pub readonly bounds: Box<[u16; room]> = Box.of([0; room]),

  // These leave out a last record that's cut short.
  pub readonly records: BlockSize = 0,
  pub readonly starts: List<u16> = [],  // each record's first bound
  pub readonly size: BlockSize = 0,
}

pub fn Block.new(layout: Layout) -> Block { Block { layout } }

// Has `fill` supply `size` bytes that begin with a record, and finds their cells. Fails if they're
// malformed, using `offset` to say where.
pub inline fn Block.load<E>(edit self, offset: Size, size: BlockSize, fill: fn(edit [u8]) fails E) {
  fill(edit @bytes[..size])
  @index(offset, size)
}

fn Block.index(edit self, offset: Size, size: BlockSize) {
  found = find_bounds(@bytes, size, @layout.separator, edit @bounds)
  if found.has_mistake or not @find_starts(found) {
    fail syntax.first_mistake(@bytes[..size], offset, @layout)
      else panic("the two readers of CSV agree on what's malformed")
  }

  @records = found.records
  @size = @after_blank_lines(@bounds[found.records * @layout.columns], size)
}

// Returns false unless the cells that end records are exactly those in the last column.
fn Block.find_starts(edit self, found: Found) -> Bool {
  if found.cells / @layout.columns != found.records { return false }
  @starts.grow_to(found.records, 0)
  @starts.truncate(found.records)
  found.records == 0 or follow_records(@bytes, @bounds, BlockSize(@layout.columns), edit @starts)
}

fn follow_records(
  bytes: [u8; room],
  bounds: [u16; room],
  columns: BlockSize,
  edit starts: [u16],
) -> Bool {
  var cell: Int = 0, bound = u16(0)
  for edit start in starts {
    start = bound
    cell += columns
    bound = bounds[cell]
    if bytes[Int(bound) - 1] != '\n' { return false }
  }

  true
}

fn Block.after_blank_lines(self, start: Size, size: BlockSize) -> BlockSize {
  end = @bytes[..size].skip(start, syntax.line_breaks)
  if end > start and @bytes[end - 1] == '\r' { end - 1 } else { end }
}

// Returns a record's cells from one column up to another, as `syntax.cells` would, but with any
// blank lines that come before the first column.
pub fn Block.cells(self, record: Size, start: Size, end: Size) -> [u8] {
  require record < @records, start <= end <= @layout.columns

  first = record * @layout.columns
  @bytes[@bounds[first + start]..@bounds[first + end]]
}

data Found { cells: BlockSize, records: BlockSize, has_mistake: Bool }

// A page goes through four steps, each this many pages behind the one before. They use different
// parts of the processor, so they overlap, and none loads what has only just been stored in pieces.
const lag = 2

// The steps hand their results on in rings.
const ring_size = 4
type Turn = Size where it < ring_size

simd fn find_bounds(
  bytes: [u8; room],
  size: BlockSize,
  separator: u8,
  edit bounds: [u16; room],
) -> Found {
  var marks = Marks {}, ends = [CellEnds {}; ring_size], rules = Rules {}, cells: BlockSize = 0
  var end_masks = [no_bits; ring_size]
  pages = size.ceil_div(page_size)
  for step in 0..pages + 3 * lag {
    if step < pages {
      marks.find(step % ring_size, bytes[step * page_size..][..page_size], separator)
    }

    if Size.of(step - lag) is some(page) and page < pages {
      end_masks[page % ring_size] = rules.apply(marks, page % ring_size, size - page * page_size)
    }

    if Size.of(step - 2 * lag) is some(page) and page < pages {
      ends[page % ring_size].locate(end_masks[page % ring_size], page * page_size)
    }

    if Size.of(step - 3 * lag) is some(page) {
      ends[page % ring_size].write(page * page_size, edit bounds, edit cells)
    }
  }

  Found {
    cells,
    records: BlockSize(rules.records.sum()),
    has_mistake: rules.mistakes.any(word => word != 0),
  }
}

const no_bits: Lanes = [0; 8]

// Where the last few pages have each of the bytes that matter.
data Marks {
  quotes: [u64; 8 * ring_size] = [0; 8 * ring_size],
  returns: [u64; 8 * ring_size] = [0; 8 * ring_size],
  feeds: [u64; 8 * ring_size] = [0; 8 * ring_size],
  separators: [u64; 8 * ring_size] = [0; 8 * ring_size],
}

inline fn Marks.find(edit self, turn: Turn, text: [u8], separator: u8) {
  require text.size == page_size

  for k in 0..8 {
    chunk = text[k * chunk_size..][..chunk_size]
    @quotes[8 * turn + k] = masks.bitmask_x64(at => chunk[at] == '"')
    @returns[8 * turn + k] = masks.bitmask_x64(at => chunk[at] == '\r')
    @feeds[8 * turn + k] = masks.bitmask_x64(at => chunk[at] == '\n')
    @separators[8 * turn + k] = masks.bitmask_x64(at => chunk[at] == separator)
  }
}

// What's known after some pages. The text begins as if after a line feed.
data Rules {
  records: Lanes = no_bits,  // a count in each lane
  mistakes: Lanes = no_bits,

  // These are the last page's masks.
  quoted: Lanes = no_bits,
  closes: Lanes = no_bits,
  returns: Lanes = no_bits,
  blank_returns: Lanes = no_bits,
  line_ends: Lanes = [1 << 63; 8],
  cell_ends: Lanes = [1 << 63; 8],
}

// Checks the next page, of which at most `size` bytes are text, and returns where its cells end.
inline fn Rules.apply(edit self, marks: Marks, turn: Turn, size: Size) -> Lanes {
  present = if size >= page_size { [u64.max_value(); 8] } else { first_bits(size) }

  // This has each opening quote and the bytes after it. A doubled quote closes and opens again.
  quotes = lanes(k => marks.quotes[8 * turn + k])
  quoted = running_parity(quotes, @quoted)
  closes = lanes(k => quotes[k] & ~quoted[k])
  returns = lanes(k => marks.returns[8 * turn + k] & ~quoted[k])
  line_ends = lanes(k => marks.feeds[8 * turn + k] & ~quoted[k])
  cell_ends = lanes(k => line_ends[k] | (marks.separators[8 * turn + k] & ~quoted[k]))

  cell_starts = following(cell_ends, @cell_ends)
  after_close = following(closes, @closes)
  after_return = following(returns, @returns)
  for k in 0..8 {
    bare_quotes = quotes[k] & quoted[k] & ~(cell_starts[k] | after_close[k])
    text_after_quotes = after_close[k] & ~(cell_ends[k] | returns[k] | quotes[k])
    bare_returns = after_return[k] & ~line_ends[k]
    @mistakes[k] |= (bare_quotes | text_after_quotes | bare_returns) & present[k]
  }

  line_starts = following(line_ends, @line_ends)
  blank_returns = lanes(k => returns[k] & line_starts[k])
  after_blank_return = following(blank_returns, @blank_returns)
  counted = lanes(k => present[k] & ~(line_ends[k] & (line_starts[k] | after_blank_return[k])))
  for k in 0..8 { @records[k] += u64((line_ends[k] & counted[k]).count_ones()) }

  (@quoted, @closes, @returns) = (quoted, closes, returns)
  (@blank_returns, @line_ends, @cell_ends) = (blank_returns, line_ends, cell_ends)
  lanes(k => cell_ends[k] & counted[k])
}

inline fn first_bits(count: Size) -> Lanes {
  lanes(k => {
    own = (count - 64 * k).clamp(0, 64)
    if own == 64 { u64.max_value() } else { (u64(1) << own) - 1 }
  })
}

// Returns the positions just after those in `mask`, given the same mask for the page before.
inline fn following(mask: Lanes, previous: Lanes) -> Lanes {
  before = lanes(k => if k == 0 { previous[7] } else { mask[k - 1] })
  lanes(k => (mask[k] <<% 1) | (before[k] >> 63))
}

// Sets each bit that has an odd number of the mask's bits at or below it, carrying on from the
// result for the page before.
inline fn running_parity(mask: Lanes, previous: Lanes) -> Lanes {
  var within = mask
  for step in 0..6 { within = lanes(k => within[k] ^ (within[k] <<% (1 << step))) }

  // The top bit of each lane of `across` is the parity of the lanes before it.
  var across = lanes(k => if k == 0 { previous[7] } else { within[k - 1] })
  across = with_earlier_lanes(with_earlier_lanes(with_earlier_lanes(across, 1), 2), 4)
  lanes(k => within[k] ^ (u64(0) -% (across[k] >> 63)))
}

inline fn with_earlier_lanes(row: Lanes, distance: Lane) -> Lanes {
  earlier = lanes(k => if k < distance { 0 } else { row[k - distance] })
  lanes(k => row[k] ^ earlier[k])
}

// The bounds of a page's cells. The first 16 in each chunk are found side by side.
data CellEnds {
  first: [u16; 64] = [0; 64],   // 8 for each chunk, whether or not it has that many
  second: [u16; 64] = [0; 64],  // the next 8, if the page is crowded
  others: Lanes = no_bits,      // a mask of the rest, if it is
  counts: [u8; 8] = [0; 8],
  is_crowded: Bool = false,  // whether any chunk has more than 8
}

inline fn CellEnds.locate(edit self, mask: Lanes, start: BlockSize) {
  var rest = mask
  counts = lanes(k => u64(mask[k].count_ones()))
  for k in 0..8 { @counts[k] = u8(counts[k]) }
  @is_crowded = lanes_where(k => counts[k] > 8) != 0
  @first = take_eight(edit rest, start)
  if @is_crowded {
    @second = take_eight(edit rest, start)
    @others = rest
  }
}

// Clears each lane's eight lowest bits, and returns the positions after them.
//
// Subtracting 1 from a word sets the bits below its lowest and clears that one, so its count of
// ones goes up by that bit's position less one. The counts from before are taken off all eight at
// once.
inline fn take_eight(edit rest: Lanes, start: BlockSize) -> [u16; 64] {
  var counts = lanes(k => u64(rest[k].count_ones())), packed = no_bits
  for _ in 0..8 {
    for k in 0..8 {
      below = rest[k] -% 1
      packed[k] = (packed[k] >> 8) | (u64(below.count_ones()) <<% 56)
      rest[k] &= below
    }
  }

  var spread = [u8(0); 64], bytes = [u8(0); 64]
  for k in 0..8 { bytes.store_le64(8 * k, counts[k]) }
  for k in 0..64 { spread[k] = bytes[k / 8 * 8] }
  for k in 0..8 {
    bytes.store_le64(8 * k, packed[k] +% 0x0908_0706_0504_0302 -% spread.load_le64(8 * k))
  }

  var positions = [u16(0); 64]
  for k in 0..64 {
    positions[k] = u16(start) + u16(k / 8 * chunk_size) + u16(bytes[k])
  }

  positions
}

// Adds the bounds of the page at `start`. It writes past each chunk's last, and the next chunk's
// then replace those.
inline fn CellEnds.write(self, start: BlockSize, edit bounds: [u16; room], edit cells: BlockSize) {
  var count: Int = cells
  if not @is_crowded {
    for chunk in 0..8 {
      bounds[count + 1..count + 9].copy_from(@first[8 * chunk..8 * chunk + 8])
      count += @counts[chunk]
    }
  } else {
    for chunk in 0..8 {
      bounds[count + 1..count + 9].copy_from(@first[8 * chunk..8 * chunk + 8])
      bounds[count + 9..count + 17].copy_from(@second[8 * chunk..8 * chunk + 8])
      var rest = @others[chunk], at = count + 16
      while rest != 0 {
        at += 1
        bounds[at] = u16(start + chunk * chunk_size + masks.first_set_bit(rest) + 1)
        rest = masks.clear_first_set_bit(rest)
      }

      count += @counts[chunk]
    }
  }

  cells = count
}
