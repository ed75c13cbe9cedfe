// The first pass, which checks every record and counts each group.
//
// The file is cut into stretches, which are counted on all cores. A line feed may be inside quotes,
// so a core can only guess where its stretch's first record begins. The results are added up in
// order, and a stretch that didn't begin where the one before it ended is counted again.
import cores
import ./block { Block }
import ./groups { Groups, Salt }
import ./source { Header, Source }
import ./syntax { Layout, Lexer, Malformed }

// No result depends on these. Tests use small ones.
pub data Tuning {
  stretch_size: Size where it >= 1 = 8 << 20,
  block_size: Size where it >= 1 = 64 << 10,
}

// Some whole records, which a later pass can read without those before them.
pub data Extent { offset: Size, size: Size, records_before: Size, records: Size }

// The count of a run of records, which is a stretch at first and the whole file in the end.
pub data Census {
  layout: Layout,
  columns: List<Size>,  // the ones that make the groups
  start: Size,
  end: Size,
  records: Size = 0,
  groups: Groups,
  sizes: List<Size> = [],  // by Id
  extents: List<Extent> = [],
}

// What every stretch is counted by.
data Counter { layout: Layout, columns: List<Size>, salt: Salt, tuning: Tuning }

// Counts the groups that these columns make.
pub fn take_census(input: Source, header: Header, columns: [Size], tuning: Tuning) -> Census {
  counter = Counter { layout: header.layout, columns, salt: Salt.random(), tuning }
  stretch_count = (input.size - header.end).ceil_div(tuning.stretch_size)
  cores.fold(
    List.filled_by(stretch_count, k => header.end + k * tuning.stretch_size),
    :in_order,
    counter.empty_census(header.end),
    from => {
      limit = min(from + tuning.stretch_size, input.size)
      (limit, counter.count_from_guess(input, from, limit))
    },
    (edit census, take result) => {
      (limit, guessed) = result
      if guessed is some(stretch) and stretch.start == census.end {
        census.append(stretch)
      } else {
        census.append(counter.count(input, census.end, limit))
      }
    },
  )
}

fn Counter.empty_census(self, start: Size) -> Census {
  Census { layout: @layout, columns: @columns, start, end: start, groups: Groups(@salt) }
}

// Returns none for a stretch that seems malformed, as it may after a wrong guess. If it really is,
// counting it again will say so.
fn Counter.count_from_guess(self, input: Source, from: Size, limit: Size) -> Census? {
  // The window begins a byte early, since a record may begin exactly at `from`.
  start = try likely_record_start(input.read_up_to(from - 1, @tuning.block_size), @layout)
  @count(input, from - 1 + start, limit) catch Malformed(_) { return none }
}

// How many bytes have to be well formed for a guess to be believed.
const evidence_size = 1024

fn likely_record_start(window: [u8], layout: Layout) -> Size? {
  for at, byte in window {
    if byte != '\n' { continue }
    evidence = window[at + 1..].first_items(evidence_size)
    if syntax.first_mistake(evidence, 0, layout) is none { return at + 1 }
  }

  none
}

// Counts the records that begin from `start` up to `limit`. The last may end after it.
fn Counter.count(self, input: Source, start: Size, limit: Size) -> Census {
  var census = @empty_census(start), rows = Block(@layout)
  while census.end < limit {
    at = census.end
    input.load(at, min(@tuning.block_size, limit - at), edit rows)
    if rows.size == 0 {
      var lexer = Lexer.for_record(@layout, at)
      input.load(at, input.end_of_record(at, edit lexer) - at, edit rows)
      if rows.size == 0 { fail input.changed() }
    }

    census.add_block(rows)
  }

  census
}

fn Census.add_block(edit self, rows: Block) {
  for record in 0..rows.records {
    id = @groups.add(rows, record, @columns)
    if id >= @sizes.size { @sizes.grow_to(id + 1, 0) }
    @sizes[id] += 1
  }

  @extents.push(Extent {
    offset: @end,
    size: rows.size,
    records_before: @records,
    records: rows.records,
  })

  @records += rows.records
  @end += rows.size
}

fn Census.append(edit self, next: Census) {
  require next.start == @end

  ids = @groups.absorb(next.groups)
  @sizes.grow_to(@groups.id_limit(), 0)
  for id, size in next.sizes { @sizes[ids[id]] += size }
  for extent in next.extents {
    @extents.push(Extent { ..extent, records_before: @records + extent.records_before })
  }

  @records += next.records
  @end = next.end
}
