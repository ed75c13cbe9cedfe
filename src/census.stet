// The pass over the file, which checks every record, counts each group and makes the shortlist.
//
// The file is cut into stretches, which are read on all cores. A line feed may be inside quotes,
// so a core can only guess where its stretch's first record begins. The results are added up in
// order, and a stretch that didn't begin where the one before it ended is read again.
import cores
import ./block { Block }
import ./grouping { Grouping, Name }
import ./groups { Groups, Id, Salt }
import ./shortlist { Shortlist }
import ./sieve { Cutoffs }
import ./source { Header, Source }
import ./syntax { Layout, Lexer, Malformed }
import ./tally { Forecast, Stretch, Tally }

// How much to read for a first look at some part of the file.
const first_window = 4096

type StretchSize = Size where it <= 1 << 31

// No result depends on these. Tests use small ones.
pub data Tuning {
  stretch_size: StretchSize where it >= 1 = 4 << 20,
  block_size: Size where 1 <= it <= block.capacity = block.capacity,
  first_prune: Size = 16 << 10,  // how long the shortlist is when it's first pruned
}

// All of a group's records whose numbers are at or below its ceiling are on the shortlist.
pub data Group { name: Name, size: Size, ceiling: u64 }

pub data Census {
  records: Size,
  groups: List<Group>,   // in order of name
  shortlist: Shortlist,  // It knows each group by its place in that order.
}

// Whether the shortlist has every record that these cutoffs wouldn't skip.
pub fn Census.covers(self, cutoffs: [Cutoffs]) -> Bool {
  for at, group in @groups {
    if group.ceiling < cutoffs[at].skip_above { return false }
  }

  true
}

// How to read the file. The columns are the ones that make the groups.
pub data Survey { header: Header, columns: List<Size>, tuning: Tuning = Tuning {} }

// The cores share one table. Nearly every block only reads it, and those can do so side by side.
locked port Known = Groups { find_all, add_unknown, add, id_limit, names }

pub fn Survey.take_census(self, input: Source, forecast: Forecast) -> Census {
  by = Grouping(@columns, @header.layout.separator)
  (whole, names) = with Known = Groups(by, Salt.random()) {
    (@count_file(input, forecast), Known.names())
  }

  merge_by_name(whole, names)
}

fn Survey.count_file(self, input: Source, forecast: Forecast) -> Tally {
  (start, stretch_size) = (@header.end, @stretch_size(input))
  cores.fold(
    List.filled_by((input.size - start).ceil_div(stretch_size), k => start + k * stretch_size),
    :in_order,
    Tally(forecast, start, input.size, @tuning.first_prune),
    from => {
      limit = min(from + stretch_size, input.size)
      (limit, input.with_own_handle(own => @read_from_guess(own, from, limit)))
    },
    (edit whole, take result) => {
      (limit, guessed) = take result
      stretch = if take guessed is some(found) and found.start == whole.end {
        found
      } else {
        @read_stretch(input, whole.end, limit)
      }

      whole.add(stretch, Known.id_limit())
    },
  )
}

// A stretch takes memory for each record, so a file that begins with short lines gets small ones.
fn Survey.stretch_size(self, input: Source) -> Size {
  beginning = input.read_up_to(@header.end, first_window)
  line_size = beginning.size / (1 + beginning.count(byte => byte == '\n'))
  min(@tuning.stretch_size, max(line_size, 1) * lines_per_stretch)
}

const lines_per_stretch = 64 << 10

fn merge_by_name(take whole: Tally, take names: List<Name>) -> Census {
  var ids = List<Id>()
  for id, count in whole.counts {
    if count.size > 0 { ids.push(Id(id)) }  // A wrong guess may have added one that's never seen.
  }

  ids.sort_by(id => names[id][..])
  var merged = List<Group>(), places = List.filled(whole.counts.size, u32(0))
  for id in ids {
    count = whole.counts[id]
    if edit merged.last() is some(group) and group.name == names[id] {
      group.size += Size(count.size)
      group.ceiling = min(group.ceiling, count.ceiling)
    } else {
      merged.push(Group { name: names[id].take(), size: Size(count.size), ceiling: count.ceiling })
    }

    places[id] = u32(merged.size - 1)
  }

  records = whole.records
  var kept = whole.into_shortlist()
  kept.renumber_groups(places)
  Census { records, groups: merged, shortlist: kept }
}

// Returns none for a stretch that seems malformed, as it may after a wrong guess. If it really is,
// reading it again will say so.
fn Survey.read_from_guess(self, input: Source, from: Size, limit: Size) -> Stretch? {
  start =
    try (@guess_start(input, from, first_window) else @guess_start(input, from, block.capacity))
  @read_stretch(input, start, limit) catch Malformed(_) { return none }
}

fn Survey.guess_start(self, input: Source, from: Size, window_size: Size) -> Size? {
  // The window begins a byte early, since a record may begin exactly at `from`.
  window = input.read_up_to(from - 1, min(window_size, @tuning.block_size))
  from - 1 + try likely_record_start(window, @header.layout)
}

// How many bytes have to be well formed for a guess to be believed.
const evidence_size = 1024

fn likely_record_start(window: [u8], layout: Layout) -> Size? {
  for at, byte in window {
    if byte != '\n' { continue }
    evidence = window[at + 1..].first_items(evidence_size)
    if syntax.first_mistake(evidence, 0, layout) is none { return at + 1 }
  }

  none
}

// Reads the records that begin from `start` up to `limit`. The last may end after it.
fn Survey.read_stretch(self, input: Source, start: Size, limit: Size) -> Stretch {
  var stretch = Stretch { start, end: start }, rows = Block(@header.layout)
  while stretch.end < limit {
    at = stretch.end
    input.load(at, min(@tuning.block_size, limit - at), edit rows)
    if rows.size == 0 {
      @add_cut_record(edit stretch, input, edit rows)
      continue
    }

    // The first block shows about how many records there will be.
    if at == start {
      likely = rows.records * ((limit - start) / rows.size) * 17 / 16
      stretch.ids.reserve(likely)
      stretch.starts.reserve(likely)
    }

    add_block(edit stretch, rows)
  }

  stretch
}

// Adds a record or a blank line that goes past the end of its stretch, or is too long for a block.
fn Survey.add_cut_record(self, edit stretch: Stretch, input: Source, edit rows: Block) {
  (at, layout) = (stretch.end, @header.layout)
  var lexer = Lexer.for_record(layout, at)
  size = input.end_of_record(at, edit lexer) - at
  if size <= @tuning.block_size {
    input.load(at, size, edit rows)
    if rows.size == 0 { fail input.changed() }
    add_block(edit stretch, rows)
    return
  }

  if not lexer.is_blank {
    text = input.read_up_to(at, size)
    input.check_unchanged()  // Otherwise this may not be the text that the lexer checked.
    cells = syntax.cells(text, layout.separator)
    if cells.size != layout.columns { fail input.changed() }
    stretch.ids.push(Known.add(Grouping(@columns, layout.separator).spelling_of(cells)))
    stretch.starts.push(u32(at - stretch.start))
  }

  stretch.end += size
}

fn add_block(edit stretch: Stretch, rows: Block) {
  first = stretch.ids.size
  stretch.ids.grow_by(rows.records, groups.unknown)
  if not Known.find_all(rows, edit stretch.ids[first..]) {
    Known.add_unknown(rows, edit stretch.ids[first..])
  }

  add_starts(edit stretch.starts, rows.starts, stretch.end - stretch.start)
  stretch.end += rows.size
}

simd fn add_starts(edit all: List<u32>, starts: [u16], offset: StretchSize) {
  for start in starts { all.push(u32(offset + start)) }
}
