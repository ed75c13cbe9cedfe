// The pass over the file, which checks every record, counts each group and makes the shortlist.
//
// The file is cut into stretches, which are counted on all cores. A line feed may be inside quotes,
// so a core can only guess where its stretch's first record begins. The results are added up in
// order, and a stretch that didn't begin where the one before it ended is counted again.
import cores
import ./block { Block }
import ./groups { Groups, Salt }
import ./shortlist { Shortlist }
import ./sieve { Cutoffs }
import ./source { Header, Source }
import ./syntax { Layout, Lexer, Malformed }
import ./tally { Forecast, Stretch, Tally }

// No result depends on these. Tests use small ones.
pub data Tuning {
  stretch_size: Size where 1 <= it <= 1 << 31 = 4 << 20,
  block_size: Size where it >= 1 = 64 << 10,
  first_prune: Size = 16 << 10,  // how long the shortlist is when it's first pruned
}

// All of a group's records whose numbers are at or below its ceiling are on the shortlist.
pub data Group { name: List<List<u8>>, size: Size, ceiling: u64 }

pub data Census {
  records: Size,
  groups: List<Group>,   // in order of name
  shortlist: Shortlist,  // It knows each group by its place in that order.
}

// Whether the shortlist has every record that these cutoffs wouldn't skip.
pub fn Census.covers(self, cutoffs: [Cutoffs]) -> Bool {
  for at, group in @groups {
    if group.ceiling < cutoffs[at].skip_above { return false }
  }

  true
}

// How to read the file. The columns are the ones that make the groups.
pub data Survey { header: Header, columns: List<Size>, tuning: Tuning = Tuning {} }

pub fn Survey.take_census(self, input: Source, forecast: Forecast) -> Census {
  (start, tuning) = (@header.end, @tuning)
  counter = Counter { layout: @header.layout, columns: @columns, salt: Salt.random(), tuning }
  stretch_count = (input.size - start).ceil_div(tuning.stretch_size)
  empty = Tally { forecast, start, end: start, file_size: input.size, prune_at: tuning.first_prune }
  (known, whole) = cores.fold(
    List.filled_by(stretch_count, k => start + k * tuning.stretch_size),
    :in_order,
    (Groups(counter.salt), empty),
    from => {
      limit = min(from + tuning.stretch_size, input.size)
      (limit, counter.count_from_guess(input, from, limit))
    },
    (edit total, take result) => {
      (limit, guessed) = take result
      var counted = if take guessed is some(found) and found.stretch.start == total.1.end {
        found
      } else {
        counter.count(input, total.1.end, limit)
      }

      ids = total.0.absorb(counted.groups)
      for edit id in counted.stretch.ids { id = u32(ids[id]) }
      total.1.add(counted.stretch, total.0.id_limit())
    },
  )

  by_name(known, whole)
}

fn by_name(known: Groups, take whole: Tally) -> Census {
  var named = List<(List<List<u8>>, groups.Id)>()
  for id, count in whole.counts {
    if count.size > 0 { named.push((known.name(id), id)) }
  }

  named.sort_with((a, b) => a.0 < b.0)
  var found = List<Group>(), places = List.filled(whole.counts.size, u32(0))
  for (name, id) in take named {
    places[id] = u32(found.size)
    found.push(Group { name, size: whole.counts[id].size, ceiling: whole.counts[id].ceiling })
  }

  whole.shortlist.renumber_groups(places)
  Census { records: whole.records, groups: found, shortlist: take whole.shortlist }
}

// What every stretch is counted by.
data Counter { layout: Layout, columns: List<Size>, salt: Salt, tuning: Tuning }

// A stretch, and the table that its Ids are from.
data Counted { stretch: Stretch, groups: Groups }

// Returns none for a stretch that seems malformed, as it may after a wrong guess. If it really is,
// counting it again will say so.
fn Counter.count_from_guess(self, input: Source, from: Size, limit: Size) -> Counted? {
  // The window begins a byte early, since a record may begin exactly at `from`.
  start = try likely_record_start(input.read_up_to(from - 1, @tuning.block_size), @layout)
  @count(input, from - 1 + start, limit) catch Malformed(_) { return none }
}

// How many bytes have to be well formed for a guess to be believed.
const evidence_size = 1024

fn likely_record_start(window: [u8], layout: Layout) -> Size? {
  for at, byte in window {
    if byte != '\n' { continue }
    evidence = window[at + 1..].first_items(evidence_size)
    if syntax.first_mistake(evidence, 0, layout) is none { return at + 1 }
  }

  none
}

// Counts the records that begin from `start` up to `limit`. The last may end after it.
fn Counter.count(self, input: Source, start: Size, limit: Size) -> Counted {
  var stretch = Stretch { start, end: start }, found = Groups(@salt), rows = Block(@layout)
  while stretch.end < limit {
    at = stretch.end
    input.load(at, min(@tuning.block_size, limit - at), edit rows)
    if rows.size == 0 {
      var lexer = Lexer.for_record(@layout, at)
      input.load(at, input.end_of_record(at, edit lexer) - at, edit rows)
      if rows.size == 0 { fail input.changed() }
    }

    for record in 0..rows.records {
      stretch.ids.push(u32(found.add(rows, record, @columns)))
      stretch.starts.push(u32(at - start + rows.record(record).start))
    }

    stretch.end += rows.size
  }

  Counted { stretch, groups: found }
}
