// The pass over the file, which checks every record, counts each group and makes the shortlist.
//
// The file is cut into stretches, which are read on all cores. A line feed may be inside quotes,
// so a core can only guess where its stretch's first record begins. The results are added up in
// order, and a stretch that didn't begin where the one before it ended is read again.
import cores
import ./block { Block }
import ./grouping { Grouping, Name }
import ./groups { Groups, Id, Pending, Salt }
import ./numbers
import ./population { Population, has_record }
import ./shortlist { Shortlist }
import ./sieve { Cutoffs }
import ./source { Header, Source }
import ./syntax { Layout, Lexer, Malformed }
import ./tally { Count, Forecast, Stretch, Tally }

part proofs/census

// How much to read for a first look at some part of the file.
const first_window = 4096

type StretchSize = Size where it <= 1 << 31

// No result depends on these. Tests use small ones.
pub data Tuning {
  stretch_size: StretchSize where it >= 1 = 4 << 20,
  block_size: Size where 1 <= it <= block.capacity = block.capacity,
  first_prune: Size = 16 << 10,  // how long the shortlist is when it's first pruned
}

pub data Group { name: Name, size: Size, ceiling: u64 }

// The shortlist and the population know each group by its place in `groups`.
pub type Census {
  pub readonly records: Size,
  pub readonly groups: List<Group>,
  pub readonly shortlist: Shortlist,
  pub readonly population: ProofOnly<Population>,
}
  // The groups are in order of name, and no two have the same.
  claim are_in_name_order(@groups)

  // Every record is counted once, in its own group.
  claim @population.size() == @records and @groups.sum(group => group.size) == @records
  claim every id in @population.groups { id < @groups.size }
  claim every at, group in @groups { group.size == @population.size_of(at) }

  // The shortlist has every record whose number is at or below its group's ceiling.
  claim @population.includes(@shortlist.members)
  claim every record in 1..@records + 1 {
    if @groups.get(@population.group_of(record)) is some(group)
        and @population.number_of(record) <= group.ceiling {
      has_record(@shortlist.members, record)
    }
  }

spec fn are_in_name_order(groups: [Group]) -> Bool {
  every at in 1..groups.size { groups[at - 1].name < groups[at].name }
}

pub spec fn have_high_ceilings(groups: [Group], forecast: Forecast) -> Bool {
  every group in groups {
    forecast.is_high_enough(
      group.ceiling,
      group.size,
      forecast.request.minimums.for_group(group.name),
    )
  }
}

// Whether the shortlist has every record that these cutoffs wouldn't skip.
pub fn Census.covers(self, cutoffs: [Cutoffs]) -> Bool {
  require cutoffs.size == @groups.size
  claim result == every at, group in @groups { cutoffs[at].skip_above <= group.ceiling }

  for at, group in @groups {
    if group.ceiling < cutoffs[at].skip_above { return false }
  }

  true
}

// Lowers each ceiling to where its group begins to skip, and drops the records above it.
pub fn Census.drop_skipped(edit self, cutoffs: [Cutoffs], seed: u64) {
  proved require cutoffs.size == @groups.size and @covers(cutoffs) and seed == @population.seed
  claim @population == old @population
    and @records == old @records
    and @groups.size == old @groups.size
  claim every at, group in @groups {
    group.size == (old @groups)[at].size and group.ceiling == cutoffs[at].skip_above
  }

  for at, edit group in @groups { group.ceiling = cutoffs[at].skip_above }

  @shortlist.retain((group, record) => numbers.of_record(seed, record) <= cutoffs[group].skip_above)
}

pub fn Census.into_groups(take self) -> List<Group> { take @groups }

pub fn Census.into_shortlist(take self) -> Shortlist { take @shortlist }

// How to read the file. The columns are the ones that make the groups.
pub data Survey { header: Header, columns: List<Size>, tuning: Tuning = Tuning {} }

// The cores share one table, which they can read side by side.
locked port Known = Groups { find_all, spell_unknown, add_unknown, id_limit, names }

// A stretch that may have begun at a wrong guess, so its new spellings aren't in the table yet.
data Draft { stretch: Stretch, pending: Pending }

fn Draft.confirm(take self) -> Stretch {
  if not @pending.is_empty() { Known.add_unknown(@pending, edit @stretch.ids) }
  take @stretch
}

pub fn Survey.take_census(self, input: Source, forecast: Forecast) -> Census {
  claim if succeeds { result.population.seed == forecast.request.seed }
  claim if succeeds { have_high_ceilings(result.groups, forecast) }

  by = Grouping(@columns, @header.layout.separator)
  (whole, names) = with Known = Groups(by, Salt.random()) {
    (@count_file(input, forecast), Known.names(0))
  }

  if whole.end != input.size { panic("the stretches go on to the end of the file") }
  merge_by_name(whole, names)
}

fn Survey.count_file(self, input: Source, forecast: Forecast) -> Tally {
  claim if succeeds { result.forecast == forecast }

  (start, stretch_size) = (@header.end, @stretch_size(input))
  cores.fold(
    List.filled_by((input.size - start).ceil_div(stretch_size), k => start + k * stretch_size),
    :in_order,
    Tally(forecast, start, input.size, @tuning.first_prune),
    from => {
      limit = min(from + stretch_size, input.size)
      (limit, input.with_own_handle(own => @read_from_guess(own, from, limit)))
    },
    (edit whole, take result) => {
      (limit, guessed) = take result
      draft = if take guessed is some(found) and found.stretch.start == whole.end {
        found
      } else {
        @read_stretch(input, whole.end, limit, input.size)
      }

      stretch = draft.confirm()
      if forecast.request.minimums.depend_on_names() {
        whole.introduce(Known.names(whole.counts.size))
      }

      whole.add(stretch, Known.id_limit())
    },
  )
}

// A stretch takes memory for each record, so a file that begins with short lines gets small ones.
fn Survey.stretch_size(self, input: Source) -> Size {
  beginning = input.read_up_to(@header.end, first_window)
  line_size = beginning.size / (1 + beginning.count(byte => byte == '\n'))
  min(@tuning.stretch_size, max(line_size, 1) * lines_per_stretch)
}

const lines_per_stretch = 64 << 10

// Puts together the Ids that have the same name.
fn merge_by_name(take whole: Tally, take names: List<Name>) -> Census {
  // A second pass relies on having had the right minimum for each Id.
  require whole.forecast.records is none or every id in 0..whole.counts.size {
    whole.minimums.of(id) == whole.forecast.request.minimums.for_group(names[id])
  }

  claim result.records == whole.records and result.population.seed == whole.population.seed
  claim have_high_ceilings(result.groups, whole.forecast)

  // Each record goes to the group that has its own Id's name.
  claim every at, id in whole.population.groups {
    result.groups[result.population.groups[at]].name == names[id]
  }

  spec (all, counts) = (whole.population, whole.counts)
  ids = counted_ids(whole.counts, names)
  (merged, places) = merge_counts(whole.counts, ids, names)

  records = whole.records
  var kept = whole.into_shortlist()
  spec listed = kept.members
  kept.renumber_groups(places)
  renumbered: ProofOnly<Population> =
    proof_only(Population { seed: all.seed, groups: all.groups.map(id => places.get(id) else 0) })
  prove every id in all.groups { counts[id].size > 0 and ids.has(id) }
  prove every at, group in merged { group.size == renumbered.size_of(at) } by {
    placed_records(at, ids, all.groups, counts, places)
  }

  prove every record in 1..records + 1 {
    if has_record(listed, record) { has_record(kept.members, record) }
  }

  proof population.sizes_add_up(renumbered.groups, merged.map(group => group.size))
  Census { records, groups: merged, shortlist: kept, population: renumbered }
}

// Returns the Ids that have any records, in order of name. That leaves out `unknown`.
fn counted_ids(counts: [Count], names: [Name]) -> List<Id> {
  require counts.size <= names.size
  claim are_the_counted(result, counts) and are_sorted_by_name(result, names)

  var ids = List<Id>()
  for id, count in counts {
    invariant are_the_counted(ids, counts[..id])

    if count.size > 0 { ids.push(Id(id)) }
  }

  ids.sort_by(id => names[id][..])
  ids
}

// Returns a group for each name, and the place among those of each Id's.
fn merge_counts(counts: [Count], ids: [Id], take names: List<Name>) -> (List<Group>, List<Id>) {
  proved require are_the_counted(ids, counts) and are_sorted_by_name(ids, names)
  claim result.1.size == counts.size and are_merged(result.0, result.1, ids, counts, names)
  claim have_counted_ceilings(result.0, counts, names)

  spec given = names
  var merged = List<Group>(), places = List.filled(counts.size, u32(0))
  for done, id in ids {
    // The Ids so far are merged, and the rest still have their names.
    invariant are_merged(merged, places, ids[..done], counts, given)
    invariant every later in done..ids.size { names[ids[later]] == given[ids[later]] }
    invariant if done == 0 {
      merged.size == 0
    } else {
      merged.size > 0 and merged[merged.size - 1].name == given[ids[done - 1]]
    }

    spec before = places
    count = counts[id]
    if edit merged.last() is some(group) and group.name == names[id] {
      group.size += Size(count.size)
      group.ceiling = min(group.ceiling, count.ceiling)
    } else {
      merged.push(Group { name: names[id].take(), size: Size(count.size), ceiling: count.ceiling })
    }

    places[id] = u32(merged.size - 1)
    prove every at in 0..merged.size {
      size_placed(at, ids[..done + 1], places, counts)
        == size_placed(at, ids[..done], before, counts)
          + if at == merged.size - 1 { count.size } else { 0 }
    }
  }

  (merged, places)
}

// Returns none for a stretch that seems malformed, or whose last record seems to go on for another
// stretch. A wrong guess can cause either, and reading it again will settle it.
fn Survey.read_from_guess(self, input: Source, from: Size, limit: Size) -> Draft? {
  start =
    try (@guess_start(input, from, first_window) else @guess_start(input, from, block.capacity))
  horizon = min(limit + max(@tuning.stretch_size, first_window), input.size)
  @read_stretch(input, start, limit, horizon) catch Malformed(_) { return none }
}

fn Survey.guess_start(self, input: Source, from: Size, window_size: Size) -> Size? {
  // The window begins a byte early, since a record may begin exactly at `from`.
  window = input.read_up_to(from - 1, min(window_size, @tuning.block_size))
  from - 1 + try likely_record_start(window, @header.layout)
}

// How many bytes have to be well formed for a guess to be believed.
const evidence_size = 1024

fn likely_record_start(window: [u8], layout: Layout) -> Size? {
  for at, byte in window {
    if byte != '\n' { continue }
    evidence = window[at + 1..].first_items(evidence_size)
    if syntax.first_mistake(evidence, 0, layout) is none { return at + 1 }
  }

  none
}

// Reads the records that begin from `start` up to `limit`. The last is followed as far as
// `horizon`.
fn Survey.read_stretch(self, input: Source, start: Size, limit: Size, horizon: Size) -> Draft {
  var stretch = Stretch { start, end: start }, pending = Pending(), rows = Block(@header.layout)
  while stretch.end < limit {
    at = stretch.end
    input.load(at, min(@tuning.block_size, limit - at), edit rows)
    if rows.size == 0 {
      @add_cut_record(edit stretch, edit pending, input, horizon, edit rows)
      continue
    }

    // The first block shows about how many records there will be.
    if at == start {
      likely = rows.records * ((limit - start) / rows.size) * 17 / 16
      stretch.ids.reserve(likely)
      stretch.starts.reserve(likely)
    }

    add_block(edit stretch, edit pending, rows)
  }

  Draft { stretch, pending }
}

// Adds a record or a blank line that goes past the end of its stretch, or is too long for a block.
fn Survey.add_cut_record(
  self,
  edit stretch: Stretch,
  edit pending: Pending,
  input: Source,
  horizon: Size,
  edit rows: Block,
) {
  (at, layout) = (stretch.end, @header.layout)
  var lexer = Lexer.for_record(layout, at)
  size = input.end_of_record(at, horizon, edit lexer) - at
  if size <= @tuning.block_size {
    input.load(at, size, edit rows)
    if rows.size == 0 { fail input.changed() }
    add_block(edit stretch, edit pending, rows)
    return
  }

  if not lexer.is_blank {
    text = input.read_up_to(at, size)
    input.check_unchanged()  // Otherwise this may not be the text that the lexer checked.
    cells = syntax.cells(text, layout.separator)
    if cells.size != layout.columns { fail input.changed() }
    pending.push(Grouping(@columns, layout.separator).spelling_of(cells))
    stretch.ids.push(groups.unknown)
    stretch.starts.push(u32(at - stretch.start))
  }

  stretch.end += size
}

fn add_block(edit stretch: Stretch, edit pending: Pending, rows: Block) {
  first = stretch.ids.size
  stretch.ids.grow_by(rows.records, groups.unknown)
  if not Known.find_all(rows, edit stretch.ids[first..]) {
    Known.spell_unknown(rows, stretch.ids[first..], edit pending)
  }

  add_starts(edit stretch.starts, rows.starts, stretch.end - stretch.start)
  stretch.end += rows.size
}

simd fn add_starts(edit all: List<u32>, starts: [u16], offset: StretchSize) {
  for start in starts { all.push(u32(offset + start)) }
}
