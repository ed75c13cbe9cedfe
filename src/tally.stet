// Counts each group, and meanwhile shortlists the records that its sieve may want, so that the file
// needn't be read again.
//
// A group's cutoffs aren't known until every group has been counted. So each has a *ceiling*, which
// is a high estimate of where it will begin to skip, and which only falls. Every record whose
// number is at or below its group's ceiling is on the shortlist.
import masks
import ./grouping { Name }
import ./groups { Id }
import ./lanes { lanes_where }
import ./numbers
import ./plan { Request }
import ./population { Population, has_record }
import ./shortlist { Member, Pick, Shortlist }
import ./sieve { Demand, Margin }

part proofs/tally

// What the ceilings are estimated from. Only a second pass knows how many records the file has.
pub data Forecast { request: Request, margin: Margin, records: Size? = none }

// A run of whole records.
pub data Stretch {
  start: Size,
  end: Size,
  ids: List<Id> = [],      // each record's group
  starts: List<u32> = [],  // where each record begins, counted from the stretch's start
}

pub data Count { size: u64 = 0, ceiling: u64 = u64.max_value() }

// `each` stays empty if every group has the same minimum.
pub data MinimumsById { for_all: Size, each: List<Size> = [] }

pub inline fn MinimumsById.of(self, id: Int) -> Size { @each.get(id) else @for_all }

pub type Tally {
  pub readonly forecast: Forecast,
  start: Size,
  pub readonly end: Size,
  file_size: Size,
  pub readonly records: Size = 0,
  pub readonly counts: List<Count> = [],  // by Id
  pub readonly minimums: MinimumsById,
  pub readonly shortlist: Shortlist = Shortlist(),
  prune_at: Size,
  pub readonly population: ProofOnly<Population>,  // the records so far
}
  // Every record so far is counted once, under its own Id.
  claim @population.seed == @forecast.request.seed and @population.size() == @records
  claim every id in @population.groups { id < @counts.size }
  claim every id, count in @counts { count.size == @population.groups.count(other => other == id) }

  // The shortlist has every record that's under its ceiling, and none that isn't in the file.
  claim @population.includes(@shortlist.members) and @shortlist.last_pushed <= @records
  claim has_the_low_records(@shortlist.members, @population, @counts, @records)

  // On a second pass, no ceiling is too low.
  claim @minimums.each.size <= @counts.size
  claim every id, count in @counts {
    @forecast.is_high_enough(count.ceiling, count.size, @minimums.of(id))
  }

// Whether the members have every record up to `last` that's at or below its group's ceiling.
pub spec fn has_the_low_records(
  members: [Member],
  all: Population,
  counts: [Count],
  last: Int,
) -> Bool {
  every record in 1..last + 1 {
    if counts.get(all.group_of(record)) is some(count) and all.number_of(record) <= count.ceiling {
      has_record(members, record)
    }
  }
}

// The records lie from `start` up to `file_size`.
pub fn Tally.new(forecast: Forecast, start: Size, file_size: Size, prune_at: Size) -> Tally {
  claim result.forecast == forecast and result.records == 0 and result.end == start

  nobody: ProofOnly<Population> = proof_only(Population { seed: forecast.request.seed, groups: [] })
  minimums = MinimumsById { for_all: forecast.request.minimums.for_all }
  Tally { forecast, start, end: start, file_size, minimums, prune_at, population: nobody }
}

// Takes the names of the next Ids, before any of their records. It only needs them if the minimums
// depend on names.
pub fn Tally.introduce(edit self, names: [Name]) {
  require @minimums.each.size == @counts.size
  claim @population == old @population and @end == old @end and @forecast == old @forecast

  @minimums.each.append(names.map(name => @forecast.request.minimums.for_group(name)))
  @counts.grow_by(names.size, Count {})
}

// Counts the next stretch, whose Ids are all below `id_limit`.
pub fn Tally.add(edit self, stretch: Stretch, id_limit: Size) {
  require stretch.start == @end
  claim @population.groups == old @population.groups + stretch.ids
  claim @end == stretch.end and @forecast == old @forecast

  (first_record, seed) = (@records + 1, @forecast.request.seed)
  rate = @highest_likely_rate(@records + stretch.ids.size, stretch.end)
  @records += stretch.ids.size
  @population = proof_only(Population { seed, groups: @population.groups + stretch.ids })
  @end = stretch.end
  @counts.grow_to(id_limit, Count {})
  low = count_and_find_low(stretch.ids, first_record, seed, edit @counts)
  spec counted = @counts
  for done, at in low {
    spec next = first_record + (low.get(done) else stretch.ids.size)

    invariant every id, count in @counts {
      count.size == counted[id].size and count.ceiling <= counted[id].ceiling
    }

    invariant @population.includes(@shortlist.members) and @shortlist.last_pushed < next
    invariant has_the_low_records(@shortlist.members, @population, @counts, next - 1)

    minimum = @minimums.of(stretch.ids[at])
    edit count = @counts[stretch.ids[at]]
    count.ceiling = min(count.ceiling, @forecast.ceiling(Size(count.size), minimum, rate))
    @shortlist.push(stretch.ids[at], stretch.pick(at, first_record))
  }

  if @shortlist.size() >= @prune_at { @prune() }
}

pub fn Tally.into_shortlist(take self) -> Shortlist { take @shortlist }

inline fn Stretch.pick(self, at: Size, first_record: Size) -> Pick {
  offset = @start + @starts[at]
  end = if at + 1 < @starts.size { @start + @starts[at + 1] } else { @end }
  Pick { record: first_record + at, offset, size: end - offset }
}

const batch_size = 512

// Adds the records to their groups' sizes, and returns which of them are under their ceilings.
simd fn count_and_find_low(ids: [Id], first: Size, seed: u64, edit counts: [Count]) -> List<Size> {
  claim are_counted(counts, old counts, ids)
  claim lists_the_low(result, ids.size, ids, first, seed, old counts)

  spec before = counts
  var low = List<Size>(), ceilings = [u64(0); batch_size], run = numbers.Run(seed, first)
  for batches in 0..ids.size.ceil_div(batch_size) {
    spec done = min(batches * batch_size, ids.size)

    // The batches so far are counted, and their low records are listed.
    invariant lists_the_low(low, done, ids, first, seed, before)
    invariant are_counted(counts, before, ids[..done])
    invariant run.next.seed == seed and (done == ids.size or run.next.record == first + done)

    start = batches * batch_size
    batch = ids[start..].first_items(batch_size)
    for at, id in batch {
      invariant are_counted(counts, before, ids[..start + at])
      invariant every k in 0..at { ceilings[k] == before[ids[start + k]].ceiling }

      edit count = counts[id]
      count.size += 1
      ceilings[at] = count.ceiling
    }

    for words in 0..batch.size.ceil_div(64) {
      invariant lists_the_low(low, start + min(64 * words, batch.size), ids, first, seed, before)
      invariant run.next.seed == seed and run.next.record == first + start + 64 * words

      at = 64 * words
      found = next_under_ceilings(edit run, ceilings, at)
      count = min(64, batch.size - at)

      add_places(edit low, start + at, found, count)
    }
  }

  low
}

// Draws the next 64 numbers, and returns a mask of those that are under the ceilings from `at` on.
inline fn next_under_ceilings(edit run: numbers.Run, ceilings: [u64; batch_size], at: Size) -> u64 {
  require at + 64 <= batch_size
  spec seed = old run.next.seed
  spec first = old run.next.record
  claim every k in 0..64 {
    has_bit(result, k) == (numbers.published(seed, first + k) <= ceilings[at + k])
  }

  claim run.next.seed == seed and run.next.record == first + 64

  var found = u64(0)
  for row in 0..8 {
    invariant run.next.seed == seed and run.next.record == first + 8 * row
    invariant every k in 0..64 {
      has_bit(found, k) == (k < 8 * row and numbers.published(seed, first + k) <= ceilings[at + k])
    }

    drawn = run.next_eight()
    are_low = lanes_where(k => drawn[k] <= ceilings[at + 8 * row + k])
    found |= u64(are_low) << (8 * row)
  }

  found
}

// Adds `start + k` for each of the mask's first `count` bits that's set.
inline fn add_places(edit places: List<Size>, start: Size, mask: u64, count: Size) {
  proved require count <= 64 and is_rising(places) and every place in places { place < start }
  claim is_rising(places) and has_added(places, old places, start, mask, count)

  spec before = places
  spec var done = 0
  var rest = mask
  while masks.first_set_bit(rest) < count {
    invariant 0 <= done <= count
      and is_rising(places)
      and has_added(places, before, start, mask, done)
    invariant every k in 0..64 { has_bit(rest, k) == (k >= done and has_bit(mask, k)) }

    spec done = masks.first_set_bit(rest) + 1
    places.push(start + masks.first_set_bit(rest))
    rest = masks.clear_first_set_bit(rest)
  }
}

// Drops the records that their ceilings have fallen below.
fn Tally.prune(edit self) {
  claim @population == old @population and @end == old @end and @forecast == old @forecast

  seed = @forecast.request.seed
  @shortlist.retain((id, record) => numbers.of_record(seed, record) <= @counts[id].ceiling)
  @prune_at = max(@prune_at, @shortlist.size() + @shortlist.size() / 4)
}

// If the file has less than this share of the records that its beginning suggests, the ceilings may
// fall too low, which costs a second pass.
const least_share_of_estimate = 0.8

// Returns a high estimate of the share of the file's records that the sample will have, given how
// many there are before `end`.
fn Tally.highest_likely_rate(self, records: Size, end: Size) -> F64 {
  estimate = F64(records) * F64(@file_size - @start) / F64(max(end - @start, 1))
  least = max(F64(records), least_share_of_estimate * estimate)
  F64(@forecast.request.sample_size) / max(least, 1.0)
}

// Returns a ceiling for a group that has this many records so far.
inline fn Forecast.ceiling(self, size: Size, minimum: Size, rate: F64) -> u64 {
  claim @is_high_enough(result, size, minimum)

  if @records is some(known) {
    @sure_ceiling(size, minimum, known)
  } else {
    @likely_ceiling(size, minimum, rate)
  }
}

// Whether the ceiling will do for a group that ends up with at least this size. Nothing is promised
// until the number of records is known.
pub spec fn Forecast.is_high_enough(self, ceiling: u64, size: Int, minimum: Int) -> Bool {
  known = @records else return true
  every demand: Demand {
    every margin: Margin {
      if demand.size >= size
          and margin <= @margin
          and plan.is_within(@request, demand, minimum, known) {
        demand.cutoffs(margin).skip_above <= ceiling
      }
    }
  }
}

// A second pass has no third to fall back on, so it works in whole numbers, which can be proved.
fn Forecast.sure_ceiling(self, size: Size, minimum: Size, records: Size) -> u64 {
  proved require @records == records
  claim never panics
  claim @is_high_enough(result, size, minimum)

  if size == 0 or records == 0 { return u64.max_value() }
  share = (i128(size) * @request.sample_size + records - 1) / records
  wanted = min(max(share + 1, minimum) + @request.reserves, size)
  prove every demand: Demand {
    if demand.size >= size and plan.is_within(@request, demand, minimum, records) {
      (demand.quota + demand.reserves) * size <= wanted * demand.size
    }
  } by {
    wants_no_more(demand, size, share, minimum, @request, records)
  }

  sieve.highest_cutoff(size, Size(wanted), @margin)
}

// A sample that seems this much larger than the file will almost surely be refused, so it isn't
// worth shortlisting every record for.
const hopeless_rate = 2.0

// Returns a ceiling that's meant to do if the sample takes at most this share of the file. Floats
// are faster, and on a first pass a ceiling that's too low only costs a second.
inline fn Forecast.likely_ceiling(self, size: Size, minimum: Size, rate: F64) -> u64 {
  if @request.sample_size == 0 or rate > hopeless_rate { return 0 }
  (margin, rounding) = (F64(@margin), 1.000_000_001)

  // A floor that's above the sample's size will be refused, so it isn't worth shortlisting for.
  quota = max(F64(size) * rate + 1.0, F64(min(minimum, @request.sample_size)))
  wanted = quota + F64(@request.reserves)
  share = (wanted + margin * (wanted.sqrt() + 1.0 + margin)) * rounding / F64(size)
  top = (share * F64(1 << 56)).to_int(0, (1 << 56) - 1) else return u64.max_value()
  (u64(top) << 8) | 0xff
}
