// Counts each group, and meanwhile shortlists the records that its sieve may want, so that the file
// needn't be read again.
//
// A group's cutoffs aren't known until every group has been counted. So each has a *ceiling*, which
// is a high estimate of where it will begin to skip, and which only falls. Every record whose
// number is at or below its group's ceiling is on the shortlist.
import masks
import ./groups { Id }
import ./lanes { lanes_where }
import ./numbers
import ./plan { Request }
import ./shortlist { Pick, Shortlist }
import ./sieve { Margin }

// What the ceilings are estimated from. Only a second pass knows how many records the file has.
pub data Forecast { request: Request, margin: Margin, records: Size? = none }

// A run of whole records.
pub data Stretch {
  start: Size,
  end: Size,
  ids: List<Id> = [],      // each record's group
  starts: List<u32> = [],  // where each record begins, counted from the stretch's start
}

pub data Count { size: u64 = 0, ceiling: u64 = u64.max_value() }

pub data Tally {
  forecast: Forecast,
  start: Size,
  end: Size,
  file_size: Size,
  records: Size = 0,
  counts: List<Count> = [],  // by Id
  shortlist: Shortlist = Shortlist(),
  prune_at: Size,
}

// Counts the next stretch, whose Ids are all below `id_limit`.
pub fn Tally.add(edit self, stretch: Stretch, id_limit: Size) {
  require stretch.start == @end

  first_record = @records + 1
  @records += stretch.ids.size
  @end = stretch.end
  @counts.grow_to(id_limit, Count {})
  rate = @highest_likely_rate()
  for at in count_and_find_low(stretch.ids, first_record, @forecast.request.seed, edit @counts) {
    edit count = @counts[stretch.ids[at]]
    count.ceiling = min(count.ceiling, @forecast.ceiling(Size(count.size), rate))
    @shortlist.push(stretch.ids[at], stretch.pick(at, first_record))
  }

  if @shortlist.size() >= @prune_at { @prune() }
}

inline fn Stretch.pick(self, at: Size, first_record: Size) -> Pick {
  offset = @start + @starts[at]
  end = if at + 1 < @starts.size { @start + @starts[at + 1] } else { @end }
  Pick { record: first_record + at, offset, size: end - offset }
}

const batch_size = 512

// Adds the records to their groups' sizes, and returns which of them are under their ceilings.
simd fn count_and_find_low(ids: [Id], first: Size, seed: u64, edit counts: [Count]) -> List<Size> {
  var low = List<Size>(), ceilings = [u64(0); batch_size], run = numbers.Run(seed, first)
  for start in 0..ids.size by batch_size {
    batch = ids[start..].first_items(batch_size)
    for at, id in batch {
      edit count = counts[id]
      count.size += 1
      ceilings[at] = count.ceiling
    }

    for at in 0..batch.size by 64 {
      var found = u64(0)
      for row in 0..8 {
        drawn = run.next_eight()
        found |= u64(lanes_where(k => drawn[k] <= ceilings[at + 8 * row + k])) << (8 * row)
      }

      while masks.first_set_bit(found) < min(64, batch.size - at) {
        low.push(start + at + masks.first_set_bit(found))
        found = masks.clear_first_set_bit(found)
      }
    }
  }

  low
}

// Drops the records that their ceilings have fallen below.
fn Tally.prune(edit self) {
  seed = @forecast.request.seed
  @shortlist.retain((id, record) => numbers.of_record(seed, record) <= @counts[id].ceiling)
  @prune_at = max(@prune_at, @shortlist.size() + @shortlist.size() / 4)
}

// If the file has less than this share of the records that its beginning suggests, the ceilings may
// fall too low, which costs a second pass.
const least_share_of_estimate = 0.8

// Returns a high estimate of the share of the file's records that the sample will have.
fn Tally.highest_likely_rate(self) -> F64 {
  estimate = F64(@records) * F64(@file_size - @start) / F64(max(@end - @start, 1))
  least = if @forecast.records is some(known) {
    F64(known)
  } else {
    max(F64(@records), least_share_of_estimate * estimate)
  }

  F64(@forecast.request.sample_size) / max(least, 1.0)
}

// A sample that seems this much larger than the file will almost surely be refused, so it isn't
// worth shortlisting every record for.
const hopeless_rate = 2.0

// Returns a number that's no lower than `Demand.cutoffs` would skip above, for any group that has
// at least this size, if the sample takes at most this share of the file.
inline fn Forecast.ceiling(self, size: Size, rate: F64) -> u64 {
  if @request.sample_size == 0 or rate > hopeless_rate { return 0 }
  (margin, rounding) = (F64(@margin), 1.000_000_001)
  wanted = F64(size) * rate + 1.0 + F64(@request.reserves)
  share = (wanted + margin * (wanted.sqrt() + 1.0 + margin)) * rounding / F64(size)
  top = (share * F64(1 << 56)).to_int(0, (1 << 56) - 1) else return u64.max_value()
  (u64(top) << 8) | 0xff
}
