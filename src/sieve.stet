// Finds a group's lowest-numbered records without sorting the group, as in Xiangrui Meng's
// "Scalable Simple Random Sampling and Stratified Sampling" (2013).
//
//     0          accept_below        skip_above                                  2^64
//     | accepted      |   waiting list   |                  skipped                 |
part proofs/sieve

// What's wanted from one group. A group with nothing in the sample has nothing to replace, so it
// gets no reserves.
pub data Demand { size: Size, quota: Size, reserves: Size }
  where quota + reserves <= size and (quota > 0 or reserves == 0)

// Whether it has all the reserves that were asked for, or else every record that's left, unless
// there's nothing to replace.
pub spec fn Demand.has_reserves(self, asked: Int) -> Bool {
  @reserves <= asked and (@quota == 0 or @reserves == asked or @quota + @reserves == @size)
}

pub fn Demand.new(size: Size, quota: Size, reserves: Size) -> Demand {
  require quota <= size
  claim result.size == size and result.quota == quota and result.has_reserves(reserves)

  Demand { size, quota, reserves: if quota == 0 { 0 } else { min(reserves, size - quota) } }
}

pub data Cutoffs { accept_below: u64, skip_above: u64 } where accept_below <= skip_above

// These put every record on the waiting list, so they can't miss.
pub const widest = Cutoffs { accept_below: 0, skip_above: u64.max_value() }

pub type Verdict = accept | wait | skip

pub fn Cutoffs.verdict(self, number: u64) -> Verdict {
  if number < @accept_below { :accept } else if number <= @skip_above { :wait } else { :skip }
}

// How far the cutoffs are from where they're expected, in standard deviations.
pub type Margin = u32

// From this margin on, the cutoffs are the widest for any group that has a quota.
pub const wide_margin = 1 << 28

// By Chernoff's bound, each cutoff misses with a chance of at most exp(-margin^2 / 2).
pub fn Demand.cutoffs(self, margin: Margin) -> Cutoffs {
  claim never panics
  claim if @quota > 0 and margin >= wide_margin { result == widest }
  claim if @quota == 0 { result.accept_below == 0 and result.skip_above == 0 }

  if @quota == 0 { return Cutoffs { accept_below: 0, skip_above: 0 } }
  wanted = @quota + @reserves
  Cutoffs {
    accept_below: expected_number(@quota - slack(@quota, margin), @size),
    skip_above: expected_number(wanted + slack(wanted, margin), @size),
  }
}

// The square is what protects a small count, whose tail is longer than a normal curve's.
fn slack(count: Size, margin: Margin) -> i128 {
  i128(margin) * (count.isqrt() + 1) + i128(margin) * margin
}

// Returns the number that `count` of a group's `size` records are expected to fall below.
fn expected_number(count: i128, size: Size) -> u64 {
  if count <= 0 { return 0 }
  if count >= size { return u64.max_value() }
  u64(count * u64.max_value() / size)
}

// Returns a number that no group skips above if it's at least this large, wants no greater share of
// its records, and has no wider a margin.
pub fn highest_cutoff(size: Size, wanted: Size, margin: Margin) -> u64 {
  require size > 0
  claim never panics
  claim every demand: Demand {
    every own_margin: Margin {
      if demand.size >= size
          and own_margin <= margin
          and (demand.quota + demand.reserves) * size <= wanted * demand.size {
        demand.cutoffs(own_margin).skip_above <= result
      }
    }
  } by {
    slack_shrinks(demand.quota + demand.reserves, demand.size, own_margin, wanted, size, margin)
    expected_number_grows(
      demand.quota + demand.reserves + slack(demand.quota + demand.reserves, own_margin),
      demand.size,
      wanted + slack(wanted, margin) + margin,
      size,
    )
  }

  // The extra margin makes up for the rounding of the square root.
  expected_number(wanted + slack(wanted, margin) + margin, size)
}

// Returns the margin to try after a miss.
pub fn wider(margin: Margin) -> Margin {
  require margin < wide_margin
  claim widenings_left(result) == widenings_left(margin) - 1

  2 * margin + 1
}

// How many times a margin can be widened before it's wide.
pub spec fn widenings_left(margin: Margin) -> Int {
  decreases max(wide_margin - margin, 0)
  claim 0 <= result <= most_widenings
  claim result == 0 or (margin + 1) << (result - 1) <= wide_margin

  if margin >= wide_margin { 0 } else { 1 + widenings_left(2 * margin + 1) }
}

pub const most_widenings = 29

pub data Candidate { number: u64, record: Size }

// Both lists are in order of number.
pub data Selection { promoted: List<Candidate>, reserves: List<Candidate> }

// Fills the rest of a group's quota from its waiting list, and then its reserves. Returns none if a
// cutoff missed: too many records were accepted, or too many were skipped.
pub fn Demand.select(self, accepted: Size, take waiting: List<Candidate>) -> Selection? {
  claim (result is none) == (accepted > @quota or accepted + old waiting.size < @quota + @reserves)
  claim if result is some(chosen) {
    accepted + chosen.promoted.size == @quota and chosen.reserves.size == @reserves
  }

  claim if result is some(chosen) and has_distinct_numbers(old waiting) {
    are_ranked_from(0, chosen.promoted, old waiting)
      and are_ranked_from(@quota - accepted, chosen.reserves, old waiting)
  }

  if accepted > @quota or accepted + waiting.size < @quota + @reserves { return none }
  spec unsorted = waiting
  waiting.sort_by(candidate => candidate.number)
  proof sorting_ranks(waiting, unsorted)
  places = @quota - accepted
  Selection { promoted: waiting[..places], reserves: waiting[places..places + @reserves] }
}

// How many of the records have a number below this one.
pub spec fn rank(number: Int, records: [Candidate]) -> Int {
  records.count(record => record.number < number)
}

pub spec fn has_distinct_numbers(records: [Candidate]) -> Bool {
  records.all_distinct(record => record.number)
}

// Whether `some_of` are the records with the ranks `first`, `first + 1` and so on.
pub spec fn are_ranked_from(first: Int, some_of: [Candidate], records: [Candidate]) -> Bool {
  every at in 0..some_of.size {
    records.has(some_of[at]) and rank(some_of[at].number, records) == first + at
  }
}
