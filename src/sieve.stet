// Finds a group's lowest-numbered records without sorting the group, as in Xiangrui Meng's
// "Scalable Simple Random Sampling and Stratified Sampling" (2013).
//
//     0          accept_below        skip_above                                  2^64
//     | accepted      |   waiting list   |                  skipped                 |

// What's wanted from one group.
pub data Demand { size: Size, quota: Size, reserves: Size } where quota + reserves <= size

// A group with nothing in the sample has nothing to replace, so it gets no reserves.
pub fn Demand.new(size: Size, quota: Size, reserves: Size) -> Demand {
  require quota <= size

  Demand { size, quota, reserves: if quota == 0 { 0 } else { min(reserves, size - quota) } }
}

pub data Cutoffs { accept_below: u64, skip_above: u64 } where accept_below <= skip_above

// These put every record on the waiting list, so they can't miss.
pub const widest = Cutoffs { accept_below: 0, skip_above: u64.max_value() }

pub type Verdict = accept | wait | skip

pub fn Cutoffs.verdict(self, number: u64) -> Verdict {
  if number < @accept_below { :accept } else if number <= @skip_above { :wait } else { :skip }
}

// How far the cutoffs are from where they're expected, in standard deviations.
pub type Margin = u32

// By Chernoff's bound, each cutoff misses with a chance of at most exp(-margin^2 / 2).
pub fn Demand.cutoffs(self, margin: Margin) -> Cutoffs {
  if @quota == 0 { return Cutoffs { accept_below: 0, skip_above: 0 } }
  wanted = @quota + @reserves
  Cutoffs {
    accept_below: expected_number(@quota - slack(@quota, margin), @size),
    skip_above: expected_number(wanted + slack(wanted, margin), @size),
  }
}

// The square is what protects a small count, whose tail is longer than a normal curve's.
fn slack(count: Size, margin: Margin) -> i128 {
  i128(margin) * (count.isqrt() + 1) + i128(margin) * margin
}

// Returns the number that `count` of a group's `size` records are expected to fall below.
fn expected_number(count: i128, size: Size) -> u64 {
  if count <= 0 { return 0 }
  if count >= size { return u64.max_value() }
  u64(count * u64.max_value() / size)
}

// Returns the margin to try after a miss. At 2^28 the cutoffs are the widest for any group.
pub fn wider(margin: Margin) -> Margin {
  require margin < 1 << 28

  2 * margin + 1
}

// A record, and where the file has it.
pub data Pick { record: Size, offset: Size, size: Size }

pub data Candidate { number: u64, pick: Pick }

// Both lists are in order of number.
pub data Selection { promoted: List<Candidate>, reserves: List<Candidate> }

// Fills the rest of a group's quota from its waiting list, and then its reserves. Returns none if a
// cutoff missed: too many records were accepted, or too many were skipped.
pub fn Demand.select(self, accepted: Size, take waiting: List<Candidate>) -> Selection? {
  if accepted > @quota or accepted + waiting.size < @quota + @reserves { return none }
  waiting.sort_by(candidate => candidate.number)
  places = @quota - accepted
  Selection { promoted: waiting[..places], reserves: waiting[places..places + @reserves] }
}
