// The seeded random numbers. Changing them would change every sample that has ever been drawn.
import splitmix
import ./lanes { Lanes, lanes }

// Returns a record's random number, where the first record is 1. It's that output of SplitMix64, so
// it can be worked out for any record without the ones before, and no two records share one.
pub inline fn of_record(seed: u64, record: Size) -> u64 {
  splitmix.mix(seed +% u64(record) *% splitmix.increment)
}

// The numbers of one record after another, a vector at a time.
pub type Run { states: Lanes }

pub inline fn Run.new(seed: u64, first_record: Size) -> Run {
  Run { states: lanes(k => seed +% u64(first_record + k) *% splitmix.increment) }
}

pub inline fn Run.next_eight(edit self) -> Lanes {
  states = @states
  @states = lanes(k => states[k] +% 8 *% splitmix.increment)
  lanes(k => splitmix.mix(states[k]))
}

// Returns the lot that settles a tie between remainders, where the first group by name is 0. Lots
// run backward through the same sequence, so they say nothing about any record's number.
pub fn of_group(seed: u64, position: Size) -> u64 {
  splitmix.mix(seed -% u64(position + 1) *% splitmix.increment)
}

test "a run gives each record's own number" (seed: u64, first: u32) {
  var run = Run(seed, first)
  drawn = run.next_eight().list() + run.next_eight().list()
  expect drawn == List.filled_by(16, k => of_record(seed, Int(first) + k))
}

// These are the reference implementation's first outputs.
test of_record {
  1_234_567, 1 => 6_457_827_717_110_365_317
  1_234_567, 2 => 3_203_168_211_198_807_973
  1_234_567, 3 => 9_817_491_932_198_370_423
  0, 1         => 0xe220_a839_7b1d_cdaf
}
