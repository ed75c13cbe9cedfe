// The seeded random numbers. Changing them would change every sample that has ever been drawn.
import splitmix
import ./lanes { Lanes, lanes }

part proofs/numbers

// README.md's formula, by which an auditor checks a sample.
pub spec fn published(seed: u64, record: Int) -> u64 {
  opaque

  a = seed +% u64.wrap(record) *% 0x9e37_79b9_7f4a_7c15
  b = (a ^ (a >> 30)) *% 0xbf58_476d_1ce4_e5b9
  c = (b ^ (b >> 27)) *% 0x94d0_49bb_1331_11eb
  c ^ (c >> 31)
}

// So a group's order has no ties, whatever the seed is and however long the file.
pub proof fn no_two_share_a_number(seed: u64, a: Size, b: Size) {
  require a != b
  claim published(seed, a) != published(seed, b)

  // A record can be worked out from its number.
  record_is_recovered(seed, a)
  record_is_recovered(seed, b)  // And so can the other.
}

// Returns a record's random number, where the first record is 1. It's that output of SplitMix64, so
// it can be worked out for any record without the ones before.
pub inline fn of_record(seed: u64, record: Size) -> u64 {
  claim result == published(seed, record)

  splitmix.mix(seed +% u64(record) *% splitmix.increment)
}

// The numbers of one record after another, a vector at a time.
pub type Run { states: Lanes, pub readonly next: ProofOnly<Position> }
  claim every k in 0..8 { @states[k] == state_at(@next.seed, @next.record + k) }

pub spec data Position { seed: u64, record: Int }

pub inline fn Run.new(seed: u64, first_record: Size) -> Run {
  claim result.next.seed == seed and result.next.record == first_record

  Run {
    states: lanes(k => seed +% u64(first_record + k) *% splitmix.increment),
    next: proof_only(Position { seed, record: first_record }),
  }
}

pub inline fn Run.next_eight(edit self) -> Lanes {
  spec seed = old @next.seed
  spec record = old @next.record
  claim every k in 0..8 { result[k] == published(seed, record + k) }
  claim @next.seed == seed and @next.record == record + 8

  prove every k in 0..8 {
    splitmix.mix(@states[k]) == published(seed, record + k)
      and @states[k] +% 8 *% splitmix.increment == state_at(seed, record + 8 + k)
  } by {
    state_is_mixed(seed, record + k)
  }

  states = @states
  @states = lanes(k => states[k] +% 8 *% splitmix.increment)
  @next = proof_only(Position { seed, record: record + 8 })
  lanes(k => splitmix.mix(states[k]))
}

// Returns the lot that settles a tie between remainders, where the first group by name is 0. Lots
// run backward through the same sequence, so they say nothing about any record's number.
pub fn of_group(seed: u64, position: Size) -> u64 {
  claim result == published(seed, -1 - position)

  splitmix.mix(seed -% u64(position + 1) *% splitmix.increment)
}

test "a run gives each record's own number" (seed: u64, first: u32) {
  var run = Run(seed, first)
  drawn = run.next_eight().list() + run.next_eight().list()
  expect drawn == List.filled_by(16, k => of_record(seed, Int(first) + k))
}

// These are the reference implementation's first outputs.
test of_record {
  1_234_567, 1 => 6_457_827_717_110_365_317
  1_234_567, 2 => 3_203_168_211_198_807_973
  1_234_567, 3 => 9_817_491_932_198_370_423
  0, 1         => 0xe220_a839_7b1d_cdaf
}
