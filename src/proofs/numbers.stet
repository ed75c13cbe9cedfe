// The lemmas behind numbers.stet's claims. Each step of SplitMix64 can be undone.
part of numbers

const first_factor: u64 = 0xbf58_476d_1ce4_e5b9
const second_factor: u64 = 0x94d0_49bb_1331_11eb

proof fn inverse_undoes(n: u64, factor: u64, inverse: u64) {
  require factor * inverse % (1 << 64) == 1
  claim (n *% factor) *% inverse == n
}

spec fn folded(n: u64, shift: Int) -> u64 {
  require 0 <= shift < 64

  n ^ (n >> shift)
}

proof fn folds_are_undone(n: u64) {
  claim folded(folded(n, 30), 30) == folded(n, 60) and folded(folded(n, 60), 60) == n
  claim folded(folded(n, 27), 27) == folded(n, 54) and folded(folded(n, 54), 54) == n
  claim folded(folded(n, 31), 31) == folded(n, 62) and folded(folded(n, 62), 62) == n
}

spec fn unmixed(n: u64) -> u64 {
  a = folded(folded(n, 31), 62) *% 0x3196_42b2_d24d_8ec3
  b = folded(folded(a, 27), 54) *% 0x96de_1b17_3f11_9089
  folded(folded(b, 30), 60)
}

proof fn mix_is_undone(n: u64) {
  claim unmixed(splitmix.mix(n)) == n

  a = folded(n, 30) *% first_factor
  b = folded(a, 27) *% second_factor
  folds_are_undone(b)
  inverse_undoes(folded(a, 27), second_factor, 0x3196_42b2_d24d_8ec3)
  folds_are_undone(a)
  inverse_undoes(folded(n, 30), first_factor, 0x96de_1b17_3f11_9089)
  folds_are_undone(n)
}

spec fn state_at(seed: u64, record: Int) -> u64 { seed +% u64.wrap(record) *% splitmix.increment }

proof fn state_is_mixed(seed: u64, record: Int) {
  claim splitmix.mix(state_at(seed, record)) == published(seed, record)
}

proof fn record_is_recovered(seed: u64, record: Size) {
  claim (unmixed(published(seed, record)) -% seed) *% 0xf1de_83e1_9937_733d == record

  mix_is_undone(state_at(seed, record))

  // The increment is odd, so multiplying by it can be undone too.
  inverse_undoes(u64(record), splitmix.increment, 0xf1de_83e1_9937_733d)
}
