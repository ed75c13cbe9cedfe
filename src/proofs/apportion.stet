// The lemmas behind apportion.stet's claims.
part of apportion

proof fn shares_add_up(groups: [Claimant], shares: [Share], sample_size: Int, total: Int) {
  require shares.size == groups.size
  require every i in 0..groups.size {
    shares[i].whole * total + shares[i].remainder == groups[i].size * sample_size
  }

  claim shares.sum(share => share.whole) * total + shares.sum(share => share.remainder)
    == groups.sum(group => group.size) * sample_size

  if groups.size > 0 {
    shares_add_up(groups[..groups.size - 1], shares[..groups.size - 1], sample_size, total)
  }
}

// Only a share that has a remainder is rounded up, which is what keeps a quota within its group.
proof fn remainders_come_first(shares: [Share], order: [Int], rank: Int) {
  require order.size == shares.size and every at in order { 0 <= at < shares.size }
  require every at in 0..shares.size { order.has(at) }
  require 0 <= rank < shares.count(share => share.remainder > 0)
  require every later in rank..order.size {
    shares[order[later]].remainder <= shares[order[rank]].remainder
  }

  claim shares[order[rank]].remainder > 0

  if shares[order[rank]].remainder == 0 {
    inexact = with_remainders(shares)
    prove every at in inexact { order[..rank].has(at) }
    pigeonhole(inexact, at => at, order[..rank])
  }
}

// The positions of the shares that have a remainder.
spec fn with_remainders(shares: [Share]) -> [Int] {
  claim result.size == shares.count(share => share.remainder > 0)
  claim every at in result { 0 <= at < shares.size and shares[at].remainder > 0 }
  claim result.all_distinct(at => at)

  last = shares.last() else return []
  before = with_remainders(shares[..shares.size - 1])
  if last.remainder > 0 { before + [shares.size - 1] } else { before }
}

proof fn enough_remainders(shares: [Share], total: Int) {
  require every share in shares { share.remainder < total }
  claim shares.sum(share => share.remainder) <= shares.count(share => share.remainder > 0) * total
}
