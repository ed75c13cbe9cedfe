// Divides a sample among groups by the largest remainder method.
part proofs/apportion

pub data Claimant {
  size: Size,  // how many records the group holds
  lot: u64,    // Between equal remainders, the lower lot wins.
}

// Returns each group's quota. A group gets the whole part of its exact share, and the places that
// are left over go to the groups with the largest remainders.
pub fn quotas(groups: [Claimant], sample_size: Size) -> List<Size> {
  require sample_size <= groups.sum(group => group.size)

  // The quotas add up to the sample, and no group is asked for more than it holds.
  claim result.size == groups.size and result.sum() == sample_size
  claim every i in 0..groups.size { result[i] <= groups[i].size }

  // Each quota is the group's exact share, rounded down or up.
  spec all = groups.sum(group => group.size)
  claim if all > 0 {
    every i in 0..groups.size {
      -all < shortfall(groups[i], result[i], sample_size, all) < all
    }
  }

  // A group that's rounded up deserves it at least as much as any that isn't.
  claim every i in 0..groups.size {
    every j in 0..groups.size {
      if shortfall(groups[i], result[i], sample_size, all) < 0
          and shortfall(groups[j], result[j], sample_size, all) >= 0 {
        not deserves_more(groups[j], groups[i], sample_size, all)
      }
    }
  }

  total: Size = groups.sum(group => group.size)
  if total == 0 { return List.filled(groups.size, 0) }

  shares = groups.map(group => share_of(group, sample_size, total))
  proof shares_add_up(groups, shares, sample_size, total)
  round_shares(shares, sample_size - shares.sum(share => share.whole), total)
}

// How far a quota is below the group's exact share, in parts of which `total` make one record.
pub spec fn shortfall(group: Claimant, quota: Int, sample_size: Int, total: Int) -> Int {
  group.size * sample_size - quota * total
}

pub spec fn deserves_more(a: Claimant, b: Claimant, sample_size: Int, total: Int) -> Bool {
  (of_a, of_b) = (a.size * sample_size % total, b.size * sample_size % total)
  of_a > of_b or (of_a == of_b and a.lot < b.lot)
}

// Rounds up the shares with the largest remainders, and rounds down the rest.
fn round_shares(shares: [Share], left_over: Int, total: Size) -> List<Size> {
  proved require total > 0 and every share in shares { share.remainder < total }
  proved require left_over * total == shares.sum(share => share.remainder)
  claim result.size == shares.size
  claim result.sum() == shares.sum(share => share.whole) + left_over
  claim every i in 0..shares.size {
    result[i] == shares[i].whole or (result[i] == shares[i].whole + 1 and shares[i].remainder > 0)
  }

  claim every i in 0..shares.size {
    every j in 0..shares.size {
      if result[i] > shares[i].whole and result[j] == shares[j].whole {
        not shares[j].outranks(shares[i])
      }
    }
  }

  var places: List<Size> = shares.map(share => share.whole)
  order = shares.sorted_indexes((a, b) => a.outranks(b))
  proof enough_remainders(shares, total)
  prove left_over <= shares.count(share => share.remainder > 0)
  prove every rank in 0..left_over { shares[order[rank]].remainder > 0 } by {
    remainders_come_first(shares, order, rank)
  }

  for rank in 0..left_over {
    invariant places.size == shares.size
    invariant places.sum() == shares.sum(share => share.whole) + rank
    invariant every k in 0..order.size {
      places[order[k]] == shares[order[k]].whole + Int(k < rank)
    }

    places[order[rank]] += 1
  }

  places
}

// A group's exact share is `whole + remainder / total`.
data Share { whole: Size, remainder: Size, lot: u64 }

fn share_of(group: Claimant, sample_size: Size, total: Size) -> Share {
  require 0 < total, sample_size <= total
  claim result.whole * total + result.remainder == group.size * sample_size
  claim result.remainder < total and result.lot == group.lot
  claim result.whole + Int(result.remainder > 0) <= group.size

  product = i128(group.size) * sample_size
  Share { whole: Size(product / total), remainder: Size(product % total), lot: group.lot }
}

fn Share.outranks(self, other: Share) -> Bool {
  @remainder > other.remainder or (@remainder == other.remainder and @lot < other.lot)
}
