// Divides a sample among groups by the largest remainder method.

pub data Claimant {
  size: Size,  // how many records the group holds
  lot: u64,    // Between equal remainders, the lower lot wins.
}

// Returns each group's quota. A group gets the whole part of its exact share, and the places that
// are left over go to the groups with the largest remainders.
pub fn quotas(groups: [Claimant], sample_size: Size) -> List<Size> {
  require sample_size <= groups.sum(group => group.size)

  total: Size = groups.sum(group => group.size)
  if total == 0 { return List.filled(groups.size, 0) }

  shares = groups.map(group => share_of(group, sample_size, total))
  var places: List<Size> = shares.map(share => share.whole)
  left_over = sample_size - places.sum()
  order = shares.sorted_indexes((a, b) => a.outranks(b))
  for at in order[..left_over] { places[at] += 1 }
  places
}

// A group's exact share is `whole + remainder / total`.
data Share { whole: Size, remainder: Size, lot: u64 }

fn share_of(group: Claimant, sample_size: Size, total: Size) -> Share {
  require 0 < total, sample_size <= total

  product = i128(group.size) * sample_size
  Share { whole: Size(product / total), remainder: Size(product % total), lot: group.lot }
}

fn Share.outranks(self, other: Share) -> Bool {
  @remainder > other.remainder or (@remainder == other.remainder and @lot < other.lot)
}
