// Ties go to the earlier group.
fn quotas_of(sizes: [Size], sample_size: Size) -> List<Size> {
  quotas(List.filled_by(sizes.size, at => Claimant { size: sizes[at], lot: u64(at) }), sample_size)
}

test quotas_of {
  [47_000, 16_000, 15_800, 12_000, 6100, 3100], 10 => [5, 2, 1, 1, 1, 0]
  [6, 6, 2], 10                                    => [4, 4, 2]
  [6, 6, 2], 11                                    => [5, 5, 1]
  [6, 6, 2], 14                                    => [6, 6, 2]
  [6, 6, 2], 0                                     => [0, 0, 0]
  [0, 1, 0, 1], 1                                  => [0, 1, 0, 0]
  [0, 0], 0                                        => [0, 0]
}

test "shares are exact where a float's wouldn't be" {
  huge = 1 << 54
  expect quotas_of([huge, huge, 1], 2 * huge) == [huge, huge - 1, 1]
}

test "the lower lot wins a tie" {
  groups = [9, 2, 5].map(lot => Claimant { size: 10, lot: u64(lot) })
  expect quotas(groups, 4) == [1, 2, 1]
  expect quotas(groups, 5) == [1, 2, 2]
}

test "it matches giving each place to the group that's owed most" (
  small_sizes: List<u8>,
  pick: u16,
) {
  sizes: List<Size> = small_sizes.map(size => Size(size))
  total = sizes.sum()
  sample_size = Int(pick) % (total + 1)

  var expected = List<Size>.filled(sizes.size, 0)
  for _ in 0..sample_size {
    owed = List.filled_by(sizes.size, at => sizes[at] * sample_size - expected[at] * total)
    most = owed.max() else panic("there's a group")
    expected[owed.find(most) else panic("it's in the list")] += 1
  }

  expect quotas_of(sizes, sample_size) == expected
}
