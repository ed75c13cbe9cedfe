fn raised_in(groups: [Stake], sample_size: Size) -> List<Bool> {
  pool = settle(groups, sample_size)
  groups.map(group => pool.raises(group))
}

fn raised_to(minimum: Size, sizes: [Size], sample_size: Size) -> List<Bool> {
  raised_in(sizes.map(size => Stake { size, floor: min(minimum, size) }), sample_size)
}

test raised_to {
  2, [1, 13, 6, 10], 10 => [true, false, true, false]  // The 6 only falls short in a second round.
  2, [10, 10, 30], 10   => [false, false, false]  // A share that's exactly its floor isn't raised.
  2, [1, 2, 30], 5      => [true, true, false]  // The floors take the whole sample.
  9, [1, 2, 3], 6       => [false, false, false]
  0, [1, 1000], 0       => [false, false]
  1, [], 0              => []
}

test "shares are compared exactly where a float's wouldn't be" {
  huge = 1 << 54
  expect raised_to(huge / 2, [huge - 1, huge + 1], huge) == [true, false]
}

test "it matches setting groups aside one at a time" (draws: List<(u8, u8)>, spare: u16) {
  groups = draws.map(((size, floor)) => Stake { size, floor: Int(floor) % (Int(size) + 1) })
  (least, most) = (groups.sum(group => group.floor), groups.sum(group => group.size))
  sample_size = least + (Int(spare) % (most - least + 1)) / each(1, 10)

  var expected = List.filled(groups.size, false), places = sample_size, records = most
  for _ in groups {
    for at, group in groups {
      if not expected[at] and group.size * places < group.floor * records {
        expected[at] = true
        places -= group.floor
        records -= group.size
      }
    }
  }

  expect raised_in(groups, sample_size) == expected
  expect settle(groups, sample_size) == Pool { places, records }
}

test "groups that fall short one after another take few rounds" {
  power = each(1, 3)
  groups = List.filled_by(10_000, at => Stake { size: (at + 1).pow(power), floor: 1 })
  var pool = Pool { places: groups.size, records: groups.sum(group => group.size) }
  for _ in 0..20 { pool = pool.after_round(groups, groups.size) }
  expect pool == Pool { places: 1, records: groups[groups.size - 1].size }
}
