// Finds the groups that have to be raised to their floors, and what that leaves for the others.

pub data Stake { size: Size, floor: Size } where floor <= size

// The places in the sample that are shared in proportion, and the records that share them.
pub data Pool { places: Size, records: Size }

// Whether a group's exact share of the pool would be below its floor.
pub fn Pool.raises(self, group: Stake) -> Bool {
  claim result == is_below_floor(group, self)

  i128(group.size) * @places < i128(group.floor) * @records
}

pub spec fn is_below_floor(group: Stake, pool: Pool) -> Bool {
  group.size * pool.places < group.floor * pool.records
}

// Whether the pool is just what's left once the groups that it raises are set aside.
pub spec fn is_settled(pool: Pool, groups: [Stake], sample_size: Int) -> Bool {
  pool.places == sample_size - groups.sum(group => places_set_aside(group, pool))
    and pool.records == groups.sum(group => records_left(group, pool))
}

pub spec fn places_set_aside(group: Stake, pool: Pool) -> Int {
  if is_below_floor(group, pool) { group.floor } else { 0 }
}

pub spec fn records_left(group: Stake, pool: Pool) -> Int {
  if is_below_floor(group, pool) { 0 } else { group.size }
}

// Raises groups in rounds, until no other share is below its floor. Shares only fall, so each
// round's pool also raises all that the earlier ones did.
//
// This is Newton's method, so there are few rounds however many groups there are. The places that a
// round adds to the groups it raises, times the records that it leaves in the pool, come to at most
// a quarter of what they did in the round before.
pub fn settle(groups: [Stake], sample_size: Size) -> Pool {
  require groups.sum(group => group.floor) <= sample_size <= groups.sum(group => group.size)
  claim is_settled(result, groups, sample_size)

  // Raising some groups never adds to the others' exact shares.
  claim result.places * groups.sum(group => group.size) <= sample_size * result.records

  var pool = Pool { places: sample_size, records: groups.sum(group => group.size) }
  loop {
    next = pool.after_round(groups, sample_size)
    if next == pool {
      proof shares_only_fall(pool, groups)
      return pool
    }

    pool = next
  }
}

fn Pool.after_round(self, groups: [Stake], sample_size: Size) -> Pool {
  claim result.places == sample_size - groups.sum(group => places_set_aside(group, self))
  claim result.records == groups.sum(group => records_left(group, self))

  var left = Pool { places: sample_size, records: 0 }
  for group in groups {
    if @raises(group) { left.places -= group.floor } else { left.records += group.size }
  }

  left
}

// A raised group takes more places than its records would have had in the pool.
proof fn shares_only_fall(pool: Pool, groups: [Stake]) {
  claim pool.places
      * (groups.sum(group => group.size) - groups.sum(group => records_left(group, pool)))
    <= pool.records * groups.sum(group => places_set_aside(group, pool))

  if groups.size > 0 { shares_only_fall(pool, groups[..groups.size - 1]) }
}
