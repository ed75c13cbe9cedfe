// The lemmas behind plan.stet's claims.
part of plan

proof fn claimants_are_the_pool(claimants: [Claimant], stakes: [Stake], pool: Pool) {
  require claimants.size == stakes.size
  require every at, stake in stakes { claimants[at].size == floors.records_left(stake, pool) }
  claim claimants.sum(group => group.size) == stakes.sum(stake => floors.records_left(stake, pool))

  last = stakes.size - 1
  if last >= 0 {
    claimants_are_the_pool(claimants[..last], stakes[..last], pool)
  }
}

proof fn quotas_add_up(demands: [Demand], quotas: [Size], stakes: [Stake], pool: Pool) {
  require demands.size == stakes.size, quotas.size == stakes.size
  require every at, stake in stakes {
    demands[at].quota == quotas[at] + floors.places_set_aside(stake, pool)
  }

  claim demands.sum(demand => demand.quota)
    == quotas.sum() + stakes.sum(stake => floors.places_set_aside(stake, pool))

  last = stakes.size - 1
  if last >= 0 {
    quotas_add_up(demands[..last], quotas[..last], stakes[..last], pool)
  }
}

// A floor is a whole number, so a share that reaches it can't be rounded down below it.
proof fn rounding_keeps_the_floor(stake: Stake, quota: Size, pool: Pool) {
  require not floors.is_below_floor(stake, pool), stake.size <= pool.records
  require pool.records == 0 or stake.size * pool.places - quota * pool.records < pool.records
  claim stake.floor <= quota
}

// A share of the pool is no more than a share of the whole sample would be.
proof fn pool_gives_no_more(demand: Demand, pool: Pool, sample_size: Size, records: Size) {
  require pool.places * records <= sample_size * pool.records
  claim if pool.records > 0
      and -pool.records < demand.size * pool.places - demand.quota * pool.records {
    (demand.quota - 1) * records <= demand.size * sample_size
  }
}

proof fn sizes_agree(claimants: [Claimant], groups: [Group]) {
  require claimants.size == groups.size
  require every at, group in groups { claimants[at].size == group.size }
  claim claimants.sum(each => each.size) == groups.sum(group => group.size)
}
