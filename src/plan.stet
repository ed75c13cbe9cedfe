// Decides what to take from each group.
import ./apportion { Claimant, deserves_more, shortfall }
import ./census { Census, Group }
import ./floors { Pool, Stake }
import ./minimums { Minimums }
import ./numbers
import ./sieve { Demand }

part proofs/plan

// What the auditor asked for. The reserves are for each group.
pub data Request { sample_size: Size, reserves: Size, seed: u64, minimums: Minimums = Minimums([]) }

pub data TooFewRecords { records: Size }
pub data TooFewPlaces { needed: Size }

// A demand for each group, whether it was raised, and what the groups that weren't have shared.
pub data Division { demands: List<Demand>, raised: List<Bool>, pool: Pool }

pub fn divide(counted: Census, request: Request) -> Division {
  spec least = stakes_of(counted.groups, request.minimums).sum(stake => stake.floor)
  claim fails == not (least <= request.sample_size <= counted.records)
  claim if succeeds { meets(request, counted.groups, result) }
  claim if succeeds {
    are_within(request, result.demands, counted.groups, counted.records)
  }

  // Minimums that raise no group change no quota, and having none raises none.
  claim if succeeds and not request.minimums.are_given() { not result.raised.has(true) }
  claim if succeeds and not result.raised.has(true) {
    result.demands.map(demand => demand.quota)
      == apportion.quotas(claimants_of(result.demands, request.seed), request.sample_size)
  }

  if request.sample_size > counted.records { fail TooFewRecords { records: counted.records } }
  stakes = counted.groups.map(group => stake_of(group, request.minimums))
  needed: Size = stakes.sum(stake => stake.floor)
  if needed > request.sample_size { fail TooFewPlaces { needed } }

  // allow(slow-guard): it's checked once in a run.
  pool = floors.settle(stakes, request.sample_size)
  division = share_out(stakes, pool, request)
  prove stakes == stakes_of(counted.groups, request.minimums)
  prove stakes.sum(stake => stake.size) == counted.records
  prove every at, group in counted.groups {
    is_within(
      request,
      division.demands[at],
      request.minimums.for_group(group.name),
      counted.records,
    )
  } by {
    prove floors.records_left(stakes[at], pool) <= pool.records
    pool_gives_no_more(division.demands[at], pool, request.sample_size, counted.records)
  }

  proof sizes_agree(claimants_of(division.demands, request.seed), counted.groups)
  division
}

// Gives the raised groups their floors, and shares the pool among the others.
fn share_out(stakes: [Stake], pool: Pool, request: Request) -> Division {
  proved require floors.is_settled(pool, stakes, request.sample_size)
  claim result.pool == pool and divides(request, stakes, result)
  claim if not result.raised.has(true) {
    result.demands.map(demand => demand.quota)
      == apportion.quotas(claimants_of(result.demands, request.seed), request.sample_size)
  }

  raised = stakes.map(stake => pool.raises(stake))

  // A raised group stays in the list with no records, so that the others keep their lots.
  claimants = List.filled_by(stakes.size, at => Claimant {
    size: if raised[at] { 0 } else { stakes[at].size },
    lot: numbers.of_group(request.seed, at),
  })

  proof claimants_are_the_pool(claimants, stakes, pool)

  // allow(slow-guard): it's checked once in a run.
  quotas = apportion.quotas(claimants, pool.places)
  demands = List.filled_by(stakes.size, at => {
    quota = if raised[at] { stakes[at].floor } else { quotas[at] }
    Demand(stakes[at].size, quota, request.reserves)
  })

  proof quotas_add_up(demands, quotas, stakes, pool)
  prove every at in 0..stakes.size {
    raised[at]
      or (claimant(demands[at], at, request.seed) == claimants[at]
        and demands[at].quota == quotas[at])
  }

  prove every at, stake in stakes { stake.floor <= demands[at].quota } by {
    prove claimants[at].size <= pool.records
    if not raised[at] { rounding_keeps_the_floor(stake, quotas[at], pool) }
  }

  prove if not raised.has(true) {
    pool.places == request.sample_size and claimants == claimants_of(demands, request.seed)
  }

  prove go_by_largest_remainders(demands, raised, pool, request.seed)
  Division { demands, raised, pool }
}

fn stake_of(group: Group, asked: Minimums) -> Stake {
  Stake { size: group.size, floor: min(asked.for_group(group.name), group.size) }
}

pub spec fn are_for(demands: [Demand], groups: [Group]) -> Bool {
  demands.size == groups.size and every at, group in groups { demands[at].size == group.size }
}

spec fn stakes_of(groups: [Group], asked: Minimums) -> [Stake] {
  groups.map(group => Stake {
    size: group.size,
    floor: min(asked.for_group(group.name), group.size),
  })
}

// Whether it divides the sample as README.md says, and has the reserves that were asked for.
pub spec fn meets(request: Request, groups: [Group], division: Division) -> Bool {
  are_for(division.demands, groups)
    and divides(request, stakes_of(groups, request.minimums), division)
}

spec fn divides(request: Request, stakes: [Stake], division: Division) -> Bool {
  Division { demands, raised, pool } = division
  demands.size == stakes.size
    and raised.size == stakes.size
    and demands.sum(demand => demand.quota) == request.sample_size
    and (every demand in demands { demand.has_reserves(request.reserves) })
    and (every at, stake in stakes {
      demands[at].size == stake.size and stake.floor <= demands[at].quota <= stake.size
    })
    and floors.is_settled(pool, stakes, request.sample_size)
    and (every at, stake in stakes {
      raised[at] == floors.is_below_floor(stake, pool)
        and (not raised[at] or demands[at].quota == stake.floor)
    })
    and go_by_largest_remainders(demands, raised, pool, request.seed)
}

// Whether the groups that weren't raised share the pool by largest remainders.
spec fn go_by_largest_remainders(demands: [Demand], raised: [Bool], pool: Pool, seed: u64) -> Bool {
  Pool { places, records } = pool
  raised.size == demands.size
    and (every at, demand in demands {
      raised[at]
        or records == 0
        or -records < demand.size * places - demand.quota * records < records
    })
    and every i in 0..demands.size {
      every j in 0..demands.size {
        a = claimant(demands[i], i, seed)
        b = claimant(demands[j], j, seed)
        if records > 0
            and not raised[i]
            and not raised[j]
            and shortfall(a, demands[i].quota, places, records) < 0
            and shortfall(b, demands[j].quota, places, records) >= 0 {
          not deserves_more(b, a, places, records)
        }
      }
    }
}

pub spec fn are_within(request: Request, demands: [Demand], groups: [Group], records: Int) -> Bool {
  are_for(demands, groups) and every at, group in groups {
    is_within(request, demands[at], request.minimums.for_group(group.name), records)
  }
}

// Whether a demand takes no more than the request allows a group of its size and minimum.
pub spec fn is_within(request: Request, demand: Demand, minimum: Int, records: Int) -> Bool {
  (demand.quota <= minimum or (demand.quota - 1) * records <= demand.size * request.sample_size)
    and demand.reserves <= request.reserves
}

spec fn claimant(demand: Demand, at: Int, seed: u64) -> Claimant {
  Claimant { size: demand.size, lot: numbers.published(seed, -1 - at) }
}

spec fn claimants_of(demands: [Demand], seed: u64) -> [Claimant] {
  range_list(0, demands.size).map(at => claimant(demands[at], at, seed))
}
