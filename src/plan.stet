// Decides what to take from each group.
import ./apportion { Claimant, deserves_more, shortfall }
import ./census { Census, Group }
import ./minimums { Minimums }
import ./numbers
import ./sieve { Demand }

// What the auditor asked for. The reserves are for each group.
pub data Request { sample_size: Size, reserves: Size, seed: u64, minimums: Minimums = Minimums([]) }

pub data TooFewRecords { records: Size }

// Returns a demand for each of the census's groups.
pub fn demands(counted: Census, request: Request) -> List<Demand> {
  claim fails == (request.sample_size > counted.records)
  claim if succeeds { result.sum(demand => demand.quota) == request.sample_size }
  claim if succeeds { are_for(result, counted.groups) and meet(request, result) }

  if request.sample_size > counted.records { fail TooFewRecords { records: counted.records } }

  claimants = List.filled_by(counted.groups.size, at => {
    Claimant { size: counted.groups[at].size, lot: numbers.of_group(request.seed, at) }
  })

  // allow(slow-guard): it's checked once in a run.
  quotas = apportion.quotas(claimants, request.sample_size)
  var planned = List<Demand>()
  for at, group in counted.groups {
    invariant planned.size == at and planned.sum(demand => demand.quota) == quotas[..at].sum()
    invariant every k, demand in planned {
      demand.size == counted.groups[k].size
        and demand.quota == quotas[k]
        and demand.has_reserves(request.reserves)
    }

    planned.push(Demand(group.size, quotas[at], request.reserves))
  }

  prove planned.sum(demand => demand.size) == counted.records
  prove claimants.sum(group => group.size) == counted.records
  prove every at in 0..planned.size { claimant(planned[at], at, request.seed) == claimants[at] }
  planned
}

pub spec fn are_for(demands: [Demand], groups: [Group]) -> Bool {
  demands.size == groups.size and every at, group in groups { demands[at].size == group.size }
}

// Whether the demands divide the sample as README.md says, and have the reserves that were asked
// for.
pub spec fn meet(request: Request, demands: [Demand]) -> Bool {
  (wanted, records) = (request.sample_size, demands.sum(demand => demand.size))
  demands.sum(demand => demand.quota) == wanted
    and (every demand in demands { demand.has_reserves(request.reserves) })
    and (every demand in demands {
      records == 0 or -records < demand.size * wanted - demand.quota * records < records
    })
    and every i in 0..demands.size {
      every j in 0..demands.size {
        a = claimant(demands[i], i, request.seed)
        b = claimant(demands[j], j, request.seed)
        if records > 0
            and shortfall(a, demands[i].quota, wanted, records) < 0
            and shortfall(b, demands[j].quota, wanted, records) >= 0 {
          not deserves_more(b, a, wanted, records)
        }
      }
    }
}

// Whether a demand takes no more than the request allows a group of its size and minimum.
pub spec fn is_within(request: Request, demand: Demand, minimum: Int, records: Int) -> Bool {
  (demand.quota <= minimum or (demand.quota - 1) * records <= demand.size * request.sample_size)
    and demand.reserves <= request.reserves
}

spec fn claimant(demand: Demand, at: Int, seed: u64) -> Claimant {
  Claimant { size: demand.size, lot: numbers.published(seed, -1 - at) }
}
