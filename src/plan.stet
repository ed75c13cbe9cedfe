// Decides what to take from each group.
import ./apportion { Claimant }
import ./census { Census }
import ./groups
import ./numbers
import ./sieve { Demand }

// What the auditor asked for. The reserves are for each group.
pub data Request { sample_size: Size, reserves: Size, seed: u64 }

pub data Stratum { id: groups.Id, name: List<List<u8>>, demand: Demand }

pub data TooFewRecords { records: Size }

// Returns the groups in order of name.
pub fn strata(counted: Census, request: Request) -> List<Stratum> {
  claim fails == (request.sample_size > counted.records)
  claim if succeeds {
    result.sum(stratum => stratum.demand.quota) == request.sample_size
  }

  if request.sample_size > counted.records { fail TooFewRecords { records: counted.records } }

  var found = List<Group>()
  for id, size in counted.sizes {
    if size > 0 {
      found.push(Group { id, name: counted.groups.name(id), size })
    }
  }

  found.sort_with((a, b) => a.name < b.name)
  claimants = List.filled_by(found.size, at => {
    Claimant { size: found[at].size, lot: numbers.of_group(request.seed, at) }
  })

  // allow(slow-guard): it's checked once in a run.
  quotas = apportion.quotas(claimants, request.sample_size)
  var planned = List<Stratum>()
  for at, group in take found {
    demand = Demand(group.size, quotas[at], request.reserves)
    planned.push(Stratum { id: group.id, name: take group.name, demand })
  }

  planned
}

data Group { id: groups.Id, name: List<List<u8>>, size: Size }
