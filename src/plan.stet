// Decides what to take from each group.
import ./apportion { Claimant }
import ./census { Census }
import ./numbers
import ./sieve { Demand }

// What the auditor asked for. The reserves are for each group.
pub data Request { sample_size: Size, reserves: Size, seed: u64 }

pub data TooFewRecords { records: Size }

// Returns a demand for each of the census's groups.
pub fn demands(counted: Census, request: Request) -> List<Demand> {
  claim fails == (request.sample_size > counted.records)
  claim if succeeds { result.sum(demand => demand.quota) == request.sample_size }

  if request.sample_size > counted.records { fail TooFewRecords { records: counted.records } }

  claimants = List.filled_by(counted.groups.size, at => {
    Claimant { size: counted.groups[at].size, lot: numbers.of_group(request.seed, at) }
  })

  // allow(slow-guard): it's checked once in a run.
  quotas = apportion.quotas(claimants, request.sample_size)
  var planned = List<Demand>()
  for at, group in counted.groups {
    planned.push(Demand(group.size, quotas[at], request.reserves))
  }

  planned
}
