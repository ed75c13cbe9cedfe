// Sieves each group's shortlisted records, and passes over the file again if a cutoff misses.
import parallel
import ./census { Census, Survey }
import ./numbers
import ./outcome { Outcome }
import ./shortlist { Pick, Shortlist }
import ./sieve { Demand, Margin }
import ./sifting
import ./source { Source }
import ./tally { Forecast }

pub data Reserve { pick: Pick, rank: Size }

pub data Drawn {
  sample: Shortlist,        // in file order
  reserves: List<Reserve>,  // by group, and then by rank
  effort: Effort,
}

// How many passes the sieve made, and how many records the last one accepted and kept waiting.
pub data Effort { passes: Size, accepted: Size, waiting: Size }

pub fn draw(
  input: Source,
  survey: Survey,
  forecast: Forecast,
  take counted: Census,
  demands: [Demand],
) -> Drawn {
  claim if succeeds { result.sample.size() == demands.sum(demand => demand.quota) }

  var margins = List.filled(demands.size, forecast.margin), passes: Size = 0
  loop {
    passes += 1
    cutoffs = List.filled_by(demands.size, at => demands[at].cutoffs(margins[at]))
    if passes > 1 or not counted.covers(cutoffs) {
      margin = margins.max() else forecast.margin
      counted = count_again(input, survey, Forecast { ..forecast, margin }, counted)
      if not counted.covers(cutoffs) { panic("no ceiling is too low once the count is known") }
    }

    seed = forecast.request.seed
    sifted = sifting.sift(counted.shortlist, cutoffs, seed)
    outcomes = parallel.filled_by(demands.size, group => {
      outcome.of_group(group, demands[group], cutoffs[group], sifted, counted, seed)
    })

    var has_missed = false
    for group, found in outcomes {
      if found is none {
        margins[group] = sieve.wider(margins[group])
        has_missed = true
      }
    }

    if not has_missed {
      effort = Effort { passes, accepted: sifted.accepted.sum(), waiting: sifted.total_waiting() }
      drawn = collect(counted.into_shortlist(), outcomes, seed, effort)
      if drawn.sample.size() != demands.sum(demand => demand.quota) {
        panic("every group has filled its quota")
      }

      return drawn
    }
  }
}

// Makes a new shortlist, and fails if the groups aren't what they were.
fn count_again(input: Source, survey: Survey, forecast: Forecast, take before: Census) -> Census {
  records = before.records
  earlier_groups = before.into_groups()  // This frees the old shortlist's memory for the new one.
  again = survey.take_census(input, Forecast { ..forecast, records })
  if again.groups.size != earlier_groups.size { fail input.changed() }
  for at, group in again.groups {
    earlier = earlier_groups[at]
    if group.name != earlier.name or group.size != earlier.size { fail input.changed() }
  }

  again
}

// Narrows the shortlist down to the sample, once no group has missed.
fn collect(take kept: Shortlist, outcomes: [Outcome?], seed: u64, effort: Effort) -> Drawn {
  kept.retain((group, record) => {
    outcomes[group] is some(found) and found.chooses(numbers.of_record(seed, record))
  })

  var reserves = List<Reserve>()
  for each in outcomes {
    some(found) = each else panic("no group has missed")
    for place, pick in found.reserves { reserves.push(Reserve { pick, rank: place + 1 }) }
  }

  Drawn { sample: kept, reserves, effort }
}
