// Sieves each group's shortlisted records, and passes over the file again if a cutoff misses.
import ./census { Census, Survey }
import ./numbers
import ./shortlist { Pick, Shortlist }
import ./sieve { Candidate, Cutoffs, Demand, Margin }
import ./source { Source }
import ./tally { Forecast }

pub data Reserve { pick: Pick, rank: Size }

pub data Drawn {
  sample: Shortlist,        // in file order
  reserves: List<Reserve>,  // by group, and then by rank
  effort: Effort,
}

// How many passes the sieve made, and how many records the last one accepted and kept waiting.
pub data Effort { passes: Size, accepted: Size, waiting: Size }

pub fn draw(
  input: Source,
  survey: Survey,
  forecast: Forecast,
  take counted: Census,
  demands: [Demand],
) -> Drawn {
  tested claim if succeeds { result.sample.size() == demands.sum(demand => demand.quota) }

  var margins = List.filled(demands.size, forecast.margin), passes: Size = 0
  loop {
    passes += 1
    cutoffs = List.filled_by(demands.size, at => demands[at].cutoffs(margins[at]))
    if passes > 1 or not counted.covers(cutoffs) {
      margin = margins.max() else forecast.margin
      counted = count_again(input, survey, Forecast { ..forecast, margin }, counted)
      if not counted.covers(cutoffs) { panic("no ceiling is too low once the count is known") }
    }

    var sifted = sift(edit counted.shortlist, cutoffs, forecast.request.seed)
    effort = Effort {
      passes,
      accepted: sifted.accepted_counts.sum(),
      waiting: sifted.waiting.sum(list => list.size),
    }

    var reserves = List<Reserve>(), has_missed = false
    for at, demand in demands {
      selection = demand.select(sifted.accepted_counts[at], sifted.waiting[at].take()) else {
        margins[at] = sieve.wider(margins[at])
        has_missed = true
        continue
      }

      for candidate in selection.promoted { sifted.is_chosen[candidate.place] = true }
      for place, candidate in selection.reserves {
        reserves.push(Reserve { pick: counted.shortlist.pick(candidate.place), rank: place + 1 })
      }
    }

    if not has_missed {
      sample = only_chosen(take counted.shortlist, sifted.is_chosen)
      if sample.size() != demands.sum(demand => demand.quota) {
        panic("every group has filled its quota")
      }

      return Drawn { sample, reserves, effort }
    }
  }
}

// Makes a new shortlist, and fails if the groups aren't what they were.
fn count_again(input: Source, survey: Survey, forecast: Forecast, take before: Census) -> Census {
  before.shortlist = Shortlist()  // This frees its memory for the new one.
  again = survey.take_census(input, Forecast { ..forecast, records: before.records })
  if again.groups.size != before.groups.size { fail input.changed() }
  for at, group in again.groups {
    earlier = before.groups[at]
    if group.name != earlier.name or group.size != earlier.size { fail input.changed() }
  }

  again
}

fn only_chosen(take kept: Shortlist, is_chosen: [Bool]) -> Shortlist {
  var place: Size = 0
  kept.retain((_, _) => {
    place += 1
    is_chosen[place - 1]
  })

  kept.shrink()
  kept
}

// The verdicts on the records that weren't skipped.
data Sifted {
  is_chosen: List<Bool>,           // by place on the shortlist
  accepted_counts: List<Size>,     // by group
  waiting: List<List<Candidate>>,  // by group
}

// Drops the records that are skipped, and sorts the rest into the accepted and the waiting.
fn sift(edit kept: Shortlist, cutoffs: [Cutoffs], seed: u64) -> Sifted {
  var sifted = Sifted {
    is_chosen: [],
    accepted_counts: List.filled(cutoffs.size, 0),
    waiting: List.filled(cutoffs.size, []),
  }

  kept.retain((group, record) => {
    number = numbers.of_record(seed, record)
    verdict = cutoffs[group].verdict(number)
    match verdict {
      :accept => sifted.accepted_counts[group] += 1
      :wait => sifted.waiting[group].push(Candidate { number, place: sifted.is_chosen.size })
      :skip => return false
    }

    sifted.is_chosen.push(verdict is :accept)
    true
  })

  sifted
}
