// Sieves each group's shortlisted records, and passes over the file again if a cutoff misses.
import parallel
import ./census { Census, Survey }
import ./numbers
import ./outcome { Outcome }
import ./plan
import ./population { Population, has_record }
import ./shortlist { Member, Pick, Shortlist }
import ./sieve { Cutoffs, Demand, Margin }
import ./sifting
import ./source { Source }
import ./tally { Forecast }

part proofs/draw

pub data Reserve { pick: Pick, rank: Size }

pub type Drawn {
  pub readonly sample: Shortlist,
  pub readonly reserves: List<Reserve>,
  pub readonly effort: Effort,
  pub readonly population: ProofOnly<Population>,  // as the last pass read it
  pub readonly demands: [Demand],
}
  // There's a demand for each group, with that group's size.
  claim every id in @population.groups { id < @demands.size }
  claim every group, demand in @demands { demand.size == @population.size_of(group) }

  // The sample is each group's lowest-numbered records, in file order, and nothing else.
  claim @sample.members.size == @demands.sum(demand => demand.quota)
  claim shortlist.is_in_file_order(@sample.members) and @population.includes(@sample.members)
  claim every record in 1..@population.size() + 1 {
    has_record(@sample.members, record) == is_among_the_lowest(record, @population, @demands)
  }

  claim every group, demand in @demands {
    demand.quota == @sample.members.count(member => member.group == group)
  }

  // The reserves are each group's next lowest, by group and then by rank.
  claim are_the_next_lowest(@reserves, @population, @demands)

spec fn is_among_the_lowest(record: Int, all: Population, demands: [Demand]) -> Bool {
  demands.get(all.group_of(record)) is some(demand) and all.rank_of(record) < demand.quota
}

spec fn are_the_next_lowest(reserves: [Reserve], all: Population, demands: [Demand]) -> Bool {
  reserves.size == demands.sum(demand => demand.reserves) and every group, demand in demands {
    first = demands[..group].sum(earlier => earlier.reserves)
    every at in 0..demand.reserves {
      reserves.get(first + at) is some(reserve)
        and reserve.rank == at + 1
        and all.has_rank(reserve.pick.record, group, demand.quota + at)
    }
  }
}

// How many passes the sieve made, and how many records the last one accepted and kept waiting.
pub data Effort { passes: Size, accepted: Size, waiting: Size }

pub fn draw(
  input: Source,
  survey: Survey,
  forecast: Forecast,
  take counted: Census,
  demands: [Demand],
) -> Drawn {
  from demands
  proved require plan.are_within(forecast.request, demands, counted.groups, counted.records)
  proved require counted.population.seed == forecast.request.seed
  claim if succeeds {
    result.demands == demands and result.population.seed == forecast.request.seed
  }

  claim if succeeds { result.sample.size() == demands.sum(demand => demand.quota) }

  // It's drawn from the records that were counted, whether by the caller or by a later pass.
  claim if succeeds {
    if count_again called {
      last count_again returned again and again.population == result.population
    } else {
      result.population == counted.population
    }
  }

  // The passes come to an end: each miss widens a margin, and a wide one can't miss.
  claim count_again.calls.size <= sieve.most_widenings * demands.size + 1

  spec (first, records) = (counted.population, counted.records)
  var margins = List.filled(demands.size, forecast.margin), passes: Size = 0
  loop {
    invariant plan.are_within(forecast.request, demands, counted.groups, records)
      and margins.size == demands.size
    invariant counted.population.seed == forecast.request.seed and counted.records == records
    invariant passes > 0 or (count_again never called and counted.population == first)
    invariant count_again.calls.size <= passes
    invariant passes + margins.sum(margin => sieve.widenings_left(margin))
      <= sieve.most_widenings * demands.size

    passes += 1
    cutoffs = List.filled_by(demands.size, at => demands[at].cutoffs(margins[at]))
    if passes > 1 or not counted.covers(cutoffs) {
      margin = margins.max() else forecast.margin
      counted = count_again(input, survey, Forecast { ..copy forecast, margin }, counted)
      prove every group in 0..demands.size {
        cutoffs[group].skip_above <= counted.groups[group].ceiling
      } by {
        prove margins[group] <= margin
      }
    }

    seed = forecast.request.seed
    counted.drop_skipped(cutoffs, seed)
    sifted = sifting.sift(counted.shortlist, cutoffs, seed)
    outcomes = parallel.filled_by(demands.size, group => {
      outcome.of_group(group, demands[group], cutoffs[group], sifted, counted, seed)
    })

    if outcomes.all(found => found is not none) {
      effort = Effort { passes, accepted: sifted.accepted.sum(), waiting: sifted.total_waiting() }
      return collect(counted, demands, outcomes, seed, effort)
    }

    prove every group, found in outcomes {
      found is not none or margins[group] < sieve.wide_margin
    } by {
      outcome.wide_margins_never_miss(counted.population, group, demands[group], margins[group])
    }

    widen(edit margins, outcomes)
  }
}

// Widens the margins of the groups that missed.
fn widen(edit margins: [Margin], outcomes: [Outcome?]) {
  proved require margins.size == outcomes.size and any found in outcomes { found is none }
  proved require every group, found in outcomes {
    found is not none or margins[group] < sieve.wide_margin
  }

  claim never panics
  claim margins.sum(margin => sieve.widenings_left(margin))
    < (old margins).sum(margin => sieve.widenings_left(margin))

  spec before = margins
  for group, found in outcomes {
    invariant margins.sum(margin => sieve.widenings_left(margin))
        + outcomes[..group].count(each => each is none)
      == before.sum(margin => sieve.widenings_left(margin))

    if found is none { margins[group] = sieve.wider(margins[group]) }
  }
}

// Makes a new shortlist, and fails if the groups aren't what they were.
fn count_again(input: Source, survey: Survey, forecast: Forecast, take before: Census) -> Census {
  claim if succeeds {
    result.records == before.records
      and census.have_high_ceilings(result.groups, Forecast { ..forecast, records: before.records })
  }

  claim if succeeds { result.population.seed == forecast.request.seed }
  claim if succeeds {
    result.groups.size == before.groups.size and every at, group in result.groups {
      group.name == before.groups[at].name and group.size == before.groups[at].size
    }
  }

  records = before.records
  earlier_groups = before.into_groups()  // This frees the old shortlist's memory for the new one.
  again = survey.take_census(input, Forecast { ..forecast, records })
  if again.groups.size != earlier_groups.size { fail input.changed() }
  for at, group in again.groups {
    earlier = earlier_groups[at]
    if group.name != earlier.name or group.size != earlier.size { fail input.changed() }
  }

  again
}

// Narrows the shortlist down to the sample, once no group has missed.
fn collect(
  take counted: Census,
  demands: [Demand],
  outcomes: [Outcome?],
  seed: u64,
  effort: Effort,
) -> Drawn {
  from demands
  proved require plan.are_for(demands, counted.groups) and seed == counted.population.seed
  proved require are_right(outcomes, demands, counted)
  claim result.population == counted.population and result.demands == demands

  spec all = counted.population
  spec chosen = those_chosen(counted.shortlist.members, outcomes, seed)
  proof the_lowest_are_chosen(counted, demands, outcomes)
  proof every_quota_is_filled(counted, demands, outcomes)
  reserves = rank_reserves(outcomes, proof_only(demands), proof_only(all))

  var sample = counted.into_shortlist()
  sample.retain((group, record) => {
    outcomes[group] is some(found) and found.chooses(numbers.of_record(seed, record))
  })

  prove sample.members == chosen
  Drawn { sample, reserves, effort, population: proof_only(all), demands }
}

fn rank_reserves(
  outcomes: [Outcome?],
  demands: ProofOnly<List<Demand>>,
  all: ProofOnly<Population>,
) -> List<Reserve> {
  proved require outcomes.size == demands.size
  proved require every group, each in outcomes {
    each is some(found) and found.has_reserves(group, demands[group], all)
  }

  claim are_the_next_lowest(result, all, demands)

  var reserves = List<Reserve>()
  for each in outcomes {
    some(found) = each else panic("no group has missed")
    spec before = reserves
    for place, pick in found.reserves {
      invariant reserves.size == before.size + place and reserves[..before.size] == before
      invariant every at in 0..place {
        reserves[before.size + at].rank == at + 1
          and reserves[before.size + at].pick == found.reserves[at]
      }

      reserves.push(Reserve { pick, rank: place + 1 })
    }
  }

  reserves
}
