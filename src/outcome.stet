// Finds where one group's sample ends, and its reserves, from its waiting list.
import ./census { Census }
import ./numbers
import ./population { Population, has_record }
import ./shortlist { Member, Pick }
import ./sieve { Candidate, Cutoffs, Demand, Margin, rank }
import ./sifting { Sifted, records_given }

part proofs/outcome

// A group's sample is its records with numbers up to `highest`, if it has any.
pub data Outcome { highest: u64?, reserves: List<Pick> }

pub inline fn Outcome.chooses(self, number: u64) -> Bool {
  claim result == (number < @limit())

  @highest is some(highest) and number <= highest
}

pub spec fn Outcome.limit(self) -> Int {
  if @highest is some(highest) { highest + 1 } else { 0 }
}

// Whether it chooses just the group's quota, all from the shortlist, and its reserves come next.
pub spec fn Outcome.is_right(self, group: Int, demand: Demand, counted: Census) -> Bool {
  0 <= group < counted.groups.size
    and @limit() <= counted.groups[group].ceiling + 1
    and counted.population.count_below(group, @limit()) == demand.quota
    and @has_reserves(group, demand, counted.population)
}

pub spec fn Outcome.has_reserves(self, group: Int, demand: Demand, all: Population) -> Bool {
  @reserves.size == demand.reserves
    and every at, pick in @reserves { all.has_rank(pick.record, group, demand.quota + at) }
}

// Whether these cutoffs accept too many of the group's records, or skip too many.
pub spec fn misses(cutoffs: Cutoffs, group: Int, demand: Demand, all: Population) -> Bool {
  all.count_below(group, cutoffs.accept_below) > demand.quota
    or all.count_below(group, cutoffs.skip_above + 1) < demand.quota + demand.reserves
}

// Returns none if a cutoff missed.
pub fn of_group(
  group: Size,
  demand: Demand,
  cutoffs: Cutoffs,
  sifted: Sifted,
  counted: Census,
  seed: u64,
) -> Outcome? {
  spec all = counted.population
  spec members = counted.shortlist.members
  proved require group < counted.groups.size and cutoffs.skip_above <= counted.groups[group].ceiling
  proved require seed == all.seed and sifted.has_verdicts(group, members, cutoffs, seed)
  claim if result is some(found) { found.is_right(group, demand, counted) }
  claim (result is none) == misses(cutoffs, group, demand, all)

  candidates = sifted.waiting_in(group).map(record => {
    Candidate { number: numbers.of_record(seed, record), record }
  })

  spec waiting = candidates
  prove are_the_waiting(waiting, group, members, cutoffs, seed)
  proof {
    waiting_are_members(waiting, group, members, cutoffs, seed)
    verdicts_are_counted(counted, group, waiting, cutoffs, cutoffs.accept_below)
    verdicts_are_counted(counted, group, waiting, cutoffs, cutoffs.skip_above + 1)
  }

  prove rank(cutoffs.accept_below, waiting) == 0
    and rank(cutoffs.skip_above + 1, waiting) == waiting.size
  selection = try demand.select(sifted.accepted[group], candidates)
  proof if selection.promoted.last() is some(last) {
    next_number_ranks_next(waiting, last)
    verdicts_are_counted(counted, group, waiting, cutoffs, last.number + 1)
  }

  prove every at, reserve in selection.reserves {
    has_record(members, reserve.record) and all.has_rank(reserve.record, group, demand.quota + at)
  } by {
    prove waiting.has(reserve)
    verdicts_are_counted(counted, group, waiting, cutoffs, reserve.number)
  }

  highest_accepted: u64? = if cutoffs.accept_below > 0 { cutoffs.accept_below - 1 } else { none }
  Outcome {
    highest: selection.promoted.last()?.number else highest_accepted,
    reserves: selection.reserves.map(candidate => counted.shortlist.find(candidate.record)),
  }
}

// A wide margin can't miss, even in a group that has no place in the sample.
pub proof fn wide_margins_never_miss(all: Population, group: Int, demand: Demand, margin: Margin) {
  require demand.size == all.size_of(group)
  claim if margin >= sieve.wide_margin { not misses(demand.cutoffs(margin), group, demand, all) }

  // The widest cutoffs skip nothing.
  population.all_are_below_the_top(all, group)
}
