// The terms and lemmas behind draw.stet's claims.
part of draw

spec fn are_right(outcomes: [Outcome?], demands: [Demand], counted: Census) -> Bool {
  outcomes.size == demands.size and every group, each in outcomes {
    each is some(found) and found.is_right(group, demands[group], counted)
  }
}

spec fn limit_of(group: Int, outcomes: [Outcome?]) -> Int {
  if 0 <= group < outcomes.size and outcomes[group] is some(found) { found.limit() } else { 0 }
}

spec fn those_chosen(members: [Member], outcomes: [Outcome?], seed: u64) -> [Member] {
  members.filter(
    member => numbers.published(seed, member.pick.record) < limit_of(member.group, outcomes)
  )
}

proof fn the_lowest_are_chosen(counted: Census, demands: [Demand], outcomes: [Outcome?]) {
  spec all = counted.population
  spec chosen = those_chosen(counted.shortlist.members, outcomes, all.seed)

  require plan.are_for(demands, counted.groups), are_right(outcomes, demands, counted)

  claim all.includes(chosen)
  claim every record in 1..all.size() + 1 {
    has_record(chosen, record) == is_among_the_lowest(record, all, demands)
  } by {
    limit = limit_of(all.group_of(record), outcomes)
    population.limit_is_a_rank(all, record, limit)
  }
}

proof fn every_quota_is_filled(counted: Census, demands: [Demand], outcomes: [Outcome?]) {
  spec members = counted.shortlist.members
  spec chosen = those_chosen(members, outcomes, counted.population.seed)

  require plan.are_for(demands, counted.groups), are_right(outcomes, demands, counted)

  claim chosen.size == demands.sum(demand => demand.quota)
  claim every group, demand in demands {
    demand.quota == chosen.count(member => member.group == group)
  }

  groups = chosen.map(member => member.group)
  prove every group, demand in demands { demand.quota == groups.count(id => id == group) } by {
    census.low_records_are_all_there(counted, group, limit_of(group, outcomes))
    chosen_in_group(members, outcomes, counted.population.seed, group)
  }

  population.sizes_add_up(groups, demands.map(demand => demand.quota))
}

proof fn chosen_in_group(members: [Member], outcomes: [Outcome?], seed: u64, group: Int) {
  claim those_chosen(members, outcomes, seed).map(member => member.group).count(id => id == group)
    == members.count(
      member => member.group == group
        and numbers.published(seed, member.pick.record) < limit_of(group, outcomes)
    )
}
