// The lemmas behind outcome.stet's claims, which tie ranks on a waiting list to ranks in the file.
part of outcome

spec fn are_the_waiting(
  waiting: [Candidate],
  group: Int,
  members: [Member],
  cutoffs: Cutoffs,
  seed: u64,
) -> Bool {
  waiting == records_given(:wait, group, members, cutoffs, seed)
    .map(record => Candidate { number: numbers.published(seed, record), record })
}

proof fn waiting_are_members(
  waiting: [Candidate],
  group: Int,
  members: [Member],
  cutoffs: Cutoffs,
  seed: u64,
) {
  require shortlist.is_in_file_order(members),
    are_the_waiting(waiting, group, members, cutoffs, seed)
  claim sieve.has_distinct_numbers(waiting)
  claim every candidate in waiting {
    candidate.number == numbers.published(seed, candidate.record)
      and cutoffs.accept_below <= candidate.number <= cutoffs.skip_above
      and any member in members {
        member.pick.record == candidate.record and member.group == group
      }
  }

  prove every j in 0..waiting.size {
    every i in 0..j { waiting[i].number != waiting[j].number }
  } by {
    prove waiting[i].record < waiting[j].record
    numbers.no_two_share_a_number(seed, waiting[i].record, waiting[j].record)
  }
}

// The file's records below a limit on the waiting list are the accepted ones and those that wait.
proof fn verdicts_are_counted(
  counted: Census,
  group: Int,
  waiting: [Candidate],
  cutoffs: Cutoffs,
  limit: Int,
) {
  spec all = counted.population
  spec members = counted.shortlist.members

  require 0 <= group < counted.groups.size, cutoffs.skip_above <= counted.groups[group].ceiling
  require cutoffs.accept_below <= limit <= cutoffs.skip_above + 1
  require are_the_waiting(waiting, group, members, cutoffs, all.seed)

  claim all.count_below(group, limit)
    == records_given(:accept, group, members, cutoffs, all.seed).size + rank(limit, waiting)

  census.low_records_are_all_there(counted, group, limit)
  members_are_counted(members, group, cutoffs, all.seed, limit)
}

proof fn members_are_counted(
  members: [Member],
  group: Int,
  cutoffs: Cutoffs,
  seed: u64,
  limit: Int,
) {
  require cutoffs.accept_below <= limit <= cutoffs.skip_above + 1
  claim members.count(
    member => member.group == group and numbers.published(seed, member.pick.record) < limit
  )
    == records_given(:accept, group, members, cutoffs, seed).size
      + rank(limit, records_given(:wait, group, members, cutoffs, seed)
        .map(record => Candidate { number: numbers.published(seed, record), record }))
}

proof fn next_number_ranks_next(waiting: [Candidate], one: Candidate) {
  require sieve.has_distinct_numbers(waiting), waiting.has(one)
  claim rank(one.number + 1, waiting) == rank(one.number, waiting) + 1
}
