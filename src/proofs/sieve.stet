// The lemmas behind sieve.stet's claims.
part of sieve

proof fn accepted_rank(group: [Candidate], cutoffs: Cutoffs, record: Candidate) {
  require record.number < cutoffs.accept_below
  claim rank(record.number, group) + Int(group.has(record)) <= given(:accept, group, cutoffs).size
}

proof fn waiting_rank(group: [Candidate], cutoffs: Cutoffs, number: u64) {
  require cutoffs.accept_below <= number <= cutoffs.skip_above
  claim rank(number, group)
    == given(:accept, group, cutoffs).size + rank(number, given(:wait, group, cutoffs))
}

proof fn sorting_ranks(sorted: [Candidate], records: [Candidate]) {
  require is_permutation(sorted, records), sorted.sorted((a, b) => a.number < b.number)
  claim if has_distinct_numbers(records) { are_ranked_from(0, sorted, records) }

  if has_distinct_numbers(records) {
    prove every at in 0..sorted.size { rank(sorted[at].number, records) == at } by {
      rank_is_position(sorted, at)
    }
  }
}

proof fn rank_is_position(sorted: [Candidate], at: Int) {
  require 0 <= at < sorted.size
  require every i in 0..sorted.size { (sorted[i].number < sorted[at].number) == (i < at) }
  claim rank(sorted[at].number, sorted) == at
}
