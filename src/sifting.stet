// Gives each shortlisted record its verdict, and puts each group's waiting list together.
import ./numbers
import ./shortlist { Cursor, Member, Shortlist }
import ./sieve { Cutoffs, Verdict }

pub type Sifted {
  pub readonly accepted: List<Size>,  // how many, by group
  waiting: List<Size>,  // the records, a group at a time
  starts: List<Size>,  // where each group's begin among those, and then where the last's end
}

// The records among these that are in a group and get this verdict, in file order.
pub spec fn records_given(
  verdict: Verdict,
  group: Int,
  members: [Member],
  cutoffs: Cutoffs,
  seed: u64,
) -> [Size] {
  members
    .filter(
      member => member.group == group
        and cutoffs.verdict(numbers.published(seed, member.pick.record)) == verdict
    )
    .map(member => member.pick.record)
}

// Whether it has the right count and the right waiting list for a group.
pub spec fn Sifted.has_verdicts(
  self,
  group: Int,
  members: [Member],
  cutoffs: Cutoffs,
  seed: u64,
) -> Bool {
  0 <= group < @accepted.size
    and @starts.size == @accepted.size + 1
    and @accepted[group] == records_given(:accept, group, members, cutoffs, seed).size
    and @starts[group] <= @starts[group + 1] <= @waiting.size
    and @waiting[@starts[group]..@starts[group + 1]]
      == records_given(:wait, group, members, cutoffs, seed)
}

pub fn Sifted.waiting_in(self, group: Size) -> [Size] {
  @waiting[@starts[group]..@starts[group + 1]]
}

pub fn Sifted.total_waiting(self) -> Size { @waiting.size }

pub fn sift(kept: Shortlist, cutoffs: [Cutoffs], seed: u64) -> Sifted {
  claim every group in 0..cutoffs.size {
    result.has_verdicts(group, kept.members, cutoffs[group], seed)
  }

  // This is a counting sort. A group's count goes two places on, so that adding up leaves its start
  // one place on, and filling its range moves that to the next group's start.
  var accepted = List<Size>.filled(cutoffs.size, 0), starts = List<Size>.filled(cutoffs.size + 2, 0)
  count_verdicts(kept, cutoffs, seed, edit accepted, edit starts[2..])
  add_up(edit starts)
  waiting = list_waiting(kept, cutoffs, seed, edit starts[1..])
  starts.pop()
  Sifted { accepted, waiting, starts }
}

fn count_verdicts(
  kept: Shortlist,
  cutoffs: [Cutoffs],
  seed: u64,
  edit accepted: [Size],
  edit waiting: [Size],
) {
  proved require accepted.size == cutoffs.size and waiting.size == cutoffs.size
  proved require every group in 0..cutoffs.size { accepted[group] == 0 and waiting[group] == 0 }
  claim every group in 0..cutoffs.size {
    accepted[group] == records_given(:accept, group, kept.members, cutoffs[group], seed).size
      and waiting[group] == records_given(:wait, group, kept.members, cutoffs[group], seed).size
  }

  var cursor = Cursor()
  for place in 0..kept.size() {
    invariant every group in 0..cutoffs.size {
      accepted[group]
          == records_given(:accept, group, kept.members[..place], cutoffs[group], seed).size
        and waiting[group]
          == records_given(:wait, group, kept.members[..place], cutoffs[group], seed).size
    }

    member = kept.get(place, edit cursor)
    verdict = cutoffs[member.group].verdict(numbers.of_record(seed, member.pick.record))
    accepted[member.group] += Int(verdict is :accept)
    waiting[member.group] += Int(verdict is :wait)
  }
}

// Adds to each count all of those before it.
fn add_up(edit counts: [Size]) {
  proved require counts.size > 0
  claim counts[0] == (old counts)[0] and is_in_order(counts)
  claim every at in 1..counts.size { counts[at] == counts[at - 1] + (old counts)[at] }

  for at in 1..counts.size { counts[at] += counts[at - 1] }
}

// `next` has where each group's waiting records go, and then how many there are in all.
fn list_waiting(kept: Shortlist, cutoffs: [Cutoffs], seed: u64, edit next: [Size]) -> List<Size> {
  proved require next.size == cutoffs.size + 1 and is_in_order(next)
  proved require every group in 0..cutoffs.size {
    next[group + 1]
      == next[group] + records_given(:wait, group, kept.members, cutoffs[group], seed).size
  }

  claim are_filled(result, old next, next, kept.members, cutoffs, seed)

  spec starts = next
  var waiting = List<Size>.filled(next[cutoffs.size], 0), cursor = Cursor()
  for place in 0..kept.size() {
    // Each group's range has its waiting records so far.
    invariant are_filled(waiting, starts, next, kept.members[..place], cutoffs, seed)

    member = kept.get(place, edit cursor)
    prove every group in 0..cutoffs.size {
      spec list = records_given(:wait, group, kept.members[..place + 1], cutoffs[group], seed)
      starts[group] + list.size <= starts[group + 1]
        and list
          == records_given(:wait, group, kept.members[..place], cutoffs[group], seed)
            + if member.group == group
                and cutoffs[group].verdict(numbers.published(seed, member.pick.record)) == :wait {
                  [member.pick.record]
                } else {
                  []
                }
    } by {
      one_more_member(group, kept.members, place, cutoffs[group], seed)
    }

    if cutoffs[member.group].verdict(numbers.of_record(seed, member.pick.record)) is :wait {
      waiting[next[member.group]] = member.pick.record
      next[member.group] += 1
    }
  }

  waiting
}

spec fn is_in_order(starts: [Size]) -> Bool {
  every j in 0..starts.size {
    every i in 0..j { starts[i] <= starts[j] }
  }
}

// Whether each group's waiting records among these members lie from its start up to its `next`.
spec fn are_filled(
  waiting: [Size],
  starts: [Size],
  next: [Size],
  members: [Member],
  cutoffs: [Cutoffs],
  seed: u64,
) -> Bool {
  starts.size == cutoffs.size + 1 and next.size == starts.size and every group in 0..cutoffs.size {
    list = records_given(:wait, group, members, cutoffs[group], seed)
    next[group] == starts[group] + list.size
      and next[group] <= starts[group + 1]
      and next[group] <= waiting.size
      and every at in starts[group]..next[group] { waiting[at] == list[at - starts[group]] }
  }
}

proof fn one_more_member(group: Int, members: [Member], place: Int, cutoffs: Cutoffs, seed: u64) {
  require 0 <= place < members.size

  spec member = members[place]
  spec list = records_given(:wait, group, members[..place + 1], cutoffs, seed)
  claim list.size <= records_given(:wait, group, members, cutoffs, seed).size
  claim list
    == records_given(:wait, group, members[..place], cutoffs, seed)
      + if member.group == group
          and cutoffs.verdict(numbers.published(seed, member.pick.record)) == :wait {
            [member.pick.record]
          } else {
            []
          }
}
