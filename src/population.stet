// The file as the claims see it: each record has a group and a random number. None of this is ever
// built, so it can be slow and obvious.
import ./groups { Id }
import ./numbers
import ./shortlist { Member, is_in_file_order }

part proofs/population

// `groups` has each record's group, in file order. The first record is 1.
pub spec data Population { seed: u64, groups: List<Id> }

pub spec fn Population.size(self) -> Int { @groups.size }

pub spec fn Population.size_of(self, group: Int) -> Int { @groups.count(id => id == group) }

pub spec fn Population.group_of(self, record: Int) -> Id { @groups.get(record - 1) else 0 }

pub spec fn Population.number_of(self, record: Int) -> u64 { numbers.published(@seed, record) }

// How many of a group's records have a number below `limit`.
pub spec fn Population.count_below(self, group: Int, limit: Int) -> Int {
  range_list(1, @size() + 1)
    .count(record => @group_of(record) == group and @number_of(record) < limit)
}

// A group's lowest-numbered record has rank 0.
pub spec fn Population.rank_of(self, record: Int) -> Int {
  @count_below(@group_of(record), @number_of(record))
}

pub spec fn Population.has_rank(self, record: Int, group: Int, rank: Int) -> Bool {
  1 <= record <= @size() and @group_of(record) == group and @rank_of(record) == rank
}

// Whether each member is one of its records, and has that record's group.
pub spec fn Population.includes(self, members: [Member]) -> Bool {
  every member in members {
    1 <= member.pick.record <= @size() and member.group == @group_of(member.pick.record)
  }
}

pub spec fn has_record(members: [Member], record: Int) -> Bool {
  any member in members { member.pick.record == record }
}
