// The file as the claims see it: each record has a group and a random number. None of this is ever
// built, so it can be slow and obvious.
import ./groups { Id }
import ./numbers
import ./shortlist { Member }

// `groups` has each record's group, in file order. The first record is 1.
pub spec data Population { seed: u64, groups: List<Id> }

pub spec fn Population.size(self) -> Int { @groups.size }

pub spec fn Population.size_of(self, group: Int) -> Int { @groups.count(id => id == group) }

pub spec fn Population.group_of(self, record: Int) -> Id { @groups.get(record - 1) else 0 }

pub spec fn Population.number_of(self, record: Int) -> u64 { numbers.published(@seed, record) }

// Whether these are all its records, each with its own group.
pub spec fn Population.includes(self, members: [Member]) -> Bool {
  every member in members {
    1 <= member.pick.record <= @size() and member.group == @group_of(member.pick.record)
  }
}

pub spec fn has_record(members: [Member], record: Int) -> Bool {
  any member in members { member.pick.record == record }
}

// If every item is in one of the groups, their sizes add up to the number of items.
pub proof fn sizes_add_up(groups: [Id], sizes: [Int]) {
  require every at, size in sizes { size == groups.count(id => id == at) }
  claim sizes.sum() == groups.count(id => id < sizes.size)
  claim if every id in groups { id < sizes.size } { sizes.sum() == groups.size }

  if sizes.size > 0 {
    sizes_add_up(groups, sizes[..sizes.size - 1])
    one_more_group(groups, sizes.size)
  }
}

proof fn one_more_group(groups: [Id], limit: Int) {
  claim groups.count(id => id < limit)
    == groups.count(id => id < limit - 1) + groups.count(id => id == limit - 1)
}
