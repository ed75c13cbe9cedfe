// Lemmas about counting a population's records.
part of population

// If every item is in one of the groups, their sizes add up to the number of items.
pub proof fn sizes_add_up(groups: [Id], sizes: [Int]) {
  require every at, size in sizes { size == groups.count(id => id == at) }
  claim sizes.sum() == groups.count(id => id < sizes.size)
  claim if every id in groups { id < sizes.size } { sizes.sum() == groups.size }

  if sizes.size > 0 { sizes_add_up(groups, sizes[..sizes.size - 1]) }
}

// A list in file order that has all the records of some kind has as many of them as the file does.
pub proof fn counts_agree(members: [Member], last: Int, is_of_kind: fn(Int) -> Bool) {
  require last >= 0,
    is_in_file_order(members),
    every member in members { 1 <= member.pick.record <= last }
  require every record in 1..last + 1 {
    if is_of_kind(record) { has_record(members, record) }
  }

  decreases last
  claim members.count(member => is_of_kind(member.pick.record))
    == range_list(1, last + 1).count(is_of_kind)

  if last > 0 {
    if members.last() is some(member) and member.pick.record == last {
      counts_agree(members[..members.size - 1], last - 1, is_of_kind)
    } else {
      counts_agree(members, last - 1, is_of_kind)
    }
  }
}

// Being under a limit is the same as having a rank below the number of records that are.
pub proof fn limit_is_a_rank(all: Population, record: Int, limit: Int) {
  require 1 <= record <= all.size()
  claim (all.number_of(record) < limit)
    == (all.rank_of(record) < all.count_below(all.group_of(record), limit))

  records = range_list(1, all.size() + 1)
  prove records[record - 1] == record
}

// No number is as high as 2^64.
pub proof fn all_are_below_the_top(all: Population, group: Int) {
  claim all.count_below(group, 1 << 64) == all.size_of(group)
}
