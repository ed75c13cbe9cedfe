// Lemmas about counting a population's records.
part of population

// If every item is in one of the groups, their sizes add up to the number of items.
pub proof fn sizes_add_up(groups: [Id], sizes: [Int]) {
  require every at, size in sizes { size == groups.count(id => id == at) }
  claim sizes.sum() == groups.count(id => id < sizes.size)
  claim if every id in groups { id < sizes.size } { sizes.sum() == groups.size }

  if sizes.size > 0 {
    sizes_add_up(groups, sizes[..sizes.size - 1])
    one_more_group(groups, sizes.size)
  }
}

proof fn one_more_group(groups: [Id], limit: Int) {
  claim groups.count(id => id < limit)
    == groups.count(id => id < limit - 1) + groups.count(id => id == limit - 1)
}

// A list in file order that has all the records of some kind has as many of them as the file does.
pub proof fn counts_agree(members: [Member], last: Int, is_of_kind: fn(Int) -> Bool) {
  require last >= 0,
    is_in_file_order(members),
    every member in members { 1 <= member.pick.record <= last }
  require every record in 1..last + 1 {
    if is_of_kind(record) { has_record(members, record) }
  }

  decreases last
  claim members.count(member => is_of_kind(member.pick.record))
    == range_list(1, last + 1).count(is_of_kind)

  if last > 0 {
    if members.last() is some(member) and member.pick.record == last {
      counts_agree(members[..members.size - 1], last - 1, is_of_kind)
    } else {
      counts_agree(members, last - 1, is_of_kind)
    }
  }
}

// Being under a limit is the same as having a rank below the number of records that are.
pub proof fn limit_is_a_rank(all: Population, record: Int, limit: Int) {
  require 1 <= record <= all.size()
  claim (all.number_of(record) < limit)
    == (all.rank_of(record) < all.count_below(all.group_of(record), limit))

  (group, number) = (all.group_of(record), all.number_of(record))
  records = range_list(1, all.size() + 1)
  prove records[record - 1] == record
  if number < limit {
    fewer_pass(
      records,
      record,
      other => all.group_of(other) == group and all.number_of(other) < number,
      other => all.group_of(other) == group and all.number_of(other) < limit,
    )
  } else {
    fewer_pass(
      records,
      record,
      other => all.group_of(other) == group and all.number_of(other) < limit,
      other => all.group_of(other) == group and all.number_of(other) < number,
    )
  }
}

proof fn fewer_pass(records: [Int], one: Int, strict: fn(Int) -> Bool, loose: fn(Int) -> Bool) {
  require every record in records {
    if strict(record) { loose(record) }
  }

  claim records.count(strict) + Int(records.has(one) and loose(one) and not strict(one))
    <= records.count(loose)
}

// No number is as high as 2^64.
pub proof fn all_are_below_the_top(all: Population, group: Int) {
  claim all.count_below(group, 1 << 64) == all.size_of(group)

  sizes_by_record(all.groups, all.size(), group)
  count_same(
    range_list(1, all.size() + 1),
    record => all.group_of(record) == group and all.number_of(record) < 1 << 64,
    record => (all.groups.get(record - 1) else 0) == group,
  )
}

proof fn sizes_by_record(groups: [Id], last: Int, group: Int) {
  require 0 <= last <= groups.size
  claim range_list(1, last + 1).count(record => (groups.get(record - 1) else 0) == group)
    == groups[..last].count(id => id == group)
}
