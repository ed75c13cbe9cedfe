// The terms and lemmas behind census.stet's claims.
part of census

// Whether these are the Ids that have any records, each once.
spec fn are_the_counted(ids: [Id], counts: [Count]) -> Bool {
  ids.all_distinct(id => id)
    and (every id in ids { id < counts.size and counts[id].size > 0 })
    and every id, count in counts {
      if count.size > 0 {
        any other in ids { other == id }
      }
    }
}

spec fn are_sorted_by_name(ids: [Id], names: [Name]) -> Bool {
  (every id in ids { id < names.size })
    and every at in 1..ids.size { names[ids[at - 1]] <= names[ids[at]] }
}

// Whether `places` sends each of these Ids to a group that has its name and has taken in its count.
spec fn are_merged(
  merged: [Group],
  places: [Id],
  ids: [Id],
  counts: [Count],
  names: [Name],
) -> Bool {
  are_in_name_order(merged)
    and (every id in ids {
      id < places.size
        and id < counts.size
        and id < names.size
        and places[id] < merged.size
        and merged[places[id]].name == names[id]
        and merged[places[id]].ceiling <= counts[id].ceiling
    })
    and every at, group in merged { group.size == size_placed(at, ids, places, counts) }
}

// Whether each group's ceiling is that of an Id with its name, and no more records than it has.
spec fn have_counted_ceilings(merged: [Group], counts: [Count], names: [Name]) -> Bool {
  every group in merged {
    any id, count in counts {
      count.ceiling == group.ceiling
        and count.size <= group.size
        and id < names.size
        and names[id] == group.name
    }
  }
}

// How many records these Ids bring to the group at `at`.
spec fn size_placed(at: Int, ids: [Id], places: [Id], counts: [Count]) -> Int {
  ids.sum(id => if places.get(id) is some(place) and place == at and counts.get(id) is some(count) {
    Int(count.size)
  } else {
    0
  })
}

proof fn placed_records(at: Int, ids: [Id], records: [Id], counts: [Count], places: [Id]) {
  require ids.all_distinct(id => id), places.size == counts.size
  require every id in ids {
    id < counts.size and counts[id].size == records.count(other => other == id)
  }

  claim size_placed(at, ids, places, counts)
    == records.count(id => ids.has(id) and (places.get(id) else 0) == at)

  if ids.last() is some(last) {
    placed_records(at, ids[..ids.size - 1], records, counts, places)
  }
}

// Up to a group's ceiling, counting on the shortlist is the same as counting in the file.
pub proof fn low_records_are_all_there(counted: Census, group: Int, limit: Int) {
  spec all = counted.population
  spec members = counted.shortlist.members

  require 0 <= group < counted.groups.size, limit <= counted.groups[group].ceiling + 1

  claim all.count_below(group, limit) == members.count(
    member => member.group == group and numbers.published(all.seed, member.pick.record) < limit
  )

  population.counts_agree(
    members,
    all.size(),
    record => all.group_of(record) == group and all.number_of(record) < limit,
  )
  count_same(
    members,
    member => all.group_of(member.pick.record) == group
      and all.number_of(member.pick.record) < limit,
    member => member.group == group and numbers.published(all.seed, member.pick.record) < limit,
  )
}
