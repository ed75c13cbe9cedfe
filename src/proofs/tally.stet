// The terms and lemmas behind tally.stet's claims.
part of tally

spec fn are_counted(counts: [Count], before: [Count], ids: [Id]) -> Bool {
  counts.size == before.size
    and (every id in ids { id < counts.size })
    and every id, count in counts {
      count.size == before[id].size + ids.count(other => other == id)
        and count.ceiling == before[id].ceiling
    }
}

// Whether `low` has just the places before `end` whose records are under their ceilings, in order.
spec fn lists_the_low(
  low: [Size],
  end: Int,
  ids: [Id],
  first: Int,
  seed: u64,
  counts: [Count],
) -> Bool {
  is_rising(low)
    and (every at in low { at < end and is_low(at, ids, first, seed, counts) })
    and every at in 0..end {
      if is_low(at, ids, first, seed, counts) { low.has(at) }
    }
}

spec fn is_low(at: Int, ids: [Id], first: Int, seed: u64, counts: [Count]) -> Bool {
  ids.get(at) is some(id)
    and counts.get(id) is some(count)
    and numbers.published(seed, first + at) <= count.ceiling
}

spec fn is_rising(places: [Size]) -> Bool {
  every j in 0..places.size {
    every i in 0..j { places[i] < places[j] }
  }
}

spec fn has_added(places: [Size], before: [Size], start: Int, mask: u64, count: Int) -> Bool {
  (every place in before { places.has(place) })
    and (every place in start..start + count {
      if has_bit(mask, place - start) { places.has(place) }
    })
    and every place in places {
      before.has(place) or (place < start + count and has_bit(mask, place - start))
    }
}

// A larger group wants a smaller share of its records.
proof fn wants_no_more(
  demand: Demand,
  size: Int,
  share: Int,
  minimum: Int,
  request: Request,
  records: Int,
) {
  require 0 < size <= demand.size,
    0 < records,
    0 <= share,
    size * request.sample_size <= share * records
  require plan.is_within(request, demand, minimum, records)
  claim (demand.quota + demand.reserves) * size
    <= min(max(share + 1, minimum) + request.reserves, size) * demand.size
}
