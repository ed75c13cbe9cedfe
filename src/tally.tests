import ./grouping { Grouping }
import ./minimums { Minimums }
import ./sieve { Demand }

type Bits = Int where 0 <= it <= 55

test "a ceiling is never below the cutoff, once the number of records is known" (
  draws: [u64; 4],
  scale: Bits,
  reserves: u8,
  margin: u8,
  asked: u16,
) {
  records = 1 + Int(draws[0] % (u64(1) << scale))
  sample_size = Int(draws[1] % u64(records + 1)) >> (scale % 8 * 4)
  size = 1 + (Int(draws[2] % u64(records)) >> (scale % 5 * 8))
  size_so_far = if each(true, false) { size } else { 1 + Int(draws[3] % u64(size)) }

  rounded_up = Size((i128(size) * sample_size + records - 1) / records)

  minimum = each(0, Int(asked), size)
  floor = min(min(minimum, size), sample_size)

  // A first pass, if it has estimated that number exactly, or a second.
  known: Size? = if each(true, false) { records } else { none }
  forecast = Forecast {
    request: Request { sample_size, reserves, seed: 0 },
    margin,
    records: known,
  }

  expect forecast.ceiling(size_so_far, minimum, F64(sample_size) / F64(records))
    >= Demand(size, max(rounded_up, floor), reserves).cutoffs(margin).skip_above
}

test "the shortlist has every record that's under its ceiling, and few others" {
  ids = List.filled_by(20_000, at => u32(at * at % 1000 / 300))
  records: Size? = if each(true, false) { ids.size } else { none }
  forecast = Forecast {
    request: Request { sample_size: 200, reserves: 3, seed: 7 },
    margin: 2,
    records,
  }

  var tally = Tally(forecast, 0, 10 * ids.size, 0)
  for some_ids in ids.chunks(each(63, 64, 1000)) {
    starts = List.filled_by(some_ids.size, at => u32(10 * at))
    end = tally.end + 10 * some_ids.size
    tally.add(Stretch { start: tally.end, end, ids: some_ids, starts }, 4)
  }

  for id, count in tally.counts { expect count.size == ids.count(other => other == id) }
  picks = tally.shortlist.picks(0, tally.shortlist.size())
  expect picks.size < 500
  for at, id in ids {
    if numbers.of_record(7, at + 1) <= tally.counts[id].ceiling {
      expect picks.has(Pick { record: at + 1, offset: 10 * at, size: 10 })
    }
  }
}

test "a minimum only lengthens the shortlist for the groups that it applies to" {
  names = ["a\n", "b\n"].map(spelling => Grouping([0], ',').name(spelling))
  forecast = Forecast {
    request: Request {
      sample_size: 1000,
      reserves: 0,
      seed: 7,
      minimums: Minimums([minimums.parse("900:g=b", ["g"])]),
    },
    margin: 2,
    records: each(none, some(20_000)),
  }

  var tally = Tally(forecast, 0, 20_000, 0)
  tally.introduce(names)
  ids = List.filled_by(20_000, at => u32(at % 2))
  tally.add(
    Stretch { start: 0, end: 20_000, ids, starts: List.filled_by(20_000, at => u32(at)) },
    2,
  )
  expected = tally.counts.map(count => Int(count.ceiling / (u64.max_value() / 10_000)))
  expect 500 < expected[0] < 700 and 900 < expected[1] < 1000
}
