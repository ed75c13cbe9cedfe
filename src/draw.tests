import io
import splitmix
import system { FakeDisk }
import ./census { Tuning }
import ./examples { Divided, Row, divided, file_of }
import ./grouping
import ./minimums { Minimums }
import ./plan { Request }

with Fs, Disk, FileInfo, FileControl = FakeDisk.new()

// The plain version numbers every record and sorts each group. It returns the sample's records, and
// the reserves' with their ranks.
fn plain_draw(rows: [Row], file: Divided, request: Request) -> (List<Int>, List<(Int, Int)>) {
  var state = request.seed
  numbered = List.filled_by(rows.size, at => (splitmix.next(edit state), at + 1))

  var sample = List<Int>(), reserves = List<(Int, Int)>()
  for at, demand in file.division.demands {
    region = grouping.cells_of(file.counted.groups[at].name)[0]
    members = numbered.filter(((_, record)) => rows[record - 1].region.value.bytes == region)
    quota = demand.quota
    for place, (_, record) in members.sorted() {
      if place < quota {
        sample.push(record)
      } else if quota > 0 and place < quota + request.reserves {
        reserves.push((record, place - quota + 1))
      }
    }
  }

  (sample.sorted(), reserves)
}

fn check_against_plain(rows: [Row], request: Request, margin: Margin, tuning: Tuning) -> Effort {
  text = file_of(rows, request.seed % 2 == 0)
  file = divided(text, request, margin, tuning)
  drawn = file.drawn()

  (sample, reserves) = plain_draw(rows, file, request)
  picks = drawn.sample.picks(0, drawn.sample.size())
  expect picks.size == request.sample_size
  expect picks.map(pick => Int(pick.record)) == sample
  expect drawn.reserves.map(each => (Int(each.pick.record), Int(each.rank))) == reserves
  for pick in picks + drawn.reserves.map(each => each.pick) {
    expect examples.text_of(pick, text) == rows[pick.record - 1].text()
  }

  drawn.effort
}

// Whether the first pass shortlisted every record that the sieve needs.
fn first_pass_suffices(file: Divided) -> Bool {
  file.counted.covers(file.division.demands.map(demand => demand.cutoffs(file.forecast.margin)))
}

type Few = Size where it <= 3
type SmallSize = Size where 1 <= it <= 100

test "it matches a full sort, whatever the margin and wherever the file is cut" (
  rows: List<Row>,
  share: u16,
  reserves: Few,
  seed: u64,
  margin: Few,
  stretch_size: SmallSize,
  block_size: SmallSize,
) {
  request = Request { sample_size: Int(share) % (rows.size + 1), reserves, seed }
  tuning = Tuning { stretch_size, block_size, first_prune: 0 }
  _ = check_against_plain(rows, request, u32(margin), tuning)
}

fn many_rows(count: Size) -> List<Row> {
  List.filled_by(count, at => Row {
    region: examples.Cell.all[at * at % 6],
    note: examples.Cell.all[at % 6],
    kind: :south,
    ending: examples.Ending.all[at % 3],
  })
}

test "a cutoff that misses costs another pass, and nothing else" {
  request = Request { sample_size: 1500, reserves: 2, seed: u64(each(0..3)) }
  tuning = Tuning { stretch_size: 10_000, block_size: 200 }
  expect check_against_plain(many_rows(3000), request, 0, tuning).passes > 1

  effort = check_against_plain(many_rows(3000), request, 5, tuning)
  expect effort.passes == 1 and effort.accepted > 0
}

test "a small sample, for which most records aren't shortlisted, matches too" {
  request = Request { sample_size: 3, reserves: 1, seed: u64(each(0..3)) }
  _ = check_against_plain(many_rows(3000), request, 2, Tuning { block_size: 200 })
}

test "a file whose first records mislead the ceilings is read again" {
  short = Row { region: :empty, note: :empty, kind: :empty, ending: :feed }
  long = Row { region: :empty, note: :decoy, kind: :decoy, ending: :feed }
  rows = List.filled(500, short) + List.filled(1500, long)
  request = Request { sample_size: 400, reserves: 2, seed: 2 }
  tuning = Tuning { stretch_size: 1000, first_prune: 0 }

  expect not first_pass_suffices(divided(file_of(rows, true), request, 3, tuning))
  expect check_against_plain(rows, request, 3, tuning).passes == 1
}

test "a file that's rewritten between passes is refused" {
  input = examples.source_of("g\na\na\nb\nb\n")
  survey = examples.survey_of(input)
  request = Request { sample_size: 4, reserves: 0, seed: 1 }

  // This shortlists nothing, so drawing takes a second pass.
  counted = survey.take_census(input, Forecast {
    request: Request { ..request, sample_size: 0 },
    margin: 0,
  })

  // In turn: a new group, a group that has shrunk, fewer records, and the same sizes by other
  // names.
  io.open_to_write("in").write_at(2, each("c", "b", "\n", "c\nc"))
  demands = plan.divide(counted, request).demands
  expect draw(input, survey, Forecast { request, margin: 0 }, counted, demands) fails io.Error {
    reason: :changed,
    ..,
  }
}

test "a sample that seemed too large for the file is drawn by a second pass" {
  short = Row { region: :empty, note: :empty, kind: :empty, ending: :feed }
  long = Row { region: :empty, note: :decoy, kind: :decoy, ending: :feed }
  rows = List.filled(10, long) + List.filled(500, short)
  request = Request { sample_size: rows.size, reserves: 2, seed: 2 }
  tuning = Tuning { stretch_size: 100, first_prune: 0 }

  expect divided(file_of(rows, true), request, 3, tuning).counted.shortlist.size() == 0
  _ = check_against_plain(rows, request, 3, tuning)
}

fn minimums_of(texts: [Text]) -> Minimums {
  Minimums(texts.map(text => minimums.parse(text, ["region"])))
}

test "with minimums it matches a full sort too, and every group has its floor" (
  rows: List<Row>,
  for_all: Few,
  for_one: SmallSize,
  one: examples.Cell,
  spare: u16,
  reserves: Few,
  seed: u64,
  margin: Few,
  stretch_size: SmallSize,
) {
  var sizes = Map<Text, Int>()
  for row in rows { sizes.increment(row.region.value) }
  floors = sizes.map((region, size) => {
    min(size, if region == one.value { max(for_all, for_one) } else { for_all })
  })

  request = Request {
    sample_size: floors.sum() + Int(spare) % (rows.size - floors.sum() + 1),
    reserves,
    seed,
    minimums: minimums_of(["{for_all}", "{for_one}:region={one.value}"]),
  }

  _ = check_against_plain(rows, request, u32(margin), Tuning { stretch_size, first_prune: 0 })

  file = divided(file_of(rows, true), request, 5)
  drawn = file.drawn()
  regions = drawn.sample.picks(0, drawn.sample.size()).map(pick => rows[pick.record - 1].region)
  for at, region in sizes.keys() {
    expect regions.count(cell => cell.value == region) >= floors[at]
  }
}

test "a group that's raised far above its share needs no second pass, and gets through one" {
  request = Request {
    sample_size: 420,
    reserves: 2,
    seed: u64(each(0..3)),
    minimums: minimums_of(["2", "400:region=north"]),
  }

  // The group is met late, and has two spellings.
  late = List.filled_by(1200, at => Row {
    region: if at % 2 == 0 { :north } else { :quoted_north },
    note: :empty,
    kind: :south,
    ending: :feed,
  })

  rows = many_rows(6000).filter(row => row.region.value != "north") + late
  tuning = Tuning { stretch_size: 2000, first_prune: 0 }
  file = divided(file_of(rows, true), request, 3, tuning)
  expect file.division.raised.has(true)
  expect first_pass_suffices(file)
  expect check_against_plain(rows, request, 3, tuning).passes == 1
  expect check_against_plain(rows, request, 0, tuning).passes > 1
}
