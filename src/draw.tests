import io
import splitmix
import system { FakeDisk }
import ./census { Tuning }
import ./examples { Row }
import ./plan { Request }

with Fs, Disk, FileInfo, FileControl = FakeDisk.new()

fn open_with(text: [u8]) -> Source {
  io.save("in", text)
  Source.open("in")
}

fn count_by_region(input: Source, tuning: Tuning) -> Census {
  census.take_census(input, input.header(','), [0], tuning)
}

// The plain version numbers every record and sorts each group. It returns the sample's records, and
// the reserves' with their ranks.
fn plain_draw(rows: [Row], strata: [Stratum], request: Request) -> (List<Int>, List<(Int, Int)>) {
  var state = request.seed
  numbered = List.filled_by(rows.size, at => (splitmix.next(edit state), at + 1))

  var sample = List<Int>(), reserves = List<(Int, Int)>()
  for stratum in strata {
    region = stratum.name[0].replace("\"\"", "\"")
    members = numbered.filter(((_, record)) => rows[record - 1].region.value.bytes == region)
    quota = stratum.demand.quota
    for place, (_, record) in members.sorted() {
      if place < quota {
        sample.push(record)
      } else if quota > 0 and place < quota + request.reserves {
        reserves.push((record, place - quota + 1))
      }
    }
  }

  (sample.sorted(), reserves)
}

fn check_against_plain(rows: [Row], request: Request, margin: Margin, tuning: Tuning) -> Effort {
  text = examples.file_of(rows, request.seed % 2 == 0)
  input = open_with(text)
  counted = count_by_region(input, tuning)
  strata = plan.strata(counted, request)
  drawn = draw(input, counted, strata, request.seed, margin)

  (sample, reserves) = plain_draw(rows, strata, request)
  picks = drawn.sample.picks(0, drawn.sample.size())
  expect picks.size == request.sample_size
  expect picks.map(pick => Int(pick.record)) == sample
  expect drawn.reserves.map(each => (Int(each.pick.record), Int(each.rank))) == reserves
  for pick in picks + drawn.reserves.map(each => each.pick) {
    expect text.bytes[pick.offset..pick.offset + pick.size] == rows[pick.record - 1].text().bytes
  }

  drawn.effort
}

type Few = Size where it <= 3
type SmallSize = Size where 1 <= it <= 100

test "it matches a full sort, whatever the margin and wherever the file is cut" (
  rows: List<Row>,
  share: u16,
  reserves: Few,
  seed: u64,
  margin: Few,
  stretch_size: SmallSize,
  block_size: SmallSize,
) {
  request = Request { sample_size: Int(share) % (rows.size + 1), reserves, seed }
  _ = check_against_plain(rows, request, u32(margin), Tuning { stretch_size, block_size })
}

fn many_rows(count: Size) -> List<Row> {
  List.filled_by(count, at => Row {
    region: examples.Cell.all[at * at % 6],
    note: examples.Cell.all[at % 6],
    kind: :south,
    ending: examples.Ending.all[at % 3],
  })
}

test "a cutoff that misses costs another pass, and nothing else" {
  request = Request { sample_size: 1500, reserves: 2, seed: u64(each(0..3)) }
  tuning = Tuning { stretch_size: 10_000, block_size: 200 }
  expect check_against_plain(many_rows(3000), request, 0, tuning).passes > 1

  effort = check_against_plain(many_rows(3000), request, 5, tuning)
  expect effort.passes == 1 and effort.accepted > 0
}

test "a small sample, for which most extents aren't read, matches too" {
  request = Request { sample_size: 3, reserves: 1, seed: u64(each(0..3)) }
  _ = check_against_plain(many_rows(3000), request, 2, Tuning { block_size: 200 })
}

test "a file that's rewritten after it was counted is refused" {
  input = open_with("g\na\na\nb\nb\n")
  counted = count_by_region(input, Tuning {})
  strata = plan.strata(counted, Request { sample_size: 4, reserves: 0, seed: 1 })

  // In turn: a new group, a group that has shrunk, and fewer records.
  io.open_to_write("in").write_at(2, each("c", "b", "\n"))
  expect draw(input, counted, strata, 1, 0) fails io.Error { reason: :changed, .. }
}
