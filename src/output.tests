import system { FakeDisk }
import ./examples { Divided, divided }
import ./minimums
import ./plan { Request }

with Fs, Disk, FileInfo, FileControl = FakeDisk.new()

// Some are longer than a gap that's read through, some aren't UTF-8, and some are quoted for
// nothing.
fn record_text(record: Size) -> List<u8> {
  note: List<u8> = match record % 7 {
    0 => copy "x".repeat(if record % 49 == 0 { max_gap + 1 } else { 150 }).bytes
    1 => [0xff, 0, 0xe9]
    2 => copy "\"\r\n\"\"a\"\"\n\"".bytes
    3 => copy "\"plain\"".bytes
    4 => copy " spaced ".bytes
    else => []
  }

  concat(["{record % 3},", note])
}

fn row_of(columns: Str, record: Size) -> List<u8> {
  concat(["{columns},{record},{numbers.of_record(9, record)},", record_text(record), "\r\n"])
}

fn sample_text(file: Divided, drawn: Drawn) -> List<u8> {
  request = file.forecast.request
  format = Format { header: file.survey.header, has_minimums: request.minimums.are_given() }
  var text = List<u8>()
  write_sample(
    format,
    file.input,
    drawn,
    request.seed,
    is_printed: false,
    rows => text.extend(rows),
  )
  text
}

test "rows have their records' own bytes, however many jobs and reads they take" {
  endings = ["\n", "\r\n", "\n\r\n\n", "\n"]
  var text = copy "group,note\r\n".bytes
  for record in 1..=6000 {
    text.append(concat([record_text(record), endings[record % 4]]))
  }

  request = Request { sample_size: each(30, 3000), reserves: 1000, seed: 9 }
  file = divided(text, request, 5)
  drawn = file.drawn()
  expect jobs_for(drawn).count(job => job.are_reserves) > 1
  expect (jobs_for(drawn).count(job => not job.are_reserves) > 1) == (request.sample_size == 3000)

  var expected = copy "pick,reserve_rank,record_number,random_number,group,note\r\n".bytes
  for pick in drawn.sample.picks(0, request.sample_size) {
    expected.append(row_of("sample,", pick.record))
  }

  for reserve in drawn.reserves {
    expected.append(row_of("reserve,{reserve.rank}", reserve.pick.record))
  }

  expect sample_text(file, drawn) == expected
}

test "a suffix can be as large as it has to be" {
  taken = List.filled_by(1000, at => concat([if at == 0 { "b" } else { "a_{at + 1}" }]))
  expect free_names(["a", "b"], taken) == ["a_1001", "b_1001"]
}

test "rows have their own groups' counts, however many jobs they take" {
  // Some groups get no place, and some no reserves, so there are gaps among the reserves' groups.
  groups =
    List.filled_by(9000, at => if at % 1000 == 0 { at } else { (at * at % 17).isqrt() * 1000 + 1 })
  least = minimums.Minimums([minimums.parse("1:g=2000", ["g"])])
  request = Request { sample_size: 3000, reserves: 1000, seed: 9, minimums: least }
  file = divided("g\n" + groups.map(group => "{group}\n").join(""), request, 5)
  drawn = file.drawn()
  expect jobs_for(drawn).count(job => job.are_reserves) > 1
  expect jobs_for(drawn).count(job => not job.are_reserves) > 1

  text = sample_text(file, drawn).utf8_lossy()
  rows = text.lines()[1..].map(line => line.split(',').list())
  var sizes = Map<Text, Int>(), sampled = Map<Text, Int>()
  for group in groups { sizes.increment("{group}") }
  for row in rows {
    if row[0] == "sample" { sampled.increment(row[6]) }
  }

  for row in rows {
    expect row[4] == "{sizes[row[6]]}" and row[5] == "{sampled[row[6]]}"
  }
}
