// Writes CSV with the input's separator, line ending and byte-order mark.
import cores
import io
import ./census { Group }
import ./draw { Drawn }
import ./grouping
import ./numbers
import ./shortlist { Pick }
import ./sieve { Demand }
import ./source { Header, Source }
import ./syntax

const added_columns = ["pick", "reserve_rank", "record_number", "random_number"]
const added_size = 40  // about how many bytes they add to a row

// A job is the rows that one core puts together, and a batch is the jobs that are held at once.
const job_size = 256 << 10
const jobs_per_batch = 64

// How many of the sample's picks are unpacked at a time.
const picks_at_once = 1 << 16

// Copying this many unwanted bytes costs about as much as another read.
const max_gap = 4096

// Writes the sample and then the reserves, with the added columns before each record's own.
pub fn write_sample(
  input: Source,
  header: Header,
  drawn: Drawn,
  seed: u64,
  add: fn([u8]) fails io.Error,
) {
  var first_row = start_of_file(header)
  for name in added_columns { add_cell(edit first_row, name, header.layout.separator) }
  first_row.extend(header.text)
  first_row.extend(header.line_ending)
  add(first_row)

  for start in 0..drawn.sample.size() by picks_at_once {
    some_picks = drawn.sample.picks(start, min(start + picks_at_once, drawn.sample.size()))
    write_rows(input, header, seed, Rows { picks: some_picks, ranks: none }, add)
  }

  picks = drawn.reserves.map(reserve => reserve.pick)
  ranks: List<Size> = drawn.reserves.map(reserve => reserve.rank)
  write_rows(input, header, seed, Rows { picks, ranks: ranks[..] }, add)
}

// Only reserves have ranks.
data Rows { picks: [Pick], ranks: [Size]? }

// A range of the rows.
data Job { start: Size, end: Size }

fn write_rows(input: Source, header: Header, seed: u64, rows: Rows, add: fn([u8]) fails io.Error) {
  for batch in jobs_for(rows.picks).chunks(jobs_per_batch) {
    for text in cores.map(batch, job => rows.text(job, input, header, seed)) { add(text) }
  }
}

fn jobs_for(picks: [Pick]) -> List<Job> {
  var jobs = List<Job>(), start: Size = 0, size = 0
  for at, pick in picks {
    size += added_size + pick.size
    if size >= job_size or at + 1 == picks.size {
      jobs.push(Job { start, end: at + 1 })
      (start, size) = (at + 1, 0)
    }
  }

  jobs
}

fn Rows.text(self, job: Job, input: Source, header: Header, seed: u64) -> List<u8> {
  separator = header.layout.separator
  var text = List<u8>(), window = List<u8>(), window_at: Size = 0
  for at in job.start..job.end {
    pick = @picks[at]
    if pick.offset < window_at or pick.offset + pick.size > window_at + window.size {
      window_at = pick.offset
      window = input.read_up_to(window_at, end_of_run(@picks[at..job.end]) - window_at)
    }

    text.extend(if @ranks is none { "sample" } else { "reserve" })
    text.push(separator)
    if @ranks is some(ranks) { text.extend_number(ranks[at], 10) }
    text.push(separator)
    text.extend_number(pick.record, 10)
    text.push(separator)
    text.extend("{numbers.of_record(seed, pick.record)}")
    text.push(separator)
    text.extend(window[pick.offset - window_at..][..pick.size].trim_chars(syntax.line_breaks))
    text.extend(header.line_ending)
  }

  text
}

// Returns where a read should end, to get the first pick and those that follow it closely.
fn end_of_run(picks: [Pick]) -> Size {
  require picks.size > 0

  var end: Size = picks[0].offset + picks[0].size
  for pick in picks[1..] {
    if not (end <= pick.offset <= end + max_gap) or end - picks[0].offset >= job_size { break }
    end = pick.offset + pick.size
  }

  end
}

// Writes a row for each group, with its size and what's taken from it.
pub fn write_plan(
  header: Header,
  columns: [Size],
  groups: [Group],
  demands: [Demand],
  add: fn([u8]) fails io.Error,
) {
  separator = header.layout.separator
  var row = start_of_file(header)
  for column in columns {
    add_cell(edit row, header.names[column].replace("\"", "\"\""), separator)
  }

  row.extend(["records", "sample", "reserves"].join("{Char(separator)}"))
  row.extend(header.line_ending)
  add(row)

  for at, demand in demands {
    row.clear()
    for cell in grouping.cells_of(groups[at].name) { add_cell(edit row, cell, separator) }
    counts = [demand.size, demand.quota, demand.reserves]
    row.extend(counts.map(count => "{count}").join("{Char(separator)}"))
    row.extend(header.line_ending)
    add(row)
  }
}

fn start_of_file(header: Header) -> List<u8> {
  if header.has_byte_order_mark { source.byte_order_mark } else { [] }
}

// Adds a cell whose quotes are already doubled, and a separator.
fn add_cell(edit row: List<u8>, cell: [u8], separator: u8) {
  needs_quotes = cell.any(byte => byte == separator or byte is '"' | '\r' | '\n')
  if needs_quotes { row.push('"') }
  row.extend(cell)
  if needs_quotes { row.push('"') }
  row.push(separator)
}
