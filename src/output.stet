// Writes CSV with the input's separator, line ending and byte-order mark.
import cores
import io
import ./census { Group }
import ./draw { Drawn }
import ./grouping
import ./numbers
import ./plan { Division }
import ./shortlist { Cursor, Pick }
import ./source { Header, Source }
import ./syntax
import ./weights { Weight, Weights }

const added_columns = ["pick", "reserve_rank", "record_number", "random_number"]
const added_size = 48  // how many bytes they add to a row, which is seldom more

const weight_columns = ["group_records", "group_sample"]
const weight_size = 16  // the same for these

// A job is the rows that one core puts together, and a batch is the jobs that a save holds at once.
const job_size = 128 << 10
const jobs_per_batch = 32

// Copying this many unwanted bytes costs about as much as another read.
const max_gap = 2048

// What a sample and a plan both look like. With minimums, a sample's rows also have their weights,
// and a plan's say whether their group was raised.
pub data Format { header: read Header, has_minimums: Bool }

// Writes the sample and then the reserves, with the added columns before each record's own. The
// records are read again, so it fails in the end if the input has changed.
pub fn write_sample(
  format: Format,
  input: Source,
  drawn: Drawn,
  seed: u64,
  is_printed: Bool,  // whether `add` leads to standard output
  add: fn([u8]) fails io.Error,
) {
  header = format.header
  var added = added_columns.list()
  if format.has_minimums { added.extend(weight_columns) }
  var first_row = start_of_file(header)
  for name in free_names(added, header.names) {
    syntax.add_cell(edit first_row, name, header.layout.separator)
  }

  first_row.extend(header.text)
  first_row.extend(header.line_ending)

  jobs = jobs_for(drawn)
  rows = Rows {
    header,
    drawn,
    seed,
    weights: if format.has_minimums { Weights(drawn) } else { none },
  }

  add(first_row)
  if is_printed {
    // A fold writes while the other cores work, but it can't call `add`.
    cores.fold(jobs, :in_order, (), job => rows.text(job, input), (_, text) => Stdout.write(text))
  } else {
    for batch in jobs.chunks(jobs_per_batch) {
      for text in cores.map(batch, job => rows.text(job, input)) { add(text) }
    }
  }

  input.check_unchanged()
}

// A range of the sample or of the reserves, and about how many bytes its rows take.
data Job { are_reserves: Bool, start: Size, end: Size, size: Size } where start <= end

fn jobs_for(drawn: Drawn) -> List<Job> {
  // Between them they have every row of the sample and then every reserve, once each and in order.
  claim rows_of(result)
    == rows_from(false, 0, drawn.sample.size()) + rows_from(true, 0, drawn.reserves.size)

  var jobs = List<Job>(), cursor = Cursor()
  for place in 0..drawn.sample.size() {
    invariant rows_of(jobs) == rows_from(false, 0, place)
      and next_row(jobs, false) == place
      and next_row(jobs, true) == 0

    add_row(edit jobs, false, drawn.sample.get(place, edit cursor).pick)
  }

  for place, reserve in drawn.reserves {
    invariant rows_of(jobs) == rows_from(false, 0, drawn.sample.size()) + rows_from(true, 0, place)
    invariant next_row(jobs, true) == place

    add_row(edit jobs, true, reserve.pick)
  }

  jobs
}

// Each row is given as whether it's a reserve, and its place in its own list.
spec fn rows_from(are_reserves: Bool, start: Int, end: Int) -> [(Bool, Int)] {
  range_list(start, end).map(place => (are_reserves, place))
}

spec fn rows_of(jobs: [Job]) -> [(Bool, Int)] {
  jobs.flat_map(job => rows_from(job.are_reserves, job.start, job.end))
}

spec fn next_row(jobs: [Job], are_reserves: Bool) -> Int {
  if jobs.last() is some(job) and job.are_reserves == are_reserves { job.end } else { 0 }
}

inline fn add_row(edit jobs: List<Job>, are_reserves: Bool, pick: Pick) {
  spec place = next_row(old jobs, are_reserves)
  claim rows_of(jobs) == rows_of(old jobs) + [(are_reserves, place)]
  claim next_row(jobs, are_reserves) == place + 1 and next_row(jobs, not are_reserves) == 0

  var start: Size = 0
  if edit jobs.last() is some(job) and job.are_reserves == are_reserves {
    if job.size < job_size {
      job.end += 1
      job.size += added_size + pick.size
      return
    }

    start = job.end
  }

  jobs.push(Job { are_reserves, start, end: start + 1, size: added_size + pick.size })
}

// What the rows are made from.
data Rows { header: read Header, drawn: read Drawn, seed: u64, weights: Weights? }

fn Rows.text(self, job: Job, input: Source) -> List<u8> {
  picks = if job.are_reserves {
    @drawn.reserves[job.start..job.end].map(reserve => reserve.pick)
  } else {
    @drawn.sample.picks(job.start, job.end)
  }

  row_weights = @weights.map(known => weights_in(job, known))
  input.with_own_handle(own => {
    var text = List<u8>(), window = List<u8>(), window_start: Size = 0, window_end: Size = 0
    text.reserve_exact(job.size + if row_weights is none { 0 } else { weight_size * picks.size })
    for at, pick in picks {
      if pick.offset < window_start or pick.offset + pick.size > window_end {
        (window_start, window_end) = (pick.offset, end_of_run(picks[at..]))
        window.grow_to(window_end - window_start, 0)
        own.read(window_start, edit window[..window_end - window_start])
      }

      rank: Size? = if job.are_reserves { @drawn.reserves[job.start + at].rank } else { none }
      @add_columns(edit text, pick.record, rank)
      if row_weights is some(found) { @add_weight(edit text, found[at]) }
      text.extend(window[pick.offset - window_start..][..pick.size].trim_chars(syntax.line_breaks))
      text.extend(@header.line_ending)
    }

    text
  })
}

fn weights_in(job: Job, known: Weights) -> List<Weight> {
  var found = List<Weight>(), cursor = Cursor()
  for place in job.start..job.end {
    found.push(
      if job.are_reserves { known.of_reserve(place) } else { known.of_sampled(place, edit cursor) }
    )
  }

  found
}

inline fn Rows.add_weight(self, edit text: List<u8>, weight: Weight) {
  text.extend_number(weight.group_records, 10)
  text.push(@header.layout.separator)
  text.extend_number(weight.group_sample, 10)
  text.push(@header.layout.separator)
}

// Only a reserve has a rank.
inline fn Rows.add_columns(self, edit text: List<u8>, record: Size, rank: Size?) {
  separator = @header.layout.separator
  if rank is none { text.extend("sample") } else { text.extend("reserve") }
  text.push(separator)
  if rank is some(number) { text.extend_number(number, 10) }
  text.push(separator)
  text.extend_number(record, 10)
  text.push(separator)

  // The last digit goes by itself, since the whole number may not fit in an Int.
  random = numbers.of_record(@seed, record)
  if random >= 10 { text.extend_number(Int(random / 10), 10) }
  text.push('0' + u8(random % 10))
  text.push(separator)
}

// Returns where a read should end, to get the first pick and those that follow it closely.
fn end_of_run(picks: [Pick]) -> Size {
  require picks.size > 0

  var end: Size = picks[0].offset + picks[0].size
  for pick in picks[1..] {
    if not (end <= pick.offset <= end + max_gap) or end - picks[0].offset >= job_size { break }
    end = pick.offset + pick.size
  }

  end
}

// Writes a row for each group, with its size and what's taken from it.
pub fn write_plan(
  format: Format,
  columns: [Size],
  groups: [Group],
  division: Division,
  add: fn([u8]) fails io.Error,
) {
  header = format.header
  separator = header.layout.separator
  var row = start_of_file(header)
  names = columns.map(column => header.names[column])
  for name in names { syntax.add_cell(edit row, name, separator) }
  var added: List<Str> = ["records", "sample", "reserves"]
  if format.has_minimums { added.push("raised") }
  row.extend(free_names(added, names).join("{Char(separator)}"))
  row.extend(header.line_ending)
  add(row)

  for at, demand in division.demands {
    row.clear()
    for cell in grouping.cells_of(groups[at].name) { syntax.add_cell(edit row, cell, separator) }
    counts = [demand.size, demand.quota, demand.reserves]
    row.extend(counts.map(count => "{count}").join("{Char(separator)}"))
    if format.has_minimums {
      row.push(separator)
      row.extend(if division.raised[at] { "yes" } else { "no" })
    }

    row.extend(header.line_ending)
    add(row)
  }
}

// Returns the names for added columns. If one is taken, they all get the first suffix, from _2 on,
// with which none is.
fn free_names(wanted: [Str], taken: [List<u8>]) -> List<Text> {
  claim result.size == wanted.size and every name in result { not taken.has(name.bytes) }

  in_use = Set.of(taken)
  var names = wanted.map(name => "{name}"), suffix = 1
  while names.any(name => in_use.has(name.bytes)) {
    suffix += 1
    names = wanted.map(name => "{name}_{suffix}")
  }

  names
}

fn start_of_file(header: Header) -> List<u8> {
  if header.has_byte_order_mark { source.byte_order_mark } else { [] }
}
