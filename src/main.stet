// The command line, and the order of the passes.
import cli
import csv
import io
import system
import ./census { Census, Group, Survey }
import ./damage
import ./destination { Destination, OutFolder, Unsafe, standard_output }
import ./draw { Drawn }
import ./minimums { Minimum, Minimums }
import ./output
import ./plan { Division, Request, TooFewPlaces, TooFewRecords }
import ./sieve
import ./source { Header, NoHeader, Source }
import ./syntax { Malformed }
import ./tally { Forecast }

// Draws a repeatable, stratified sample of an exact size from a CSV file with a header row.
data Options {
  file: cli.File,
  size: Size,  // how many records the sample has
  seed: u64,  // the same seed gives the same sample
  by: List<Text>,  // a column to group by
  minimum: List<Text>,  // the fewest to take from every group, or from those with that value
  reserves: Size = 3,  // how many reserves to rank in each group
  separator: Separator = :comma,  // what's between the cells
  out: cli.File?,  // where to save the result, instead of printing it
  out_dir: cli.File?,  // a folder to save both sample.csv and plan.csv in, instead of printing
  plan: Bool,  // write each group's size and share, instead of the sample
  margin: sieve.Margin = 5,  // standard deviations to keep waiting, which changes only the effort
  verbose: Bool,  // say how much work the sieve did
} where out_dir is none or (out is none and not plan), "--out-dir can't go with --out or --plan"

Options is cli.Cli {
  file as "FILE",
  size as "-n --size N",
  seed as "-s --seed N",
  by as "-b --by COLUMN",
  minimum as "--minimum N[:COLUMN=VALUE]",
  reserves as "-r --reserves N",
  separator as "--separator",
  out as "-o --out FILE",
  out_dir as "--out-dir DIR",
  margin as "--margin N",
  verbose as "-v --verbose"
}

table Separator | byte: csv.Separator {
  comma         | ','
  semicolon     | ';'
  tab           | '\t'
  pipe          | '|'
}

// The ways that a run can fail. Each holds the message for the user.
type Failure = bad_data(Text) | bad_request(Text)

// No result is saved or printed until the place where it goes has been found not to be the input.
claim before io.save_or_print(out, _) {
  every Source.open(path) returned _ {
    io.is_same_file(path, out else standard_output) returned false
  }
}

// A save also clears away what an interrupted one left, so the input mustn't look like that.
claim before io.save_or_print(out, _) {
  if out is not none {
    every Source.open(path) returned _ { destination.looks_unfinished(path) returned false }
  }
}

// A printed sample's rows go straight to Stdout, so that has to wait for the check too.
claim before Stdout.write(_) inside run {
  every Source.open(path) returned _ { io.is_same_file(path, _) returned false }
}

// There's no other way to write, apart from the help.
claim never uses Stdout except [cli.read, cli.report, io.save_or_print, Stdout.write]
claim never uses files except [files.read, io.save_or_print, io.Folder.open_to_edit, io.Folder.lock]

fn main() -> u8 {
  options = cli.read<Options>("evensample") catch e { return cli.report(e) }
  run(options) catch e {
    return match e {
      Failure(:bad_data(message)) => report(1, message)
      Failure(:bad_request(message)) => report(2, message)
      Unsafe(refusal) => report(2, refusal.message)
      io.Error(reason) => report(3, "{reason}")
    }
  }

  0
}

fn report(exit_code: u8, message: Str) -> u8 {
  io.report(exit_code, "evensample: {system.unquoted_line(message)}")
}

fn run(options: Options) {
  // So what `sample_file` claims of its one result and its warnings is true of the whole run.
  claim sample_file.calls.size <= 1
  claim never uses damage.warn except [sample_file]

  least = Minimums(options.minimum.map(text => read_minimum(text, options.by)))
  input = Source.open(options.file.path())
  sample_file(input, options, least, destination_of(options)) catch Malformed(mistake) {
    input.check_unchanged()  // A file that's still being written is likely to look malformed.
    fail Failure.bad_data("line {input.line_at(mistake.offset)}: {mistake.problem.message}")
  }
}

fn destination_of(options: Options) -> Destination {
  if options.out_dir is some(dir) { return :both(OutFolder.find(dir.path())) }
  out = options.out?.path()
  if options.plan { :plan(out) } else { :sample(out) }
}

// Takes every step from the first check to the last warning.
fn sample_file(input: Source, options: Options, least: Minimums, to: Destination) {
  // What's written is the sample that the command line asked for.
  spec asked = Request {
    sample_size: options.size,
    reserves: options.reserves,
    seed: options.seed,
    minimums: least,
  }

  claim before output.write_sample(_, _, drawn, seed, _, _) {
    is_sample_for(asked, drawn) and seed == options.seed
  }

  // A sample and a plan come from the same division, since there's only one.
  claim plan.divide.calls.size <= 1
  claim before output.write_plan(_, _, groups, division, _) { is_plan_for(asked, groups, division) }

  // Nothing is written until the file has been found unchanged since the passes.
  claim before output.write_plan(_, _, _, _, _) { is_checked_since_passes() }
  claim before output.write_sample(_, _, _, _, _, _) { is_checked_since_passes() }
  claim before io.save_or_print(_, _) { is_checked_since_passes() }

  // A folder's names are checked before even the header is read, and both are saved in one turn.
  claim before Source.header(_, _) { to.has_checked_names() }
  claim io.Folder.lock.calls.size <= 1
  claim before io.save_or_print(out, _) { to.may_save(out) }
  claim if succeeds { to.has_result() }

  // A warning of damage comes after the one result, so it can't change it, or go with a refusal.
  claim Destination.put_plan.calls.size <= 1 and Destination.put_sample.calls.size <= 1
  claim before damage.warn(_) { to.has_result() }
  claim succeeds or damage.warn never called

  to.check(options.file.path())
  survey = survey_of(input, options)
  request = request_of(options, least)
  forecast = Forecast { request: to_shortlist(request, to), margin: options.margin }
  counted = survey.take_census(input, forecast)
  input.check_unchanged()

  division = divide(counted, request, options.by)
  signs = damage.signs(input, survey, counted.groups)
  format = output.Format { header: survey.header, has_minimums: least.are_given() }

  // The plan comes first, since the draw uses up the groups.
  held_plan = to.put_plan(add => {
    output.write_plan(format, survey.columns, counted.groups, division, add)
  })

  if to.wants_sample() {
    records = counted.records
    drawn = draw.draw(input, survey, forecast, counted, division.demands)
    input.check_unchanged()
    if options.verbose { log_effort(records, drawn.effort) }
    to.put_sample(held_plan, (is_printed, add) => {
      output.write_sample(format, input, drawn, options.seed, is_printed, add)
    })
  }

  for sign in signs { damage.warn(sign) }
}

spec fn is_sample_for(asked: Request, drawn: Drawn) -> Bool {
  drawn.sample.size() == asked.sample_size
    and drawn.population.seed == asked.seed
    and last plan.divide(counted, _) returned division
    and plan.meets(asked, counted.groups, division)
    and drawn.demands == division.demands
}

spec fn is_plan_for(asked: Request, groups: [Group], division: Division) -> Bool {
  plan.meets(asked, groups, division)
    and last plan.divide(counted, _) returned division
    and groups == counted.groups
}

spec fn is_checked_since_passes() -> Bool {
  (after Survey.take_census(_, _, _) returned _ { Source.check_unchanged returned _ })
    and after draw.draw(_, _, _, _, _) returned _ { Source.check_unchanged returned _ }
}

fn survey_of(input: Source, options: Options) -> Survey {
  header = input.header(options.separator.byte) catch NoHeader(_) {
    fail Failure.bad_data("the file has no header row")
  }

  Survey { header, columns: options.by.map(name => column_named(name, header)) }
}

fn request_of(options: Options, least: Minimums) -> Request {
  Request {
    sample_size: options.size,
    reserves: options.reserves,
    seed: options.seed,
    minimums: least,
  }
}

// A plan by itself needs no records on the shortlist.
fn to_shortlist(request: Request, to: Destination) -> Request {
  if to.wants_sample() {
    request
  } else {
    Request { ..request, sample_size: 0, minimums: Minimums([]) }
  }
}

// Divides the sample among the groups, or says why it can't be.
fn divide(counted: Census, request: Request, by: [Text]) -> Division {
  if request.minimums.first_unmatched(counted.groups) is some(cell) {
    fail Failure.bad_request("no group has {cell.describe(by)}")
  }

  division = plan.divide(counted, request) catch e {
    fail Failure.bad_data(match e {
      TooFewRecords(few) => {
        held = few.records.with_noun("record", "records")
        "can't draw {request.sample_size.with_commas()} from a file of {held}"
      }
      TooFewPlaces(few) => "the minimums need a sample of at least {few.needed.with_commas()}"
    })
  }

  warn_of_uncovered(division.demands)
  division
}

fn log_effort(records: Size, effort: draw.Effort) {
  skipped = records - effort.accepted - effort.waiting
  Log.line(
    "evensample: pass {effort.passes} of the sieve accepted {effort.accepted}, kept {effort.waiting} waiting and skipped {skipped}"
  )
}

fn read_minimum(text: Str, by: [Text]) -> Minimum {
  minimums.parse(text, by) catch mistake {
    fail Failure.bad_request(match mistake {
      :wrong_form => "--minimum has to be N or N:COLUMN=VALUE, and not \"{text}\""
      :not_grouped_by(name) => "--minimum names \"{name}\", which isn't a --by column"
    })
  }
}

fn column_named(name: Str, header: Header) -> Size {
  wanted = system.raw_name_bytes(name)
  column = header.names.find(wanted) else {
    known = header.names.map(each => "\"{each.utf8_lossy()}\"").join(", ")
    fail Failure.bad_request("no column is called \"{name}\": the header has {known}")
  }

  if header.names.find_last(wanted) != column {
    fail Failure.bad_request("more than one column is called \"{name}\"")
  }

  column
}

fn warn_of_uncovered(demands: [sieve.Demand]) {
  uncovered = demands.count(demand => demand.quota == 0)
  if uncovered > 0 {
    Log.line("evensample: warning: the sample leaves out {uncovered} of the {demands.size} groups")
  }
}
