// The command line, and the order of the passes.
import cli
import csv
import io
import system
import ./census { Survey }
import ./damage
import ./draw
import ./folder { OutFolder }
import ./minimums { Minimum, Minimums }
import ./output
import ./plan { Request, TooFewPlaces, TooFewRecords }
import ./sieve
import ./source { Header, NoHeader, Source }
import ./syntax { Malformed }
import ./tally { Forecast }

// Draws a repeatable, stratified sample of an exact size from a CSV file with a header row.
data Options {
  file: cli.File,
  size: Size,  // how many records the sample has
  seed: u64,  // the same seed gives the same sample
  by: List<Text>,  // a column to group by
  minimum: List<Text>,  // the fewest to take from every group, or from those with that value
  reserves: Size = 3,  // how many reserves to rank in each group
  separator: Separator = :comma,  // what's between the cells
  out: cli.File?,  // where to save the result, instead of printing it
  out_dir: cli.File?,  // a folder to save both sample.csv and plan.csv in, instead of printing
  plan: Bool,  // write each group's size and share, instead of the sample
  margin: sieve.Margin = 5,  // standard deviations to keep waiting, which changes only the effort
  verbose: Bool,  // say how much work the sieve did
} where out_dir is none or (out is none and not plan), "--out-dir can't go with --out or --plan"

Options is cli.Cli {
  file as "FILE",
  size as "-n --size N",
  seed as "-s --seed N",
  by as "-b --by COLUMN",
  minimum as "--minimum N[:COLUMN=VALUE]",
  reserves as "-r --reserves N",
  separator as "--separator",
  out as "-o --out FILE",
  out_dir as "--out-dir DIR",
  margin as "--margin N",
  verbose as "-v --verbose"
}

table Separator | byte: csv.Separator {
  comma         | ','
  semicolon     | ';'
  tab           | '\t'
  pipe          | '|'
}

// The ways that a run can fail. Each holds the message for the user.
type Failure = bad_data(Text) | bad_request(Text)

const standard_output: Path = "/dev/stdout"

// No result is saved or printed until the place where it goes has been found not to be the input.
claim before io.save_or_print(out, _) {
  every Source.open(path) returned _ {
    io.is_same_file(path, out else standard_output) returned false
  }
}

// A save also clears away what an interrupted one left, so the input mustn't look like that.
claim before io.save_or_print(out, _) {
  if out is not none {
    every Source.open(path) returned _ { looks_unfinished(path) returned false }
  }
}

// A printed sample's rows go straight to Stdout, so that has to wait for the check too.
claim before Stdout.write(_) inside run {
  every Source.open(path) returned _ { io.is_same_file(path, _) returned false }
}

// There's no other way to write, apart from the help.
claim never uses Stdout except [cli.read, cli.report, io.save_or_print, Stdout.write]
claim never uses files except [files.read, io.save_or_print, io.Folder.open_to_edit, io.Folder.lock]

fn main() -> u8 {
  options = cli.read<Options>("evensample") catch e { return cli.report(e) }
  run(options) catch e {
    return match e {
      Failure(:bad_data(message)) => report(1, message)
      Failure(:bad_request(message)) => report(2, message)
      io.Error(reason) => report(3, "{reason}")
    }
  }

  0
}

fn report(exit_code: u8, message: Str) -> u8 {
  io.report(exit_code, "evensample: {system.unquoted_line(message)}")
}

fn run(options: Options) {
  // A warning of damage comes after the one result, so it can't change it, or go with a refusal.
  claim write_result.calls.size <= 1
  claim before damage.warn(_) { write_result returned _ }

  least = Minimums(options.minimum.map(text => read_minimum(text, options.by)))
  input = Source.open(options.file.path())
  out_folder: OutFolder? = if options.out_dir is some(dir) {
    OutFolder.find(dir.path())
  } else {
    none
  }

  if out_folder is some(both) {
    refuse_if_input(options.file, both.sample, "sample.csv in --out-dir")
    refuse_if_input(options.file, both.plan, "plan.csv in --out-dir")
  } else if options.out is some(out) {
    refuse_if_input(options.file, out.path(), "--out")
  } else {
    refuse_if_input(options.file, standard_output, "standard output")
  }

  if (options.out is not none or out_folder is not none) and looks_unfinished(options.file.path()) {
    fail Failure.bad_request("the input looks like an unfinished save, so rename it first")
  }

  signs = write_result(input, options, least, out_folder) catch e {
    match e {
      Malformed(mistake) => {
        input.check_unchanged()  // A file that's still being written is likely to look malformed.
        fail Failure.bad_data("line {input.line_at(mistake.offset)}: {mistake.problem.message}")
      }
      NoHeader(_) => fail Failure.bad_data("the file has no header row")
      TooFewRecords(few) => {
        held = few.records.with_noun("record", "records")
        fail Failure.bad_data("can't draw {options.size.with_commas()} from a file of {held}")
      }
      TooFewPlaces(few) => {
        fail Failure.bad_data("the minimums need a sample of at least {few.needed.with_commas()}")
      }
      Failure(failure) => fail failure
      io.Error(reason) => fail reason
    }
  }

  for sign in signs { damage.warn(sign) }
}

fn refuse_if_input(input: cli.File, destination: Path, called: Str) {
  if io.is_same_file(input.path(), destination) {
    fail Failure.bad_request("{called} is the input file")
  }
}

// Whether a path, or the file that it leads to, is named like the hidden file that a save writes.
fn looks_unfinished(path: Path) -> Bool {
  if has_unfinished_name(path.display()) { return true }

  // An open file that's reached as /dev/stdin, say, may no longer have a name.
  real = io.real_path(path) catch io.Error { reason: :missing, .. } { return false }
  has_unfinished_name(real)
}

fn has_unfinished_name(path: Str) -> Bool {
  name = path.cut_last('/').1 else path
  name.starts_with(".") and name.ends_with(".saving~")
}

// Returns the signs of damage that the input has.
fn write_result(
  input: Source,
  options: Options,
  least: Minimums,
  out_folder: OutFolder?,
) -> List<damage.Sign> {
  require out_folder is none or not options.plan

  // What's written is the sample that the command line asked for.
  spec asked = Request {
    sample_size: options.size,
    reserves: options.reserves,
    seed: options.seed,
    minimums: least,
  }

  claim before output.write_sample(_, _, drawn, _, seed, _) {
    drawn.sample.size() == options.size
      and drawn.population.seed == options.seed
      and seed == options.seed
      and last plan.divide(counted, _) returned division
      and plan.meets(asked, counted.groups, division)
      and drawn.demands == division.demands
  }

  // A sample and a plan come from the same division, since there's only one.
  claim plan.divide.calls.size <= 1
  claim before output.write_plan(_, _, groups, division, _, _) {
    plan.meets(asked, groups, division)
      and last plan.divide(counted, _) returned division
      and groups == counted.groups
  }

  // Nothing but the sample is saved in the folder until the sample has been, and then only the
  // plan.
  claim before io.save_or_print(out, _) {
    if out_folder is some(both) {
      if io.save_or_print called {
        out == both.plan and io.save_or_print(both.sample) returned _
      } else {
        out == both.sample
      }
    }
  }

  // Not even the header is read until both names have passed their check.
  claim before Source.header(_, _) {
    if out_folder is some(both) {
      folder.check_replaceable(both.sample) returned _
        and folder.check_replaceable(both.plan) returned _
    }
  }

  // Both are saved in one turn at the folder.
  claim io.Folder.lock.calls.size <= 1
  claim before io.save_or_print(_, _) {
    if out_folder is not none { io.Folder.lock returned _ }
  }

  // A run that succeeds has saved both.
  claim if succeeds and out_folder is some(both) {
    output.write_sample(out: both.sample) returned _ and io.save_or_print(both.plan) returned _
  }

  // Nothing is written until the file has been found unchanged since the passes.
  claim before output.write_plan(_, _, _, _, _, _) {
    after Survey.take_census(_, _, _) returned _ { Source.check_unchanged returned _ }
  }

  claim before output.write_sample(_, _, _, _, _, _) {
    after draw.draw(_, _, _, _, _) returned _ { Source.check_unchanged returned _ }
  }

  if out_folder is some(both) { both.check_both() }
  header = input.header(options.separator.byte)
  columns = options.by.map(name => column_named(name, header))
  survey = Survey { header, columns }
  request = Request {
    sample_size: options.size,
    reserves: options.reserves,
    seed: options.seed,
    minimums: least,
  }

  // A plan needs no records on the shortlist.
  wanted = if options.plan {
    Request { ..request, sample_size: 0, minimums: Minimums([]) }
  } else {
    request
  }

  forecast = Forecast { request: wanted, margin: options.margin }
  counted = survey.take_census(input, forecast)
  input.check_unchanged()

  if least.first_unmatched(counted.groups) is some(cell) {
    fail Failure.bad_request("no group has {cell.describe(options.by)}")
  }

  division = plan.divide(counted, request)
  warn_of_uncovered(division.demands)
  signs = damage.signs(input, survey, counted.groups)
  out = options.out?.path()
  if options.plan {
    io.save_or_print(
      out,
      add => output.write_plan(header, columns, counted.groups, division, least.are_given(), add),
    )
    return signs
  }

  // The draw uses up the groups, so a plan that's saved after the sample is put together now.
  var plan_text = List<u8>()
  if out_folder is not none {
    output.write_plan(
      header,
      columns,
      counted.groups,
      division,
      least.are_given(),
      row => plan_text.extend(row),
    )
  }

  records = counted.records
  drawn = draw.draw(input, survey, forecast, counted, division.demands)
  input.check_unchanged()
  if options.verbose { log_effort(records, drawn.effort) }
  shown: [sieve.Demand]? = if least.are_given() { division.demands } else { none }
  if out_folder is some(both) {
    _turn = both.wait_for_turn()
    both.check_both()  // The passes and the wait may have taken a long time.
    output.write_sample(input, header, drawn, shown, options.seed, both.sample)
    folder.check_replaceable(both.plan)
    io.save_or_print(both.plan, add => add(plan_text))
  } else {
    output.write_sample(input, header, drawn, shown, options.seed, out)
  }

  signs
}

fn log_effort(records: Size, effort: draw.Effort) {
  skipped = records - effort.accepted - effort.waiting
  Log.line(
    "evensample: pass {effort.passes} of the sieve accepted {effort.accepted}, kept {effort.waiting} waiting and skipped {skipped}"
  )
}

fn read_minimum(text: Str, by: [Text]) -> Minimum {
  minimums.parse(text, by) catch mistake {
    fail Failure.bad_request(match mistake {
      :wrong_form => "--minimum has to be N or N:COLUMN=VALUE, and not \"{text}\""
      :not_grouped_by(name) => "--minimum names \"{name}\", which isn't a --by column"
    })
  }
}

fn column_named(name: Str, header: Header) -> Size {
  wanted = system.raw_name_bytes(name)
  column = header.names.find(wanted) else {
    known = header.names.map(each => "\"{each.utf8_lossy()}\"").join(", ")
    fail Failure.bad_request("no column is called \"{name}\": the header has {known}")
  }

  if header.names.find_last(wanted) != column {
    fail Failure.bad_request("more than one column is called \"{name}\"")
  }

  column
}

fn warn_of_uncovered(demands: [sieve.Demand]) {
  uncovered = demands.count(demand => demand.quota == 0)
  if uncovered > 0 {
    Log.line("evensample: warning: the sample leaves out {uncovered} of the {demands.size} groups")
  }
}
