// These tests run the real main on a simulated machine.
import file_details
import io
import sim
import system
import tasks
import server/scenarios { CommandResult, check_all_or_nothing, read_file, run_command, write_file }
import ./examples

const payments = """
  id,region,grant,amount
  1,north,arts,100
  2,south,arts,250
  3,north,"arts",75
  4,north,sport,900
  5,south,arts,40
  6,north,arts,"1,200"
  7,north,sport,15
  8,south,arts,60
  9,north,arts,310
  10,north,arts,85

  """

// Runs a test's commands on a machine whose file "in" has this text.
fn with_input(text: [u8], scene: fn()) {
  scenarios.run(main, autostart: false, files: [("in", text)], scene)
}

fn refusal(exit_code: Int, message: Str) -> CommandResult {
  CommandResult { exit_code, stderr: "evensample: {message}\n" }
}

fn warning(message: Str) -> Text { "evensample: warning: {message}\n" }

const cut_off_warning = warning("the last line has no ending, so the file may have been cut off")
const header_warning = warning("the header seems to be repeated among the records")

// No run on a small file makes this many.
const too_many_operations = 70

// Repeats a test for each file operation of a command, and calls `interrupt` just before that one,
// with the process that's making it. The last repeats have no such operation, and aren't
// interrupted.
fn run_interrupted(command: Str, interrupt: concurrent fn(Int)) -> CommandResult {
  operation = each(1..=too_many_operations)
  (result, interrupted) =
    sim.pause_at_file_operation(operation, 1m, () => run_command(command), interrupt)
  if operation == too_many_operations { expect interrupted is none }  // So none was left out.
  result
}

// This was worked out separately, by sorting each group's numbers.
const payments_sample = """
  pick,reserve_rank,record_number,random_number,id,region,grant,amount
  sample,,3,4155810409083174737,3,north,"arts",75
  sample,,6,3314690955962000765,6,north,arts,"1,200"
  sample,,7,13122263677089504245,7,north,sport,15
  sample,,8,10253933861629282056,8,south,arts,60
  reserve,1,1,6423385959715476896,1,north,arts,100
  reserve,2,10,10648862374320039061,10,north,arts,85
  reserve,1,4,17139832275046864706,4,north,sport,900
  reserve,1,5,13422393797461775885,5,south,arts,40
  reserve,2,2,16238661600416281737,2,south,arts,250

  """

test "the sample is in file order, and then come each group's ranked reserves" with scenarios {
  with_input(payments, () => {
    command = "in -n 4 -s 2027 -b region -b grant -r 2"
    expect run_command(command) == CommandResult { stdout: payments_sample }
    expect run_command("{command} --margin 0") == CommandResult { stdout: payments_sample }
    expect run_command("{command} -o out") == CommandResult {}
    expect read_file("out") == payments_sample
    expect run_command("{command} -v").stderr
      == "evensample: pass 1 of the sieve accepted 0, kept 10 waiting and skipped 0\n"
  })
}

test "records are copied as they are, with the header's line ending" with scenarios {
  with_input("\u{feff}a\tb\r\n\"x\n\"\t\"\"\"\"\n\n\t", () => {
    expect run_command("in -n 2 -s 1234567 --separator tab").stdout
      == "\u{feff}pick\treserve_rank\trecord_number\trandom_number\ta\tb\r\n"
        + "sample\t\t1\t6457827717110365317\t\"x\n\"\t\"\"\"\"\r\n"
        + "sample\t\t2\t3203168211198807973\t\t\r\n"
  })
}

test "a sample of nothing is just the header" with scenarios {
  with_input("a", () => {
    expect run_command("in -n 0 -s 18446744073709551615 {each("", "-b a")}") == CommandResult {
      stdout: "pick,reserve_rank,record_number,random_number,a\n",
      stderr: cut_off_warning,
    }
  })
}

test "the plan gives each group's size and share" with scenarios {
  with_input(payments, () => {
    expected = """
      region,grant,records,sample,reserves
      north,arts,5,2,3
      north,sport,2,1,1
      south,arts,3,1,2

      """
    expect run_command("in -n 4 -s 1 -b region -b grant --plan")
      == CommandResult { stdout: expected }
    expect run_command("in -n 4 -s 1 --plan").stdout == "records,sample,reserves\n10,4,3\n"
  })
}

test "the plan keeps the input's style, and quotes what needs it" with scenarios {
  with_input("\u{feff}\"a\"\"\";b\r\n\"x;y\";1\r\n\"p,q\";2", () => {
    expect run_command(`in -n 2 -s 1 -b 'a"' --separator semicolon --plan`).stdout
      == "\u{feff}\"a\"\"\";records;sample;reserves\r\np,q;1;1;0\r\n\"x;y\";1;1;0\r\n"
  })
}

test "a sample of a sample gets new names for its added columns, each time" with scenarios {
  first = """
    pick,reserve_rank,record_number,random_number,id,region,grant,amount
    sample,,1,10451216379200822465,1,north,arts,100
    sample,,4,8196980753821780235,4,north,sport,900
    sample,,5,8195237237126968761,5,south,arts,40
    sample,,6,14072917602864530048,6,north,arts,"1,200"
    sample,,8,9648886400068060533,8,south,arts,60
    sample,,9,5266705631892356520,9,north,arts,310

    """
  second = """
    pick_2,reserve_rank_2,record_number_2,random_number_2,pick,reserve_rank,record_number,random_number,id,region,grant,amount
    sample,,5,5747796768693156649,sample,,8,9648886400068060533,8,south,arts,60
    sample,,6,6394052312532759219,sample,,9,5266705631892356520,9,north,arts,310
    reserve,1,1,10905525725756348110,sample,,1,10451216379200822465,1,north,arts,100
    reserve,1,3,10987583248141275951,sample,,5,8195237237126968761,5,south,arts,40

    """
  third = """
    pick_3,reserve_rank_3,record_number_3,random_number_3,pick_2,reserve_rank_2,record_number_2,random_number_2,pick,reserve_rank,record_number,random_number,id,region,grant,amount
    sample,,1,2092789425003139053,sample,,5,5747796768693156649,sample,,8,9648886400068060533,8,south,arts,60
    sample,,4,1344154044715485647,reserve,1,3,10987583248141275951,sample,,5,8195237237126968761,5,south,arts,40

    """
  with_input(first, () => {
    expect run_command("in -n 2 -s 2 -b region -r 1") == CommandResult { stdout: second }
    write_file("in", second)
    expect run_command("in -n 2 -s 3 -b pick_2 -r 0").stdout == third
  })
}

test "the sample's added names share the first suffix that the header leaves free" with scenarios {
  (text, options, expected) = each(
    (
      "id;\"random_number\";reserve_rank_2;pick_4\r\n1;a;b;c\r\n2;d;e;f\r\n",
      "-n 1 --separator semicolon",
      "pick_3;reserve_rank_3;record_number_3;random_number_3;"
        + "id;\"random_number\";reserve_rank_2;pick_4\r\n"
        + "sample;;1;7134611160154358618;1;a;b;c\r\n"
        + "reserve;1;2;13877614986023876344;2;d;e;f\r\n",
    ),
    (
      "Pick,pick ,pick_2,sample,x,x\n1,2,3,4,5,6\n",
      "-n 1",
      "pick,reserve_rank,record_number,random_number,Pick,pick ,pick_2,sample,x,x\n"
        + "sample,,1,7134611160154358618,1,2,3,4,5,6\n",
    ),
    (
      "\u{feff}pick,id\nyes,1\n",
      "-n 0",
      "\u{feff}pick_2,reserve_rank_2,record_number_2,random_number_2,pick,id\n",
    ),
  )

  with_input(text, () => {
    result = run_command("in -s 5 {options}")
    expect result.exit_code == 0 and result.stdout == expected
  })
}

test "the plan's added names are only compared with the --by columns" with scenarios {
  (text, options, expected) = each(
    (
      "sample,amount\na,1\nb,2\na,3\na,4\nb,5\na,6\n",
      "-n 3 -b sample",
      "sample,records_2,sample_2,reserves_2\na,4,2,2\nb,2,1,1\n",
    ),
    (
      "reserves,records_2,sample_3\na,x,1\nb,x,2\n",
      "-n 2 -b records_2 -b reserves",
      "records_2,reserves,records_3,sample_3,reserves_3\nx,a,1,1,0\nx,b,1,1,0\n",
    ),
    (
      "pick,records,sample\na,1,2\na,3,4\n",
      "-n 1 -b pick",
      "pick,records,sample,reserves\na,2,1,1\n",
    ),
  )

  with_input(text, () => {
    expect run_command("in -s 1 --plan {options}") == CommandResult { stdout: expected }
  })
}

// Names that are the same as an added one, or nearly.
table Stem      | text: Str {
  pick          | "pick"
  reserve_rank  | "reserve_rank"
  record_number | "record_number"
  random_number | "random_number"
  records       | "records"
  sample        | "sample"
  reserves      | "reserves"
  capital_pick  | "Pick"
  spaced_sample | " sample"
}

data Column { stem: Stem, number: Int where 1 <= it <= 4, is_quoted: Bool, is_grouped_by: Bool }

fn numbered(stem: Str, number: Int) -> Text {
  if number == 1 { stem } else { "{stem}_{number}" }
}

fn Column.name(self) -> Text { numbered(@stem.text, @number) }

fn Column.cell(self) -> Text {
  if @is_quoted { "\"{@name()}\"" } else { @name() }
}

test "no added column has another's name, and nothing else depends on the names" (
  first: Column,
  more: List<Column>,
  is_plan: Bool,
) with scenarios {
  columns = [first] + more.first_items(12)
  names = columns.map(column => column.name())
  header = columns.map(column => column.cell()).join(",")
  records = ["x", "y", "x", "x"].map(cell => columns.map(_ => cell).join(",") + "\n").join("")
  var by = List<Text>(), by_place = ""
  for at, column in columns {
    if column.is_grouped_by and names.count(name => name == names[at]) == 1 {
      by.push(names[at])
      by_place.add(" -b {at}")
    }
  }

  command = if is_plan { "in -n 2 -s 1 --plan" } else { "in -n 2 -s 1" }
  with_input("{header}\n{records}", () => {
    result = run_command(command + by.map(name => " -b '{name}'").join(""))
    expect result.exit_code == 0
    (first_row, rows) = result.stdout.cut('\n')
    cells = first_row.split(',').list()
    added = if is_plan { cells.last_items(3) } else { cells.first_items(4) }
    others = if is_plan { by } else { names }
    expect added.all(name => not others.has(name))

    stems = if is_plan {
      ["records", "sample", "reserves"].list()
    } else {
      ["pick", "reserve_rank", "record_number", "random_number"].list()
    }

    free =
      [1, 2, 3, 4, 5].filter(number => stems.all(stem => not others.has(numbered(stem, number))))
    expected = stems.map(stem => numbered(stem, free[0]))
    expect first_row == (if is_plan { by + expected } else { expected + [header] }).join(",")

    // The rows are those of a file whose columns are called by their places.
    write_file("in", List.filled_by(columns.size, at => "{at}").join(",") + "\n" + records)
    expect run_command(command + by_place).stdout.cut('\n').1 == rows
  })
}

test "a group that's left out gets a warning" with scenarios {
  with_input(payments, () => {
    expect run_command("in -n 2 -s 1 -b region -b grant --plan -o out")
      == CommandResult { stderr: warning("the sample leaves out 1 of the 3 groups") }
    expect scenarios.holds(read_file("out"), "north,sport,2,0,0\n")
  })
}

test "a wrong size, column, file or --out is refused" with scenarios {
  with_input("a,b,b\n1,2,3\n", () => {
    expect run_command("in -n 2 -s 1") == refusal(1, "can't draw 2 from a file of 1 record")
    expect run_command("in -n 1 -s 1 -b c")
      == refusal(2, `no column is called "c": the header has "a", "b", "b"`)
    expect run_command("in -n 1 -s 1 -b b") == refusal(2, `more than one column is called "b"`)
    expect run_command("in -n 1 -s 1 -o ./in") == refusal(2, "--out is the input file")
    expect run_command("x -n 1 -s 1") == refusal(3, `"x": no such file or folder`)
    expect run_command("in -n 1").exit_code == 2
    expect run_command("in -n -1 -s 1").exit_code == 2
  })
}

test "a malformed file is refused, with the line of the record" with scenarios {
  (text, message) = each(
    ("", "the file has no header row"),
    ("a,b\n\"1\n\",2\n\n3\n", "line 5: the record has fewer cells than the header"),
    ("a,b\n1,\"2\n3,4\n", "line 2: a quote is never closed"),
    (
      "id,note\n1,\"two\nlines\"\n\n2,5\" nail\n3\n",
      "line 5: a cell has a quote in it, but doesn't begin with one",
    ),
    ("a,b\r1,2\r", "line 1: a carriage return isn't followed by a line feed"),
    ("a,b\r\n1,2\r", "line 2: a carriage return isn't followed by a line feed"),
  )

  with_input(text, () => { expect run_command("in -n 1 -s 1") == refusal(1, message) })
}

test "whatever fails, the saved sample is the old one or the whole new one" with scenarios {
  with_input(payments, () => {
    write_file("out", old_sample)
    check_all_or_nothing("in -n 4 -s 2027 -b region -b grant -o out")
  })
}

// Overwrites the input in place. It may then put its times back, as `cp -p` would.
fn overwrite_input(text: [u8], keeps_time: Bool) {
  _ = tasks.sleep(10ms)  // The disk's clock has to tick.
  on_machine(() => {
    file = io.open_to_write("in")
    before = file_details.metadata_of(file)
    file.resize(0)
    file.write_at(0, text)
    if keeps_time {
      file_details.set_times("in", before.modified, before.accessed)
    }
  })
}

test "a file that's written to meanwhile gives an error, or one version's sample" with scenarios {
  // It grows, shrinks, or keeps its size and every record's place.
  later = each(
    payments.replace("north", "west") + "11,south,arts,5\n",
    payments.replace("10,north,arts,85\n", ""),
    payments.replace("north", "NORTH").replace("3,NORTH", "3,south"),
  )

  keeps_time = each(false, true)
  (command, earlier) = each(
    ("in -n 4 -s 2027 -b region -b grant -r 2", payments_sample),
    ("in -n 4 -s 2027 -b grant --plan", "grant,records,sample,reserves\narts,8,3,3\nsport,2,1,1\n"),
  )

  with_input(payments, () => {
    result = run_interrupted("{command} -o out", _ => overwrite_input(later, keeps_time))
    if result.exit_code == 0 {
      expect read_file("out") == earlier or read_file("out") == run_command(command).stdout
    } else {
      expect result == refusal(3, `"in": it has changed since it was read`)
      expect read_file("out") is none
    }
  })
}

test "a random number can have a single digit" with scenarios {
  // With this seed, SplitMix64's state is 0 at the first record.
  with_input("a\nx\n", () => {
    expect scenarios.holds(run_command("in -n 1 -s 7046029254386353131").stdout, "sample,,1,0,x\n")
  })
}

// Returns a file whose first column numbers its records.
fn with_ids(header: Str, records: [Str]) -> Text {
  "id,{header}\n" + List.filled_by(records.size, at => "{at + 1},{records[at]}\n").join("")
}

const three_regions = with_ids("region", [
  "north", "isle", "north", "south", "north", "north", "north", "north", "north", "south",
  "south", "north", "south", "south", "isle", "north",
])

const four_regions = with_ids("region", [
  "west", "south", "north", "north", "west", "north", "north", "west", "north", "west", "north",
  "west", "south", "north", "east", "south", "west", "north", "north", "west", "south", "south",
  "north", "north", "north", "west", "west", "west", "south", "north",
])

const grants = with_ids("region,grant", [
  "south,",
  "north,a=b:c",
  "north,capital",
  "north,capital",
  "south,",
  "north,arts",
  "north,arts",
  "north,Capital",
  "south,arts",
  `north,"capital"`,
  "north,arts",
  "south,arts",
  "south,arts",
  "north,arts",
  "north,arts",
  "south,capital",
  "north,arts",
  "north,capital",
  "south,capital",
  "south,arts",
  "south,arts",
  "north,arts",
  "north,arts",
  "north,arts",
  "north,a=b:c",
  "south,arts",
  "north,arts",
])

test "the plan says which groups were raised, in any round" with scenarios {
  expected = """
    region,records,sample,reserves,raised
    east,1,1,0,yes
    north,13,4,3,no
    south,6,2,3,yes
    west,10,3,3,no

    """
  with_input(four_regions, () => {
    expect run_command("in -n 10 -s 1 -b region --minimum 2 --plan")
      == CommandResult { stdout: expected }
  })
}

test "a group's floor is the largest minimum that applies to it" with scenarios {
  expected = """
    region,grant,records,sample,reserves,raised
    north,Capital,1,0,0,no
    north,a=b:c,2,1,1,yes
    north,arts,10,2,1,no
    north,capital,4,3,1,yes
    south,,2,2,0,yes
    south,arts,6,2,1,no
    south,capital,2,2,0,yes

    """
  options =
    "--minimum 3:grant=capital --minimum 1:region=south --minimum 2:grant= --minimum 1:grant=a=b:c"
  with_input(grants, () => {
    expect run_command("in -n 12 -s 5 -b region -b grant -r 1 {options} --plan") == CommandResult {
      stdout: expected,
      stderr: warning("the sample leaves out 1 of the 7 groups"),
    }
  })
}

test "groups keep their lots when an earlier group is raised" with scenarios {
  expected = """
    region,records,sample,reserves,raised
    isle,1,1,0,yes
    north,4,2,2,no
    south,4,1,3,no

    """
  regions = with_ids("region", [
    "south", "south", "south", "north", "north", "isle", "south", "north", "north",
  ])
  with_input(regions, () => {
    expect run_command("in -n 4 -s 1 -b region --minimum 1 --plan")
      == CommandResult { stdout: expected }
  })
}

test "`raised` shares the plan's suffix, and counts for nothing without --minimum" with scenarios {
  with_input("raised;b\r\nx;1\r\n", () => {
    command = "in -n 1 -s 1 --separator semicolon --plan"
    expect run_command("{command} -b raised --minimum 0").stdout
      == "raised;records_2;sample_2;reserves_2;raised_2\r\nx;1;1;0;no\r\n"
    expect run_command("{command} -b raised").stdout
      == "raised;records;sample;reserves\r\nx;1;1;0\r\n"
    expect run_command("{command} --minimum 5").stdout
      == "records;sample;reserves;raised\r\n1;1;0;no\r\n"
  })
}

test "minimums that can't be met are refused, and nothing is printed or saved" with scenarios {
  (text, options, exit_code, message) = each(
    (four_regions, "-n 6 -b region --minimum 2", 1, "the minimums need a sample of at least 7"),
    (four_regions, "-n 0 --minimum 1", 1, "the minimums need a sample of at least 1"),
    (
      "a\n" + "x\n".repeat(1234),
      "-n 9 --minimum 5000",
      1,
      "the minimums need a sample of at least 1,234",
    ),
    (three_regions, "-n 99 -b region --minimum 99", 1, "can't draw 99 from a file of 16 records"),
    (
      three_regions,
      "-n 99 -b region --minimum 1 --minimum 2:region=Isle",
      2,
      "no group has region=Isle",
    ),
    (three_regions, "-n 1 -b region --minimum 1 --minimum 0:region=", 2, "no group has region="),
    ("a\n", "-n 0 -b a --minimum 1:a=x", 2, "no group has a=x"),
    (
      "a,b\n1\n",
      "-n 1 -b a --minimum 1:a=x",
      1,
      "line 2: the record has fewer cells than the header",
    ),
    (
      grants,
      "-n 12 -b region --minimum 3:grant=capital",
      2,
      `--minimum names "grant", which isn't a --by column`,
    ),
  )

  with_input(text, () => {
    expect run_command("in -s 1 {options} {each("", "--plan", "-o out", "--plan -o out")}")
      == refusal(exit_code, message)
    expect read_file("out") is none
  })
}

test "a wrong --minimum is refused before the file is opened" with scenarios {
  with_input("", () => {
    expect run_command("x -n 1 -s 1 -b a --minimum 1:a")
      == refusal(2, `--minimum has to be N or N:COLUMN=VALUE, and not "1:a"`)
    expect run_command("x -n 1 -s 1 --minimum {each("-1", "two", "1:a=b")}").exit_code == 2
  })
}

test "with --minimum, each row has its group's size and places" with scenarios {
  expected = """
    pick,reserve_rank,record_number,random_number,group_records,group_sample,id,region
    sample,,2,16238661600416281737,2,1,2,isle
    sample,,6,3314690955962000765,9,1,6,north
    sample,,13,3484468864403395710,5,1,13,south
    reserve,1,15,17071448966771205427,2,1,15,isle
    reserve,1,12,3542687796073075162,9,1,12,north
    reserve,1,14,9042140772578387595,5,1,14,south

    """
  with_input(three_regions, () => {
    command = "in -n 3 -s 2027 -b region -r 1 --minimum 1"
    expect run_command(command) == CommandResult { stdout: expected }
    expect run_command("{command} -o out") == CommandResult {}
    expect read_file("out") == expected
  })
}

test "the weights' names share the sample's suffix, and count for nothing without --minimum"
    with scenarios {
  expected = """
    pick_2;reserve_rank_2;record_number_2;random_number_2;group_records_2;group_sample_2;region;group_sample
    sample;;4;1344154044715485647;3;1;north;d
    reserve;1;1;2092789425003139053;3;1;north;a

    """
  with_input("region;group_sample\nnorth;a\nsouth;b\nnorth;c\nnorth;d\n", () => {
    command = "in -n 1 -s 3 -b region -r 1 --separator semicolon"
    result = run_command("{command} --minimum 0")
    expect result.exit_code == 0 and result.stdout == expected
    expect run_command(command).stdout.cut('\n').0
      == "pick;reserve_rank;record_number;random_number;region;group_sample"
  })
}

type Region = Int where 0 <= it <= 3

test "if no group is raised, --minimum only adds its columns" (
  regions: List<Region>,
  share: u8,
  seed: u64,
) with scenarios {
  size = Int(share) % (regions.size + 1)
  command = "in -n {size} -s {seed} -b region"
  var options = "--minimum 0"

  // Each is the highest minimum that doesn't raise its group.
  for region in Set.of(regions) {
    options.add(
      " --minimum {regions.count(other => other == region) * size / regions.size}:region={region}"
    )
  }

  cells = regions.map(region => "{region}")
  with_input(with_ids("region", cells.map(cell => cell[..])), () => {
    (plain, floored) = (run_command(command), run_command("{command} {options}"))
    rows = floored.stdout.lines().map(line => line.split(',').list())
    expect plain.exit_code == 0 and floored.stderr == plain.stderr
    expect rows.map(row => (row[..4] + row[6..]).join(",") + "\n").join("") == plain.stdout
  })
}

const spring = with_ids("region,amount", [
  "north,100",
  "south,45",
  "north,75",
  "west,900",
  "south,40",
  `north,"1,200"`,
  "north,15",
  "south,60",
  "north,310",
])

const notes = "Spring audit\n"
const old_sample = "an earlier sample\n"
const old_plan = "an earlier plan\n"
const last_year = audit_with(old_sample, old_plan)

// Like `with_input`, on a machine that also has last year's files in the folder "audit".
fn with_audit(text: [u8], scene: fn()) {
  with_input(text, () => {
    on_machine(() => io.make_folders("audit"))
    for (name, contents) in last_year { write_file("audit/{name}", contents) }
    scene()
  })
}

fn on_machine<T: Owned>(work: fn() -> T fails io.Error) -> T {
  scenarios.main_host().run_function(() => {
    work() catch e { panic("the test can reach its files: {e}") }
  })
}

// Returns the name and text of everything in that folder.
fn audit_files() -> List<(Text, Text)> {
  on_machine(() => io.list_names("audit").map(name => ("{name}", io.read_text("audit/{name}"))))
}

fn audit_with(sample: Text, plan: Text) -> List<(Text, Text)> {
  [("notes.txt", notes), ("plan.csv", plan), ("sample.csv", sample)]
}

test "--out-dir saves the sample and its plan, and says everything once" with scenarios {
  sample = """
    pick,reserve_rank,record_number,random_number,id,region,amount
    sample,,3,4155810409083174737,3,north,75
    sample,,6,3314690955962000765,6,north,"1,200"
    sample,,8,10253933861629282056,8,south,60
    reserve,1,1,6423385959715476896,1,north,100
    reserve,1,5,13422393797461775885,5,south,40

    """
  plan = "region,records,sample,reserves\nnorth,5,2,1\nsouth,3,1,1\nwest,1,0,0\n"
  left_out = warning("the sample leaves out 1 of the 3 groups")
  effort = "evensample: pass 1 of the sieve accepted 0, kept 8 waiting and skipped 1\n"
  with_audit(spring, () => {
    scenarios.remove_file("audit/sample.csv")
    scenarios.remove_file("audit/plan.csv")
    for (option, stderr) in [("", left_out), ("-v", left_out + effort)] {
      expect run_command("in -n 3 -s 2027 -b region -r 1 --out-dir audit {option}")
        == CommandResult { stderr }
      expect audit_files() == audit_with(sample, plan)
    }
  })
}

test "--out-dir replaces earlier files, whatever the separator" with scenarios {
  text = "id;region\r\n1;north\r\n2;isle\r\n3;north\r\n4;south\r\n5;north\r\n6;north\r\n"
    + "7;south\r\n8;north\r\n9;north\r\n10;south\r\n"
  plan = "region;records;sample;reserves;raised\r\n"
    + "isle;1;1;0;yes\r\nnorth;6;2;2;no\r\nsouth;3;1;2;no\r\n"
  command = "in -n 4 -s 5 -b region -r 2 --separator semicolon"
  with_audit(text, () => {
    expected = audit_with(run_command("{command} --minimum 1").stdout, plan)
    expect run_command("{command} --minimum 1 --out-dir audit/") == CommandResult {}
    expect audit_files() == expected
    expect run_command("{command} --minimum 2 --out-dir audit")
      == refusal(1, "the minimums need a sample of at least 5")
    expect audit_files() == expected
  })
}

test "--out-dir with --out or --plan is refused before the file is opened" with scenarios {
  with_audit(spring, () => {
    other = each("--plan", "-o out", "--plan -o out")
    result = run_command("{each("in", "x")} -n 3 -s 2027 -b region {other} --out-dir audit")
    expect result.exit_code == 2 and result.stdout == ""
    expect result.stderr.contains("--out-dir can't go with --out or --plan")
    expect audit_files() == last_year and read_file("out") is none
  })
}

test "an --out-dir that isn't a folder is refused before any record is read" with scenarios {
  with_input(each(spring, "region\n\"\n"), () => {
    before = on_machine(() => io.list_names("."))
    command = "in -n 99 -s 2027 -b region --out-dir"
    expect run_command("{command} missing") == refusal(3, `"missing": no such file or folder`)
    expect run_command("{command} in") == refusal(3, `"in": it isn't a folder`)
    expect on_machine(() => io.list_names(".")) == before
  })
}

test "--out-dir saves nothing if either of its files is the input" with scenarios {
  name = each("sample.csv", "plan.csv")
  with_audit("", () => {
    expect run_command("audit/{name} -n {each(0, 99)} -s 1 --out-dir ./audit")
      == refusal(2, "{name} in --out-dir is the input file")
    expect audit_files() == last_year
  })
}

type Few = Int where 0 <= it <= 2

test "--out-dir saves what two runs would print, or is refused as they are" (
  rows: List<examples.Row>,
  share: u8,
  seed: u64,
  reserves: Few,
  minimum: Few?,
  columns: Few,
) with scenarios {
  var command = "in -n {Int(share) % (rows.size + 2)} -s {seed} -r {reserves} -v --margin 0"
  command.add([" -b region", " -b kind"][..columns].join(""))
  if minimum is some(count) { command.add(" --minimum {count}") }
  with_audit(examples.file_of(rows, true), () => {
    (sample, plan) = (run_command(command), run_command("{command} --plan"))
    expect run_command("{command} --out-dir audit") == CommandResult { ..sample, stdout: "" }
    expect audit_files()
      == if sample.exit_code == 0 { audit_with(sample.stdout, plan.stdout) } else { last_year }
  })
}

test "a run that's refused says the same with --out-dir, and leaves both files" with scenarios {
  (text, arguments) = each(
    (spring, "x -n 1"),
    (spring, "in -n 99"),
    (spring, "in -n 1 -b grant"),
    (spring, "in -n 1 --minimum two"),
    (spring, "in -n 1 -b region --minimum 1:region=east"),
    (spring + "10\n", "in -n 1"),
    ("", "in -n 0"),
  )

  with_audit(text, () => {
    refused = run_command("{arguments} -s 1")
    expect refused.exit_code != 0 and run_command("{arguments} -s 1 --out-dir audit") == refused
    expect audit_files() == last_year
  })
}

const audit_command = "in -n 4 -s 2027 -b region -b grant -r 2 --out-dir audit"

const payments_plan =
  "region,grant,records,sample,reserves\nnorth,arts,5,2,2\nnorth,sport,2,1,1\nsouth,arts,3,1,2\n"

test "whatever fails, a folder's files are whole, and the plan is new only if the sample is"
    with scenarios {
  with_audit(payments, () => {
    result = simulate(() => run_command(audit_command))
    saved = (read_file("audit/sample.csv") else "", read_file("audit/plan.csv") else "")
    if saved != (payments_sample, payments_plan) {
      expect result.exit_code != 0
      expect saved == (old_sample, old_plan) or saved == (payments_sample, old_plan)
    }

    // Repeating the run mends it, and clears up.
    expect run_command(audit_command) == CommandResult {}
    expect audit_files() == audit_with(payments_sample, payments_plan)
  })
}

test "a change to the input leaves a folder's old files, or one version's sample and plan"
    with scenarios {
  later = payments.replace("north", "NORTH").replace("3,NORTH", "3,south")
  with_audit(payments, () => {
    result = run_interrupted(audit_command, _ => overwrite_input(later, true))
    saved = audit_files()
    if result.exit_code != 0 {
      expect result == refusal(3, `"in": it has changed since it was read`) and saved == last_year
    } else if saved != audit_with(payments_sample, payments_plan) {
      expect run_command(audit_command) == CommandResult {} and saved == audit_files()
    }
  })
}

test "a run with --out-dir can be repeated while it's still going" with scenarios {
  with_audit(payments, () => scenarios.check_concurrent(audit_command, audit_command))
}

test "two runs into one folder leave the sample and the plan of one of them" with scenarios {
  command = "in -s 1 -b region --out-dir audit"
  with_audit(payments, () => scenarios.check_concurrent("{command} -n 4", "{command} -n 6"))
}

// No two of these have the same sample, or the same plan.
const rivals = ["in -n 4 -s 1 -b region", "in -n 6 -s 2 -b region", "in -n 5 -s 3 -b grant"]

fn audit_of(command: Str) -> List<(Text, Text)> {
  audit_with(run_command(command).stdout, run_command("{command} --plan").stdout)
}

test "however runs into a folder overlap, they all succeed, and it has one run's files"
    with scenarios {
  with_audit(payments, () => {
    if each(false, true) {
      scenarios.remove_file("audit/sample.csv")
      scenarios.remove_file("audit/plan.csv")
    }

    // Each run may have its own name for the folder.
    on_machine(() => file_details.make_symlink("audit", "shortcut"))
    folders = ["audit", "./audit/", "shortcut"]
    sim.set_max_delay(4s)
    exit_codes = simulate(only: [], () => {
      runs = List.filled_by(
        rivals.size,
        at => scenarios.start_command("{rivals[at]} --out-dir {folders[at]}"),
      )
      runs.map(each_run => each_run.wait_for_exit(1h))
    })

    expect exit_codes.all(code => code == 0)
    saved = audit_files()
    expect rivals.any(command => saved == audit_of(command))
  })
}

test "a run that's killed at any point leaves its folder unlocked" with scenarios {
  with_audit(payments, () => {
    _ = run_interrupted("{rivals[0]} --out-dir audit", caller => sim.kill(caller))
    expect scenarios.start_command("{rivals[1]} --out-dir audit").wait_for_exit(1s) == 0
    expect audit_files() == audit_of(rivals[1])
  })
}

test "a plan.csv that can't be saved is noticed before the sample is replaced" with scenarios {
  text = "id,region,amount\n1,north,100\n2,south,45\n3,north,75\n4,south,900\n"
  with_audit(text, () => {
    write_file("audit/sample.csv", "note\nlast year\n")
    if each(true, false) {
      on_machine(() => file_details.chmod("audit/plan.csv", 0o444))
    } else {
      scenarios.remove_file("audit/plan.csv")
      write_file("audit/plan.csv/notes.txt", notes)
    }

    result = run_command("in -n 2 -s 1 -b region --out-dir audit")
    expect result.exit_code == 3 and result.stdout == "" and result.stderr.contains("plan.csv")
    expect run_command("audit/sample.csv -n 1 -s 1") == CommandResult {
      stdout: "pick,reserve_rank,record_number,random_number,note\n"
        + "sample,,1,10451216379200822465,last year\n",
    }
  })
}

// What may have the name of one of the folder's two files.
table Occupant | complaint: Str? {
  nothing      | none
  plain_file   | none
  read_only    | "access is denied"
  folder       | "it's a folder"
  link         | "it's a symbolic link, which isn't followed"
  broken_link  | "it's a symbolic link, which isn't followed"
  pipe         | "it's a pipe, a socket or a device that can't be used here"
}

fn Occupant.put_at(self, path: Path) {
  on_machine(() => {
    if self is not :plain_file | :read_only { io.remove(path) }
    match self {
      :nothing | :plain_file => {}
      :read_only => file_details.chmod(path, 0o444)
      :folder => io.make_folders(path)
      :link => file_details.make_symlink("notes.txt", path)
      :broken_link => file_details.make_symlink("missing", path)
      :pipe => file_details.make_pipe(path, 0o644)
    }
  })
}

// Returns something that differs once anything in the folder has been added, changed or replaced.
fn audit_state() -> List<(Text, Int?, system.FileTime?)> {
  on_machine(() => io.list_names("audit").map(name => {
    found = file_details.metadata("audit/{name}", follow: false)
    ("{name}", found?.inode, found?.changed)
  }))
}

test "--out-dir saves both files, or names the first that it can't and touches nothing"
    with scenarios {
  (sample, plan) = (each(Occupant.all), each(Occupant.all))
  with_audit(payments, () => {
    sample.put_at("audit/sample.csv")
    plan.put_at("audit/plan.csv")
    name = if sample.complaint is none { "plan.csv" } else { "sample.csv" }
    complaint = (sample.complaint else plan.complaint) else {
      expect run_command(audit_command) == CommandResult {}
      expect audit_files() == audit_with(payments_sample, payments_plan)
      return
    }

    // It's the same for a file that's malformed, since no record is read.
    before = audit_state()
    for text in [payments, "\"\n"] {
      write_file("in", text)
      expect run_command(audit_command) == refusal(3, "\"audit/{name}\": {complaint}")
      expect audit_state() == before
    }
  })
}

test "a name in --out-dir that's the input is reported even if the other is blocked"
    with scenarios {
  (name, other) = each(("sample.csv", "plan.csv"), ("plan.csv", "sample.csv"))
  with_audit("", () => {
    each(Occupant.all).put_at("audit/{other}")
    expect run_command("audit/{name} -n 0 -s 1 --out-dir audit")
      == refusal(2, "{name} in --out-dir is the input file")
  })
}

test "a folder is left alone if one of its names is spoiled while a run waits for its turn"
    with scenarios {
  with_audit(payments, () => {
    lock = on_machine(() => io.lock("audit/"))
    waiting = scenarios.start_command(audit_command)
    expect waiting.wait_for_exit(1s) is none
    each(Occupant.read_only, Occupant.link).put_at("audit/{each("sample.csv", "plan.csv")}")
    before = audit_state()
    _ = take lock
    expect waiting.wait_for_exit(1s) == 3 and audit_state() == before
  })
}

test "a file that's cut off in its last column gets a warning" with scenarios {
  (text, options, stdout) = each(
    (
      "id,region,amount\n1,north,100\n2,south,12",
      "",
      "pick,reserve_rank,record_number,random_number,id,region,amount\n"
        + "sample,,1,10451216379200822465,1,north,100\n"
        + "sample,,2,13757245211066428519,2,south,12\n",
    ),
    (
      "id;region\r\n1;north\r\n2;south\r\n3;\"north\"",
      "-b region --separator semicolon --plan",
      "region;records;sample;reserves\r\nnorth;2;1;1\r\nsouth;1;1;0\r\n",
    ),
  )

  with_input(text, () => {
    expect run_command("in -n 2 -s 1 {options}")
      == CommandResult { stdout, stderr: cut_off_warning }
  })
}

// Every way to ask for a result.
const destinations = ["", "--plan", "-o out", "--plan -o out", "--out-dir audit"]

// Returns how a run ends, and what's then in the files that it may have saved.
fn outcome_of(command: Str) -> (CommandResult, Text?, List<(Text, Text)>) {
  result = run_command(command)
  (result, read_file("out"), audit_files())
}

test "a file that's cut anywhere but after a line feed is refused, or only gains a warning"
    with scenarios {
  whole = "id,region\r\n1,\"a\"\"\nb\"\r\n\n2,\n\r\n3,12\n"
  text = whole[..each(0..=whole.size)]
  command = "in -n {each(0, 1)} -s 1 -b id {each(destinations)}"
  with_audit(text, () => {
    (result, out, audit) = outcome_of(command)
    if result.exit_code != 0 or text.ends_with("\n") {
      expect not result.stderr.contains("cut off")
    } else {
      write_file("in", text + "\n")
      scenarios.remove_file("out")
      (ended, ended_out, ended_audit) = outcome_of(command)
      expect result == CommandResult { ..ended, stderr: ended.stderr + cut_off_warning }
      expect out == ended_out and audit == ended_audit
    }
  })
}

// Options with which a run is refused, each at a different stage, or can't save its result.
const hopeless = [
  "-n 1 -o in",
  "-n 1 -b missing",
  "-n 1 --minimum 1:region=east",
  "-n 99",
  "-n 99 --plan",
  "-n 0 --minimum 1",
  "-n 1 -o audit",
]

test "a run that fails gives no warning of damage" with scenarios {
  with_audit("id,region\nid,region", () => {
    result = run_command("in -s 1 -b region {each(hopeless)}")
    expect result.exit_code != 0 and not result.stderr.contains("warning")
  })
}

test "a second header gets a warning, and is still drawn from" with scenarios {
  (text, options, stdout) = each(
    (
      "id,region,amount\n1,north,100\n2,south,45\n3,north,75\n4,south,900\n"
        + "id,region,amount\n5,north,310\n6,south,60\n",
      "-n 3 -b region -r 0 --minimum 1",
      "pick,reserve_rank,record_number,random_number,group_records,group_sample,id,region,amount\n"
        + "sample,,1,10451216379200822465,3,1,1,north,100\n"
        + "sample,,4,8196980753821780235,3,1,4,south,900\n"
        + "sample,,5,8195237237126968761,1,1,id,region,amount\n",
    ),
    (
      "\u{feff}region,grant,amount\r\nnorth,arts,100\r\nnorth,arts,45\r\n"
        + "\u{feff}region,\"grant\",amount\r\nsouth,sport,75\r\n",
      "-n 4 -b grant -b region --plan",
      "\u{feff}grant,region,records,sample,reserves\r\n"
        + "arts,north,2,2,0\r\ngrant,\u{feff}region,1,1,0\r\nsport,south,1,1,0\r\n",
    ),
  )

  with_input(text, () => {
    expect run_command("in -s 1 {options}") == CommandResult { stdout, stderr: header_warning }
  })
}

// A cell under one of the columns below, and which of their names it counts as, if any.
table Lookalike | text: Str           | counts_as: Str? {
  plain         | "a"                 | "a"
  quoted        | `"a"`               | "a"
  marked        | "\u{feff}a"         | "a"
  with_quote    | `"b"""`             | `b"`
  marked_inside | "\"\u{feff}b\"\"\"" | `b"`
  empty         | ""                  | none
  longer        | "ab"                | none
  shorter       | "b"                 | none
  capital       | "A"                 | none
  marked_after  | "a\u{feff}"         | none
}

test "the header seems repeated exactly when a group's cells are their own columns' names"
    with scenarios {
  (first, second) = (each(Lookalike.all), each(Lookalike.all))
  choices: List<List<Size>> = [[], [0], [1], [0, 1], [1, 0, 1]]
  by = each(choices)
  names = ["a", `b"`]
  options = by.map(column => " -b '{names[column]}'").join("")
  is_repeated =
    not by.is_empty() and by.all(column => [first, second][column].counts_as == names[column])

  // The suspect is there twice, among groups that sort before and after it.
  suspect = "{first.text},{second.text},1\n"
  with_input("a,\"b\"\"\",c\n0,0,c\n{suspect}z,z,c\n{suspect}", () => {
    result = run_command("in -n 4 -s 1{options}")
    expect result.exit_code == 0 and result.stderr == if is_repeated { header_warning } else { "" }
  })
}

test "a repeated header gets one warning, and the same result as an ordinary group" with scenarios {
  // The header makes two groups here, and the file is cut off as well.
  text = "region,id\nnorth,1\nregion,id\nsouth,2\n\u{feff}region,id\nsouth,3"
  command = "in -n 5 -s 1 {each(destinations)}"
  with_audit(text, () => {
    (result, out, audit) = outcome_of("{command} -b region")
    expect result.exit_code == 0 and result.stderr == cut_off_warning + header_warning

    // With another name for the column, the records are the same, but none is like the header.
    write_file("in", "REGION" + text.trim_prefix("region") + "\n")
    (renamed, renamed_out, renamed_audit) = outcome_of("{command} -b REGION")
    expect renamed.stderr == "" and result.stdout == renamed.stdout.lower_ascii()
    expect out == renamed_out?.lower_ascii()
    expect audit == renamed_audit.map(((name, saved)) => {
      (name, if name == "notes.txt" { saved } else { saved.lower_ascii() })
    })
  })
}

const unfinished_refusal = refusal(2, "the input looks like an unfinished save, so rename it first")

test "an interrupted save's file can be printed from, but not saved from" with scenarios {
  text = "id,region,amount\n1,north,100\n2,south,45\n3,north,75\n4,south,900\n"
  leftover = "audit/.sample.csv.eca9e6b77ba866c5.saving~"
  with_audit("", () => {
    write_file(leftover, text)
    result = run_command("{leftover} -n 2 -s 1 {each("--out-dir audit", "-o audit/sample.csv")}")
    expect read_file(leftover) == text and result == unfinished_refusal
    expect run_command("{leftover} -n 2 -s 1 -r 0") == CommandResult {
      stdout: "pick,reserve_rank,record_number,random_number,id,region,amount\n"
        + "sample,,1,10451216379200822465,1,north,100\n"
        + "sample,,4,8196980753821780235,4,south,900\n",
    }
  })
}

test "whatever a killed run leaves, no save deletes it or changes it if it's the input"
    with scenarios {
  destination = each("--out-dir audit", "-o audit/sample.csv", "--plan -o audit/plan.csv")
  with_audit(payments, () => {
    _ = run_interrupted("in -n 4 -s 1 {destination}", caller => sim.kill(caller))

    // Hidden files sort first, so each is tried before any run can clear it away.
    for (name, _) in audit_files() {
      write_file("audit/{name}", payments)
      on_machine(() => {
        here = io.Folder.open_to_edit(".")
        for (link, target) in [("near", "audit/{name}"), ("far", "near")] {
          here.remove(link)
          file_details.make_symlink_below(here, link, target)
        }
      })

      for input in ["audit/{name}", "near", "far"] {
        exit_code = run_command("{input} -n 2 -s 1 {destination}").exit_code
        expect read_file("audit/{name}") == payments and exit_code is 0 | 2
      }
    }
  })
}

test "only a name that begins with . and ends with .saving~ looks unfinished" with scenarios {
  (name, is_refused) = each(
    (".a.saving~", true),
    (".saving~", true),
    ("a/.b.saving~", true),
    ("a.saving~", false),
    ("./a.saving~", false),
    (".a/b.saving~", false),
    (".a.saving~/b", false),
    (".a.saving", false),
    (".asaving~", false),
    (".a.saving~.csv", false),
  )

  destination = each(destinations)
  with_audit("", () => {
    write_file(name.trim_prefix("./"), payments)
    result = run_command("{name} -n 2 -s 1 {destination}")
    if is_refused and destination.contains("out") {
      expect result == unfinished_refusal
        and read_file("out") is none
        and audit_files() == last_year
    } else {
      expect result.exit_code == 0 and result.stderr == ""
    }
  })
}

test "an unfinished save is refused after a result that's the input, and before a blocked name"
    with scenarios {
  with_audit("\"", () => {
    // A link's own name counts too.
    on_machine(() => file_details.make_symlink("in", ".a.saving~"))
    command = ".a.saving~ -n 2 -s 1"
    expect run_command("{command} -o in") == refusal(2, "--out is the input file")
    expect run_command("{command} --out-dir in") == refusal(3, `"in": it isn't a folder`)
    Occupant.folder.put_at("audit/sample.csv")
    expect run_command("{command} {each("-o audit", "--out-dir audit")}") == unfinished_refusal
    Occupant.nothing.put_at("audit/plan.csv")
    on_machine(() => file_details.make_hard_link("in", "audit/plan.csv"))
    expect run_command("{command} --out-dir audit")
      == refusal(2, "plan.csv in --out-dir is the input file")
  })
}

const five_payments =
  with_ids("region,amount", ["north,100", "south,45", "north,75", "south,900", "north,310"])

test "a file may mix line endings, blank lines and quotes, and have its separator in a cell"
    with scenarios {
  text = "\u{feff}id\tregion\tnote\r\n1\tnorth\t\"two\nlines\"\r\n\r\n2\t\"north\"\tpaid, in full\n"
    + "3\tsouth\t\r\n\n4\tnorth\t\"a\tb\"\r\n5\tsouth\t\"5\"\" nail\"\r\n"
  stdout = "\u{feff}pick\treserve_rank\trecord_number\trandom_number\tid\tregion\tnote\r\n"
    + "sample\t\t1\t5833679380957638813\t1\tnorth\t\"two\nlines\"\r\n"
    + "sample\t\t2\t4839782808629744545\t2\t\"north\"\tpaid, in full\r\n"
    + "sample\t\t5\t3047264704176347588\t5\tsouth\t\"5\"\" nail\"\r\n"
    + "reserve\t1\t4\t9308485889748266480\t4\tnorth\t\"a\tb\"\r\n"
    + "reserve\t1\t3\t11769803791402734189\t3\tsouth\t\r\n"
  with_input(text, () => {
    expect run_command("in -n 3 -s 11 -b region -r 1 --separator tab") == CommandResult { stdout }
  })
}

test "a quote in --by or --minimum stands for itself, and the plan doubles it" with scenarios {
  text = text_of_lines([
    `id|"size ""in"""`,
    `1|"5"" nail"`,
    "2|bolt",
    "3|bolt",
    `4|"a|b"`,
    "5|bolt",
    `6|"5"" nail"`,
    `7|"bolt"`,
    "8|bolt",
    `9|"size ""in"""`,
    "10|bolt",
  ])
  stdout = text_of_lines([
    `"size ""in"""|records|sample|reserves|raised`,
    `"5"" nail"|2|2|0|yes`,
    `"a|b"|1|1|0|yes`,
    "bolt|6|2|3|no",
    `"size ""in"""|1|1|0|yes`,
  ])
  command = `in -n 6 -s 4 -b 'size "in"' --separator pipe`
  with_input(text, () => {
    expect run_command(command + ` --minimum 1 --minimum '2:size "in"=5" nail' --plan`)
      == CommandResult { stdout, stderr: header_warning }
    expect run_command(command + ` --minimum '2:size "in"=5"" nail'`)
      == refusal(2, `no group has size "in"=5"" nail`)
  })
}

fn text_of_lines(lines: [Str]) -> Text { lines.join("\n") + "\n" }

test "a saved sample with its groups' counts can be sampled again" with scenarios {
  stdout = """
    pick_2,reserve_rank_2,record_number_2,random_number_2,pick,reserve_rank,record_number,random_number,group_records,group_sample,id,region,amount
    sample,,1,10451216379200822465,sample,,4,9889543983210544564,2,1,4,south,900
    sample,,2,13757245211066428519,sample,,5,1177231695481881802,3,1,5,north,310
    sample,,3,17911839290282890590,reserve,1,1,11409396526365357622,3,1,1,north,100
    sample,,4,8196980753821780235,reserve,1,2,11288449918072354817,2,1,2,south,45

    """
  with_input(five_payments, () => {
    write_file("out", old_sample)
    expect run_command("in -n 2 -s 8 -b region -r 1 --minimum 1 -o out") == CommandResult {}
    expect run_command("out -n 4 -s 1 -r 0") == CommandResult { stdout }
  })
}

test "an input that's plan.csv is reported before a blocked sample.csv or too large a sample"
    with scenarios {
  with_input(five_payments, () => {
    write_file("audit/plan.csv", five_payments)
    write_file("audit/sample.csv/notes.txt", notes)
    expect run_command("audit/plan.csv -n 99 -s 1 -b region --out-dir ./audit")
      == refusal(2, "plan.csv in --out-dir is the input file")
  })
}

test "a sample that's larger than the file is refused, and never shortened" with scenarios {
  with_input(five_payments, () => {
    expect run_command("in -n 6 -s 1 -b region")
      == refusal(1, "can't draw 6 from a file of 5 records")
  })
}

test "a plan.csv that becomes a link while the sample is being saved isn't followed"
    with scenarios {
  with_audit(payments, () => {
    result = run_interrupted(audit_command, _ => {
      if audit_state().any(((name, _, _)) => name.starts_with(".sample.csv")) {
        Occupant.link.put_at("audit/plan.csv")
        write_file("spoiled", "")
      }
    })

    if read_file("spoiled") is not none {
      expect result == refusal(3, `"audit/plan.csv": it's a symbolic link, which isn't followed`)
      expect read_file("audit/sample.csv") == payments_sample
      expect read_file("audit/notes.txt") == notes
    }
  })
}
