// What --minimum does to a sample and its plan, and when it's refused.
import server/scenarios { CommandResult, read_file, run_command }
import /src/main { refusal, warning, with_ids, with_input }

const three_regions = with_ids("region", [
  "north", "isle", "north", "south", "north", "north", "north", "north", "north", "south",
  "south", "north", "south", "south", "isle", "north",
])

const four_regions = with_ids("region", [
  "west", "south", "north", "north", "west", "north", "north", "west", "north", "west", "north",
  "west", "south", "north", "east", "south", "west", "north", "north", "west", "south", "south",
  "north", "north", "north", "west", "west", "west", "south", "north",
])

const grants = with_ids("region,grant", [
  "south,",
  "north,a=b:c",
  "north,capital",
  "north,capital",
  "south,",
  "north,arts",
  "north,arts",
  "north,Capital",
  "south,arts",
  `north,"capital"`,
  "north,arts",
  "south,arts",
  "south,arts",
  "north,arts",
  "north,arts",
  "south,capital",
  "north,arts",
  "north,capital",
  "south,capital",
  "south,arts",
  "south,arts",
  "north,arts",
  "north,arts",
  "north,arts",
  "north,a=b:c",
  "south,arts",
  "north,arts",
])

type Region = Int where 0 <= it <= 3

test "the plan says which groups were raised, in any round" with scenarios {
  expected = """
    region,records,sample,reserves,raised
    east,1,1,0,yes
    north,13,4,3,no
    south,6,2,3,yes
    west,10,3,3,no

    """
  with_input(four_regions, () => {
    expect run_command("in -n 10 -s 1 -b region --minimum 2 --plan")
      == CommandResult { stdout: expected }
  })
}

test "a group's floor is the largest minimum that applies to it" with scenarios {
  expected = """
    region,grant,records,sample,reserves,raised
    north,Capital,1,0,0,no
    north,a=b:c,2,1,1,yes
    north,arts,10,2,1,no
    north,capital,4,3,1,yes
    south,,2,2,0,yes
    south,arts,6,2,1,no
    south,capital,2,2,0,yes

    """
  options =
    "--minimum 3:grant=capital --minimum 1:region=south --minimum 2:grant= --minimum 1:grant=a=b:c"
  with_input(grants, () => {
    expect run_command("in -n 12 -s 5 -b region -b grant -r 1 {options} --plan") == CommandResult {
      stdout: expected,
      stderr: warning("the sample leaves out 1 of the 7 groups"),
    }
  })
}

test "groups keep their lots when an earlier group is raised" with scenarios {
  expected = """
    region,records,sample,reserves,raised
    isle,1,1,0,yes
    north,4,2,2,no
    south,4,1,3,no

    """
  regions = with_ids("region", [
    "south", "south", "south", "north", "north", "isle", "south", "north", "north",
  ])
  with_input(regions, () => {
    expect run_command("in -n 4 -s 1 -b region --minimum 1 --plan")
      == CommandResult { stdout: expected }
  })
}

test "with --minimum, each row has its group's size and places" with scenarios {
  expected = """
    pick,reserve_rank,record_number,random_number,group_records,group_sample,id,region
    sample,,2,16238661600416281737,2,1,2,isle
    sample,,6,3314690955962000765,9,1,6,north
    sample,,13,3484468864403395710,5,1,13,south
    reserve,1,15,17071448966771205427,2,1,15,isle
    reserve,1,12,3542687796073075162,9,1,12,north
    reserve,1,14,9042140772578387595,5,1,14,south

    """
  with_input(three_regions, () => {
    command = "in -n 3 -s 2027 -b region -r 1 --minimum 1"
    expect run_command(command) == CommandResult { stdout: expected }
    expect run_command("{command} -o out") == CommandResult {}
    expect read_file("out") == expected
  })
}

test "if no group is raised, --minimum only adds its columns" (
  regions: List<Region>,
  share: u8,
  seed: u64,
) with scenarios {
  size = Int(share) % (regions.size + 1)
  command = "in -n {size} -s {seed} -b region"
  var options = "--minimum 0"

  // Each is the highest minimum that doesn't raise its group.
  for region in Set.of(regions) {
    options.add(
      " --minimum {regions.count(other => other == region) * size / regions.size}:region={region}"
    )
  }

  cells = regions.map(region => "{region}")
  with_input(with_ids("region", cells.map(cell => cell[..])), () => {
    (plain, floored) = (run_command(command), run_command("{command} {options}"))
    rows = floored.stdout.lines().map(line => line.split(',').list())
    expect plain.exit_code == 0 and floored.stderr == plain.stderr
    expect rows.map(row => (row[..4] + row[6..]).join(",") + "\n").join("") == plain.stdout
  })
}

test "minimums that can't be met are refused, and nothing is printed or saved" with scenarios {
  (text, options, exit_code, message) = each(
    (four_regions, "-n 6 -b region --minimum 2", 1, "the minimums need a sample of at least 7"),
    (four_regions, "-n 0 --minimum 1", 1, "the minimums need a sample of at least 1"),
    (
      "a\n" + "x\n".repeat(1234),
      "-n 9 --minimum 5000",
      1,
      "the minimums need a sample of at least 1,234",
    ),
    (three_regions, "-n 99 -b region --minimum 99", 1, "can't draw 99 from a file of 16 records"),
    (
      three_regions,
      "-n 99 -b region --minimum 1 --minimum 2:region=Isle",
      2,
      "no group has region=Isle",
    ),
    (three_regions, "-n 1 -b region --minimum 1 --minimum 0:region=", 2, "no group has region="),
    ("a\n", "-n 0 -b a --minimum 1:a=x", 2, "no group has a=x"),
    (
      "a,b\n1\n",
      "-n 1 -b a --minimum 1:a=x",
      1,
      "line 2: the record has fewer cells than the header",
    ),
    (
      grants,
      "-n 12 -b region --minimum 3:grant=capital",
      2,
      `--minimum names "grant", which isn't a --by column`,
    ),
  )

  with_input(text, () => {
    expect run_command("in -s 1 {options} {each("", "--plan", "-o out", "--plan -o out")}")
      == refusal(exit_code, message)
    expect read_file("out") is none
  })
}

test "a wrong --minimum is refused before the file is opened" with scenarios {
  with_input("", () => {
    expect run_command("x -n 1 -s 1 -b a --minimum 1:a")
      == refusal(2, `--minimum has to be N or N:COLUMN=VALUE, and not "1:a"`)
    expect run_command("x -n 1 -s 1 --minimum {each("-1", "two", "1:a=b")}").exit_code == 2
  })
}
