// The added columns' names, which mustn't clash with the input's.
import server/scenarios { CommandResult, run_command, write_file }
import /src/main { five_payments, old_sample, with_input }

// Names that are the same as an added one, or nearly.
table Stem      | text: Str {
  pick          | "pick"
  reserve_rank  | "reserve_rank"
  record_number | "record_number"
  random_number | "random_number"
  records       | "records"
  sample        | "sample"
  reserves      | "reserves"
  capital_pick  | "Pick"
  spaced_sample | " sample"
}

data Column { stem: Stem, number: Int where 1 <= it <= 4, is_quoted: Bool, is_grouped_by: Bool }

fn numbered(stem: Str, number: Int) -> Text {
  if number == 1 { stem } else { "{stem}_{number}" }
}

fn Column.name(self) -> Text { numbered(@stem.text, @number) }

fn Column.cell(self) -> Text {
  if @is_quoted { "\"{@name()}\"" } else { @name() }
}

test "a sample of a sample gets new names for its added columns, each time" with scenarios {
  first = """
    pick,reserve_rank,record_number,random_number,id,region,grant,amount
    sample,,1,10451216379200822465,1,north,arts,100
    sample,,4,8196980753821780235,4,north,sport,900
    sample,,5,8195237237126968761,5,south,arts,40
    sample,,6,14072917602864530048,6,north,arts,"1,200"
    sample,,8,9648886400068060533,8,south,arts,60
    sample,,9,5266705631892356520,9,north,arts,310

    """
  second = """
    pick_2,reserve_rank_2,record_number_2,random_number_2,pick,reserve_rank,record_number,random_number,id,region,grant,amount
    sample,,5,5747796768693156649,sample,,8,9648886400068060533,8,south,arts,60
    sample,,6,6394052312532759219,sample,,9,5266705631892356520,9,north,arts,310
    reserve,1,1,10905525725756348110,sample,,1,10451216379200822465,1,north,arts,100
    reserve,1,3,10987583248141275951,sample,,5,8195237237126968761,5,south,arts,40

    """
  third = """
    pick_3,reserve_rank_3,record_number_3,random_number_3,pick_2,reserve_rank_2,record_number_2,random_number_2,pick,reserve_rank,record_number,random_number,id,region,grant,amount
    sample,,1,2092789425003139053,sample,,5,5747796768693156649,sample,,8,9648886400068060533,8,south,arts,60
    sample,,4,1344154044715485647,reserve,1,3,10987583248141275951,sample,,5,8195237237126968761,5,south,arts,40

    """
  with_input(first, () => {
    expect run_command("in -n 2 -s 2 -b region -r 1") == CommandResult { stdout: second }
    write_file("in", second)
    expect run_command("in -n 2 -s 3 -b pick_2 -r 0").stdout == third
  })
}

test "a saved sample with its groups' counts can be sampled again" with scenarios {
  stdout = """
    pick_2,reserve_rank_2,record_number_2,random_number_2,pick,reserve_rank,record_number,random_number,group_records,group_sample,id,region,amount
    sample,,1,10451216379200822465,sample,,4,9889543983210544564,2,1,4,south,900
    sample,,2,13757245211066428519,sample,,5,1177231695481881802,3,1,5,north,310
    sample,,3,17911839290282890590,reserve,1,1,11409396526365357622,3,1,1,north,100
    sample,,4,8196980753821780235,reserve,1,2,11288449918072354817,2,1,2,south,45

    """
  with_input(five_payments, () => {
    write_file("out", old_sample)
    expect run_command("in -n 2 -s 8 -b region -r 1 --minimum 1 -o out") == CommandResult {}
    expect run_command("out -n 4 -s 1 -r 0") == CommandResult { stdout }
  })
}

test "the sample's added names share the first suffix that the header leaves free" with scenarios {
  (text, options, expected) = each(
    (
      "id;\"random_number\";reserve_rank_2;pick_4\r\n1;a;b;c\r\n2;d;e;f\r\n",
      "-n 1 --separator semicolon",
      "pick_3;reserve_rank_3;record_number_3;random_number_3;"
        + "id;\"random_number\";reserve_rank_2;pick_4\r\n"
        + "sample;;1;7134611160154358618;1;a;b;c\r\n"
        + "reserve;1;2;13877614986023876344;2;d;e;f\r\n",
    ),
    (
      "Pick,pick ,pick_2,sample,x,x\n1,2,3,4,5,6\n",
      "-n 1",
      "pick,reserve_rank,record_number,random_number,Pick,pick ,pick_2,sample,x,x\n"
        + "sample,,1,7134611160154358618,1,2,3,4,5,6\n",
    ),
    (
      "\u{feff}pick,id\nyes,1\n",
      "-n 0",
      "\u{feff}pick_2,reserve_rank_2,record_number_2,random_number_2,pick,id\n",
    ),
  )

  with_input(text, () => {
    result = run_command("in -s 5 {options}")
    expect result.exit_code == 0 and result.stdout == expected
  })
}

test "the plan's added names are only compared with the --by columns" with scenarios {
  (text, options, expected) = each(
    (
      "sample,amount\na,1\nb,2\na,3\na,4\nb,5\na,6\n",
      "-n 3 -b sample",
      "sample,records_2,sample_2,reserves_2\na,4,2,2\nb,2,1,1\n",
    ),
    (
      "reserves,records_2,sample_3\na,x,1\nb,x,2\n",
      "-n 2 -b records_2 -b reserves",
      "records_2,reserves,records_3,sample_3,reserves_3\nx,a,1,1,0\nx,b,1,1,0\n",
    ),
    (
      "pick,records,sample\na,1,2\na,3,4\n",
      "-n 1 -b pick",
      "pick,records,sample,reserves\na,2,1,1\n",
    ),
  )

  with_input(text, () => {
    expect run_command("in -s 1 --plan {options}") == CommandResult { stdout: expected }
  })
}

test "the weights' names share the sample's suffix, and count for nothing without --minimum"
    with scenarios {
  expected = """
    pick_2;reserve_rank_2;record_number_2;random_number_2;group_records_2;group_sample_2;region;group_sample
    sample;;4;1344154044715485647;3;1;north;d
    reserve;1;1;2092789425003139053;3;1;north;a

    """
  with_input("region;group_sample\nnorth;a\nsouth;b\nnorth;c\nnorth;d\n", () => {
    command = "in -n 1 -s 3 -b region -r 1 --separator semicolon"
    result = run_command("{command} --minimum 0")
    expect result.exit_code == 0 and result.stdout == expected
    expect run_command(command).stdout.cut('\n').0
      == "pick;reserve_rank;record_number;random_number;region;group_sample"
  })
}

test "`raised` shares the plan's suffix, and counts for nothing without --minimum" with scenarios {
  with_input("raised;b\r\nx;1\r\n", () => {
    command = "in -n 1 -s 1 --separator semicolon --plan"
    expect run_command("{command} -b raised --minimum 0").stdout
      == "raised;records_2;sample_2;reserves_2;raised_2\r\nx;1;1;0;no\r\n"
    expect run_command("{command} -b raised").stdout
      == "raised;records;sample;reserves\r\nx;1;1;0\r\n"
    expect run_command("{command} --minimum 5").stdout
      == "records;sample;reserves;raised\r\n1;1;0;no\r\n"
  })
}

test "no added column has another's name, and nothing else depends on the names" (
  first: Column,
  more: List<Column>,
  is_plan: Bool,
) with scenarios {
  columns = [first] + more.first_items(12)
  names = columns.map(column => column.name())
  header = columns.map(column => column.cell()).join(",")
  records = ["x", "y", "x", "x"].map(cell => columns.map(_ => cell).join(",") + "\n").join("")
  var by = List<Text>(), by_place = ""
  for at, column in columns {
    if column.is_grouped_by and names.count(name => name == names[at]) == 1 {
      by.push(names[at])
      by_place.add(" -b {at}")
    }
  }

  command = if is_plan { "in -n 2 -s 1 --plan" } else { "in -n 2 -s 1" }
  with_input("{header}\n{records}", () => {
    result = run_command(command + by.map(name => " -b '{name}'").join(""))
    expect result.exit_code == 0
    (first_row, rows) = result.stdout.cut('\n')
    cells = first_row.split(',').list()
    added = if is_plan { cells.last_items(3) } else { cells.first_items(4) }
    others = if is_plan { by } else { names }
    expect added.all(name => not others.has(name))

    stems = if is_plan {
      ["records", "sample", "reserves"].list()
    } else {
      ["pick", "reserve_rank", "record_number", "random_number"].list()
    }

    free =
      [1, 2, 3, 4, 5].filter(number => stems.all(stem => not others.has(numbered(stem, number))))
    expected = stems.map(stem => numbered(stem, free[0]))
    expect first_row == (if is_plan { by + expected } else { expected + [header] }).join(",")

    // The rows are those of a file whose columns are called by their places.
    write_file("in", List.filled_by(columns.size, at => "{at}").join(",") + "\n" + records)
    expect run_command(command + by_place).stdout.cut('\n').1 == rows
  })
}
