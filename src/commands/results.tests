// What a sample and a plan look like.
import server/scenarios { CommandResult, read_file, run_command }
import /src/main {
  cut_off_warning, header_warning, payments, payments_sample, refusal, warning, with_input,
}

fn text_of_lines(lines: [Str]) -> Text { lines.join("\n") + "\n" }

test "the sample is in file order, and then come each group's ranked reserves" with scenarios {
  with_input(payments, () => {
    command = "in -n 4 -s 2027 -b region -b grant -r 2"
    expect run_command(command) == CommandResult { stdout: payments_sample }
    expect run_command("{command} --margin 0") == CommandResult { stdout: payments_sample }
    expect run_command("{command} -o out") == CommandResult {}
    expect read_file("out") == payments_sample
    expect run_command("{command} -v").stderr
      == "evensample: pass 1 of the sieve accepted 0, kept 10 waiting and skipped 0\n"
  })
}

test "records are copied as they are, with the header's line ending" with scenarios {
  with_input("\u{feff}a\tb\r\n\"x\n\"\t\"\"\"\"\n\n\t", () => {
    expect run_command("in -n 2 -s 1234567 --separator tab").stdout
      == "\u{feff}pick\treserve_rank\trecord_number\trandom_number\ta\tb\r\n"
        + "sample\t\t1\t6457827717110365317\t\"x\n\"\t\"\"\"\"\r\n"
        + "sample\t\t2\t3203168211198807973\t\t\r\n"
  })
}

test "a file may mix line endings, blank lines and quotes, and have its separator in a cell"
    with scenarios {
  text = "\u{feff}id\tregion\tnote\r\n1\tnorth\t\"two\nlines\"\r\n\r\n2\t\"north\"\tpaid, in full\n"
    + "3\tsouth\t\r\n\n4\tnorth\t\"a\tb\"\r\n5\tsouth\t\"5\"\" nail\"\r\n"
  stdout = "\u{feff}pick\treserve_rank\trecord_number\trandom_number\tid\tregion\tnote\r\n"
    + "sample\t\t1\t5833679380957638813\t1\tnorth\t\"two\nlines\"\r\n"
    + "sample\t\t2\t4839782808629744545\t2\t\"north\"\tpaid, in full\r\n"
    + "sample\t\t5\t3047264704176347588\t5\tsouth\t\"5\"\" nail\"\r\n"
    + "reserve\t1\t4\t9308485889748266480\t4\tnorth\t\"a\tb\"\r\n"
    + "reserve\t1\t3\t11769803791402734189\t3\tsouth\t\r\n"
  with_input(text, () => {
    expect run_command("in -n 3 -s 11 -b region -r 1 --separator tab") == CommandResult { stdout }
  })
}

test "a sample of nothing is just the header" with scenarios {
  with_input("a", () => {
    expect run_command("in -n 0 -s 18446744073709551615 {each("", "-b a")}") == CommandResult {
      stdout: "pick,reserve_rank,record_number,random_number,a\n",
      stderr: cut_off_warning,
    }
  })
}

test "a random number can have a single digit" with scenarios {
  // With this seed, SplitMix64's state is 0 at the first record.
  with_input("a\nx\n", () => {
    expect scenarios.holds(run_command("in -n 1 -s 7046029254386353131").stdout, "sample,,1,0,x\n")
  })
}

test "the plan gives each group's size and share" with scenarios {
  with_input(payments, () => {
    expected = """
      region,grant,records,sample,reserves
      north,arts,5,2,3
      north,sport,2,1,1
      south,arts,3,1,2

      """
    expect run_command("in -n 4 -s 1 -b region -b grant --plan")
      == CommandResult { stdout: expected }
    expect run_command("in -n 4 -s 1 --plan").stdout == "records,sample,reserves\n10,4,3\n"
  })
}

test "the plan keeps the input's style, and quotes what needs it" with scenarios {
  with_input("\u{feff}\"a\"\"\";b\r\n\"x;y\";1\r\n\"p,q\";2", () => {
    expect run_command(`in -n 2 -s 1 -b 'a"' --separator semicolon --plan`).stdout
      == "\u{feff}\"a\"\"\";records;sample;reserves\r\np,q;1;1;0\r\n\"x;y\";1;1;0\r\n"
  })
}

test "a quote in --by or --minimum stands for itself, and the plan doubles it" with scenarios {
  text = text_of_lines([
    `id|"size ""in"""`,
    `1|"5"" nail"`,
    "2|bolt",
    "3|bolt",
    `4|"a|b"`,
    "5|bolt",
    `6|"5"" nail"`,
    `7|"bolt"`,
    "8|bolt",
    `9|"size ""in"""`,
    "10|bolt",
  ])
  stdout = text_of_lines([
    `"size ""in"""|records|sample|reserves|raised`,
    `"5"" nail"|2|2|0|yes`,
    `"a|b"|1|1|0|yes`,
    "bolt|6|2|3|no",
    `"size ""in"""|1|1|0|yes`,
  ])
  command = `in -n 6 -s 4 -b 'size "in"' --separator pipe`
  with_input(text, () => {
    expect run_command(command + ` --minimum 1 --minimum '2:size "in"=5" nail' --plan`)
      == CommandResult { stdout, stderr: header_warning }
    expect run_command(command + ` --minimum '2:size "in"=5"" nail'`)
      == refusal(2, `no group has size "in"=5"" nail`)
  })
}

test "a group that's left out gets a warning" with scenarios {
  with_input(payments, () => {
    expect run_command("in -n 2 -s 1 -b region -b grant --plan -o out")
      == CommandResult { stderr: warning("the sample leaves out 1 of the 3 groups") }
    expect scenarios.holds(read_file("out"), "north,sport,2,0,0\n")
  })
}
