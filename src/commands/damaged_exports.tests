// The warnings of a file that's cut off, or has a second header.
import server/scenarios { CommandResult, read_file, run_command, write_file }
import /src/main {
  audit_files, cut_off_warning, destinations, header_warning, with_audit, with_input,
}

// Returns how a run ends, and what's then in the files that it may have saved.
fn outcome_of(command: Str) -> (CommandResult, Text?, List<(Text, Text)>) {
  result = run_command(command)
  (result, read_file("out"), audit_files())
}

// Options with which a run is refused, each at a different stage, or can't save its result.
const hopeless = [
  "-n 1 -o in",
  "-n 1 -b missing",
  "-n 1 --minimum 1:region=east",
  "-n 99",
  "-n 99 --plan",
  "-n 0 --minimum 1",
  "-n 1 -o audit",
]

// A cell under one of the columns below, and which of their names it counts as, if any.
table Lookalike | text: Str           | counts_as: Str? {
  plain         | "a"                 | "a"
  quoted        | `"a"`               | "a"
  marked        | "\u{feff}a"         | "a"
  with_quote    | `"b"""`             | `b"`
  marked_inside | "\"\u{feff}b\"\"\"" | `b"`
  empty         | ""                  | none
  longer        | "ab"                | none
  shorter       | "b"                 | none
  capital       | "A"                 | none
  marked_after  | "a\u{feff}"         | none
}

test "a file that's cut off in its last column gets a warning" with scenarios {
  (text, options, stdout) = each(
    (
      "id,region,amount\n1,north,100\n2,south,12",
      "",
      "pick,reserve_rank,record_number,random_number,id,region,amount\n"
        + "sample,,1,10451216379200822465,1,north,100\n"
        + "sample,,2,13757245211066428519,2,south,12\n",
    ),
    (
      "id;region\r\n1;north\r\n2;south\r\n3;\"north\"",
      "-b region --separator semicolon --plan",
      "region;records;sample;reserves\r\nnorth;2;1;1\r\nsouth;1;1;0\r\n",
    ),
  )

  with_input(text, () => {
    expect run_command("in -n 2 -s 1 {options}")
      == CommandResult { stdout, stderr: cut_off_warning }
  })
}

test "a file that's cut anywhere but after a line feed is refused, or only gains a warning"
    with scenarios {
  whole = "id,region\r\n1,\"a\"\"\nb\"\r\n\n2,\n\r\n3,12\n"
  text = whole[..each(0..=whole.size)]
  command = "in -n {each(0, 1)} -s 1 -b id {each(destinations)}"
  with_audit(text, () => {
    (result, out, audit) = outcome_of(command)
    if result.exit_code != 0 or text.ends_with("\n") {
      expect not result.stderr.contains("cut off")
    } else {
      write_file("in", text + "\n")
      scenarios.remove_file("out")
      (ended, ended_out, ended_audit) = outcome_of(command)
      expect result == CommandResult { ..ended, stderr: ended.stderr + cut_off_warning }
      expect out == ended_out and audit == ended_audit
    }
  })
}

test "a second header gets a warning, and is still drawn from" with scenarios {
  (text, options, stdout) = each(
    (
      "id,region,amount\n1,north,100\n2,south,45\n3,north,75\n4,south,900\n"
        + "id,region,amount\n5,north,310\n6,south,60\n",
      "-n 3 -b region -r 0 --minimum 1",
      "pick,reserve_rank,record_number,random_number,group_records,group_sample,id,region,amount\n"
        + "sample,,1,10451216379200822465,3,1,1,north,100\n"
        + "sample,,4,8196980753821780235,3,1,4,south,900\n"
        + "sample,,5,8195237237126968761,1,1,id,region,amount\n",
    ),
    (
      "\u{feff}region,grant,amount\r\nnorth,arts,100\r\nnorth,arts,45\r\n"
        + "\u{feff}region,\"grant\",amount\r\nsouth,sport,75\r\n",
      "-n 4 -b grant -b region --plan",
      "\u{feff}grant,region,records,sample,reserves\r\n"
        + "arts,north,2,2,0\r\ngrant,\u{feff}region,1,1,0\r\nsport,south,1,1,0\r\n",
    ),
  )

  with_input(text, () => {
    expect run_command("in -s 1 {options}") == CommandResult { stdout, stderr: header_warning }
  })
}

test "the header seems repeated exactly when a group's cells are their own columns' names"
    with scenarios {
  (first, second) = (each(Lookalike.all), each(Lookalike.all))
  choices: List<List<Size>> = [[], [0], [1], [0, 1], [1, 0, 1]]
  by = each(choices)
  names = ["a", `b"`]
  options = by.map(column => " -b '{names[column]}'").join("")
  is_repeated =
    not by.is_empty() and by.all(column => [first, second][column].counts_as == names[column])

  // The suspect is there twice, among groups that sort before and after it.
  suspect = "{first.text},{second.text},1\n"
  with_input("a,\"b\"\"\",c\n0,0,c\n{suspect}z,z,c\n{suspect}", () => {
    result = run_command("in -n 4 -s 1{options}")
    expect result.exit_code == 0 and result.stderr == if is_repeated { header_warning } else { "" }
  })
}

test "a repeated header gets one warning, and the same result as an ordinary group" with scenarios {
  // The header makes two groups here, and the file is cut off as well.
  text = "region,id\nnorth,1\nregion,id\nsouth,2\n\u{feff}region,id\nsouth,3"
  command = "in -n 5 -s 1 {each(destinations)}"
  with_audit(text, () => {
    (result, out, audit) = outcome_of("{command} -b region")
    expect result.exit_code == 0 and result.stderr == cut_off_warning + header_warning

    // With another name for the column, the records are the same, but none is like the header.
    write_file("in", "REGION" + text.trim_prefix("region") + "\n")
    (renamed, renamed_out, renamed_audit) = outcome_of("{command} -b REGION")
    expect renamed.stderr == "" and result.stdout == renamed.stdout.lower_ascii()
    expect out == renamed_out?.lower_ascii()
    expect audit == renamed_audit.map(((name, saved)) => {
      (name, if name == "notes.txt" { saved } else { saved.lower_ascii() })
    })
  })
}

test "a run that fails gives no warning of damage" with scenarios {
  with_audit("id,region\nid,region", () => {
    result = run_command("in -s 1 -b region {each(hopeless)}")
    expect result.exit_code != 0 and not result.stderr.contains("warning")
  })
}
