// What --out-dir saves, and when it's refused.
import file_details
import io
import server/scenarios { CommandResult, read_file, run_command, write_file }
import /src/examples
import /src/main {
  Occupant, audit_command, audit_files, audit_state, audit_with, last_year, notes, on_machine,
  payments, payments_plan, payments_sample, refusal, warning, with_audit, with_ids, with_input,
}

const spring = with_ids("region,amount", [
  "north,100",
  "south,45",
  "north,75",
  "west,900",
  "south,40",
  `north,"1,200"`,
  "north,15",
  "south,60",
  "north,310",
])

type Few = Int where 0 <= it <= 2

test "--out-dir saves the sample and its plan, and says everything once" with scenarios {
  sample = """
    pick,reserve_rank,record_number,random_number,id,region,amount
    sample,,3,4155810409083174737,3,north,75
    sample,,6,3314690955962000765,6,north,"1,200"
    sample,,8,10253933861629282056,8,south,60
    reserve,1,1,6423385959715476896,1,north,100
    reserve,1,5,13422393797461775885,5,south,40

    """
  plan = "region,records,sample,reserves\nnorth,5,2,1\nsouth,3,1,1\nwest,1,0,0\n"
  left_out = warning("the sample leaves out 1 of the 3 groups")
  effort = "evensample: pass 1 of the sieve accepted 0, kept 8 waiting and skipped 1\n"
  with_audit(spring, () => {
    scenarios.remove_file("audit/sample.csv")
    scenarios.remove_file("audit/plan.csv")
    for (option, stderr) in [("", left_out), ("-v", left_out + effort)] {
      expect run_command("in -n 3 -s 2027 -b region -r 1 --out-dir audit {option}")
        == CommandResult { stderr }
      expect audit_files() == audit_with(sample, plan)
    }
  })
}

test "--out-dir replaces earlier files, whatever the separator" with scenarios {
  text = "id;region\r\n1;north\r\n2;isle\r\n3;north\r\n4;south\r\n5;north\r\n6;north\r\n"
    + "7;south\r\n8;north\r\n9;north\r\n10;south\r\n"
  plan = "region;records;sample;reserves;raised\r\n"
    + "isle;1;1;0;yes\r\nnorth;6;2;2;no\r\nsouth;3;1;2;no\r\n"
  command = "in -n 4 -s 5 -b region -r 2 --separator semicolon"
  with_audit(text, () => {
    expected = audit_with(run_command("{command} --minimum 1").stdout, plan)
    expect run_command("{command} --minimum 1 --out-dir audit/") == CommandResult {}
    expect audit_files() == expected
    expect run_command("{command} --minimum 2 --out-dir audit")
      == refusal(1, "the minimums need a sample of at least 5")
    expect audit_files() == expected
  })
}

test "--out-dir saves what two runs would print, or is refused as they are" (
  rows: List<examples.Row>,
  share: u8,
  seed: u64,
  reserves: Few,
  minimum: Few?,
  columns: Few,
) with scenarios {
  var command = "in -n {Int(share) % (rows.size + 2)} -s {seed} -r {reserves} -v --margin 0"
  command.add([" -b region", " -b kind"][..columns].join(""))
  if minimum is some(count) { command.add(" --minimum {count}") }
  with_audit(examples.file_of(rows, true), () => {
    (sample, plan) = (run_command(command), run_command("{command} --plan"))
    expect run_command("{command} --out-dir audit") == CommandResult { ..sample, stdout: "" }
    expect audit_files()
      == if sample.exit_code == 0 { audit_with(sample.stdout, plan.stdout) } else { last_year }
  })
}

test "--out-dir with --out or --plan is refused before the file is opened" with scenarios {
  with_audit(spring, () => {
    other = each("--plan", "-o out", "--plan -o out")
    result = run_command("{each("in", "x")} -n 3 -s 2027 -b region {other} --out-dir audit")
    expect result.exit_code == 2 and result.stdout == ""
    expect result.stderr.contains("--out-dir can't go with --out or --plan")
    expect audit_files() == last_year and read_file("out") is none
  })
}

test "an --out-dir that isn't a folder is refused before any record is read" with scenarios {
  with_input(each(spring, "region\n\"\n"), () => {
    before = on_machine(() => io.list_names("."))
    command = "in -n 99 -s 2027 -b region --out-dir"
    expect run_command("{command} missing") == refusal(3, `"missing": no such file or folder`)
    expect run_command("{command} in") == refusal(3, `"in": it isn't a folder`)
    expect on_machine(() => io.list_names(".")) == before
  })
}

test "a run that's refused says the same with --out-dir, and leaves both files" with scenarios {
  (text, arguments) = each(
    (spring, "x -n 1"),
    (spring, "in -n 99"),
    (spring, "in -n 1 -b grant"),
    (spring, "in -n 1 --minimum two"),
    (spring, "in -n 1 -b region --minimum 1:region=east"),
    (spring + "10\n", "in -n 1"),
    ("", "in -n 0"),
  )

  with_audit(text, () => {
    refused = run_command("{arguments} -s 1")
    expect refused.exit_code != 0 and run_command("{arguments} -s 1 --out-dir audit") == refused
    expect audit_files() == last_year
  })
}

test "a plan.csv that can't be saved is noticed before the sample is replaced" with scenarios {
  text = "id,region,amount\n1,north,100\n2,south,45\n3,north,75\n4,south,900\n"
  with_audit(text, () => {
    write_file("audit/sample.csv", "note\nlast year\n")
    if each(true, false) {
      on_machine(() => file_details.chmod("audit/plan.csv", 0o444))
    } else {
      scenarios.remove_file("audit/plan.csv")
      write_file("audit/plan.csv/notes.txt", notes)
    }

    result = run_command("in -n 2 -s 1 -b region --out-dir audit")
    expect result.exit_code == 3 and result.stdout == "" and result.stderr.contains("plan.csv")
    expect run_command("audit/sample.csv -n 1 -s 1") == CommandResult {
      stdout: "pick,reserve_rank,record_number,random_number,note\n"
        + "sample,,1,10451216379200822465,last year\n",
    }
  })
}

test "--out-dir saves both files, or names the first that it can't and touches nothing"
    with scenarios {
  (sample, plan) = (each(Occupant.all), each(Occupant.all))
  with_audit(payments, () => {
    sample.put_at("audit/sample.csv")
    plan.put_at("audit/plan.csv")
    name = if sample.complaint is none { "plan.csv" } else { "sample.csv" }
    complaint = (sample.complaint else plan.complaint) else {
      expect run_command(audit_command) == CommandResult {}
      expect audit_files() == audit_with(payments_sample, payments_plan)
      return
    }

    // It's the same for a file that's malformed, since no record is read.
    before = audit_state()
    for text in [payments, "\"\n"] {
      write_file("in", text)
      expect run_command(audit_command) == refusal(3, "\"audit/{name}\": {complaint}")
      expect audit_state() == before
    }
  })
}
