// No result is written into the input, and no save deletes it.
import file_details
import io
import sim
import server/scenarios { CommandResult, read_file, run_command, write_file }
import /src/main {
  Occupant, audit_files, destinations, five_payments, last_year, notes, on_machine, payments,
  refusal, run_interrupted, with_audit, with_input,
}

const unfinished_refusal = refusal(2, "the input looks like an unfinished save, so rename it first")

test "--out-dir saves nothing if either of its files is the input" with scenarios {
  name = each("sample.csv", "plan.csv")
  with_audit("", () => {
    expect run_command("audit/{name} -n {each(0, 99)} -s 1 --out-dir ./audit")
      == refusal(2, "{name} in --out-dir is the input file")
    expect audit_files() == last_year
  })
}

test "a name in --out-dir that's the input is reported even if the other is blocked"
    with scenarios {
  (name, other) = each(("sample.csv", "plan.csv"), ("plan.csv", "sample.csv"))
  with_audit("", () => {
    each(Occupant.all).put_at("audit/{other}")
    expect run_command("audit/{name} -n 0 -s 1 --out-dir audit")
      == refusal(2, "{name} in --out-dir is the input file")
  })
}

test "an input that's plan.csv is reported before a blocked sample.csv or too large a sample"
    with scenarios {
  with_input(five_payments, () => {
    write_file("audit/plan.csv", five_payments)
    write_file("audit/sample.csv/notes.txt", notes)
    expect run_command("audit/plan.csv -n 99 -s 1 -b region --out-dir ./audit")
      == refusal(2, "plan.csv in --out-dir is the input file")
  })
}

test "an interrupted save's file can be printed from, but not saved from" with scenarios {
  text = "id,region,amount\n1,north,100\n2,south,45\n3,north,75\n4,south,900\n"
  leftover = "audit/.sample.csv.eca9e6b77ba866c5.saving~"
  with_audit("", () => {
    write_file(leftover, text)
    result = run_command("{leftover} -n 2 -s 1 {each("--out-dir audit", "-o audit/sample.csv")}")
    expect read_file(leftover) == text and result == unfinished_refusal
    expect run_command("{leftover} -n 2 -s 1 -r 0") == CommandResult {
      stdout: "pick,reserve_rank,record_number,random_number,id,region,amount\n"
        + "sample,,1,10451216379200822465,1,north,100\n"
        + "sample,,4,8196980753821780235,4,south,900\n",
    }
  })
}

test "only a name that begins with . and ends with .saving~ looks unfinished" with scenarios {
  (name, is_refused) = each(
    (".a.saving~", true),
    (".saving~", true),
    ("a/.b.saving~", true),
    ("a.saving~", false),
    ("./a.saving~", false),
    (".a/b.saving~", false),
    (".a.saving~/b", false),
    (".a.saving", false),
    (".asaving~", false),
    (".a.saving~.csv", false),
  )

  destination = each(destinations)
  with_audit("", () => {
    write_file(name.trim_prefix("./"), payments)
    result = run_command("{name} -n 2 -s 1 {destination}")
    if is_refused and destination.contains("out") {
      expect result == unfinished_refusal
        and read_file("out") is none
        and audit_files() == last_year
    } else {
      expect result.exit_code == 0 and result.stderr == ""
    }
  })
}

test "an unfinished save is refused after a result that's the input, and before a blocked name"
    with scenarios {
  with_audit("\"", () => {
    // A link's own name counts too.
    on_machine(() => file_details.make_symlink("in", ".a.saving~"))
    command = ".a.saving~ -n 2 -s 1"
    expect run_command("{command} -o in") == refusal(2, "--out is the input file")
    expect run_command("{command} --out-dir in") == refusal(3, `"in": it isn't a folder`)
    Occupant.folder.put_at("audit/sample.csv")
    expect run_command("{command} {each("-o audit", "--out-dir audit")}") == unfinished_refusal
    Occupant.nothing.put_at("audit/plan.csv")
    on_machine(() => file_details.make_hard_link("in", "audit/plan.csv"))
    expect run_command("{command} --out-dir audit")
      == refusal(2, "plan.csv in --out-dir is the input file")
  })
}

test "whatever a killed run leaves, no save deletes it or changes it if it's the input"
    with scenarios {
  destination = each("--out-dir audit", "-o audit/sample.csv", "--plan -o audit/plan.csv")
  with_audit(payments, () => {
    _ = run_interrupted("in -n 4 -s 1 {destination}", caller => sim.kill(caller))

    // Hidden files sort first, so each is tried before any run can clear it away.
    for (name, _) in audit_files() {
      write_file("audit/{name}", payments)
      on_machine(() => {
        here = io.Folder.open_to_edit(".")
        for (link, target) in [("near", "audit/{name}"), ("far", "near")] {
          here.remove(link)
          file_details.make_symlink_below(here, link, target)
        }
      })

      for input in ["audit/{name}", "near", "far"] {
        exit_code = run_command("{input} -n 2 -s 1 {destination}").exit_code
        expect read_file("audit/{name}") == payments and exit_code is 0 | 2
      }
    }
  })
}
