// Runs that meet a failure, a change to their files or another run.
import file_details
import io
import sim
import tasks
import server/scenarios { CommandResult, check_all_or_nothing, read_file, run_command, write_file }
import /src/main {
  Occupant, audit_command, audit_files, audit_state, audit_with, last_year, notes, old_plan,
  old_sample, on_machine, payments, payments_plan, payments_sample, refusal, run_interrupted,
  with_audit, with_input,
}

// Overwrites the input in place. It may then put its times back, as `cp -p` would.
fn overwrite_input(text: [u8], keeps_time: Bool) {
  _ = tasks.sleep(10ms)  // The disk's clock has to tick.
  on_machine(() => {
    file = io.open_to_write("in")
    before = file_details.metadata_of(file)
    file.resize(0)
    file.write_at(0, text)
    if keeps_time {
      file_details.set_times("in", before.modified, before.accessed)
    }
  })
}

// No two of these have the same sample, or the same plan.
const rivals = ["in -n 4 -s 1 -b region", "in -n 6 -s 2 -b region", "in -n 5 -s 3 -b grant"]

fn audit_of(command: Str) -> List<(Text, Text)> {
  audit_with(run_command(command).stdout, run_command("{command} --plan").stdout)
}

test "whatever fails, the saved sample is the old one or the whole new one" with scenarios {
  with_input(payments, () => {
    write_file("out", old_sample)
    check_all_or_nothing("in -n 4 -s 2027 -b region -b grant -o out")
  })
}

test "whatever fails, a folder's files are whole, and the plan is new only if the sample is"
    with scenarios {
  with_audit(payments, () => {
    result = simulate(() => run_command(audit_command))
    saved = (read_file("audit/sample.csv") else "", read_file("audit/plan.csv") else "")
    if saved != (payments_sample, payments_plan) {
      expect result.exit_code != 0
      expect saved == (old_sample, old_plan) or saved == (payments_sample, old_plan)
    }

    // Repeating the run mends it, and clears up.
    expect run_command(audit_command) == CommandResult {}
    expect audit_files() == audit_with(payments_sample, payments_plan)
  })
}

test "a file that's written to meanwhile gives an error, or one version's sample" with scenarios {
  // It grows, shrinks, or keeps its size and every record's place.
  later = each(
    payments.replace("north", "west") + "11,south,arts,5\n",
    payments.replace("10,north,arts,85\n", ""),
    payments.replace("north", "NORTH").replace("3,NORTH", "3,south"),
  )

  keeps_time = each(false, true)
  (command, earlier) = each(
    ("in -n 4 -s 2027 -b region -b grant -r 2", payments_sample),
    ("in -n 4 -s 2027 -b grant --plan", "grant,records,sample,reserves\narts,8,3,3\nsport,2,1,1\n"),
  )

  with_input(payments, () => {
    result = run_interrupted("{command} -o out", _ => overwrite_input(later, keeps_time))
    if result.exit_code == 0 {
      expect read_file("out") == earlier or read_file("out") == run_command(command).stdout
    } else {
      expect result == refusal(3, `"in": it has changed since it was read`)
      expect read_file("out") is none
    }
  })
}

test "a change to the input leaves a folder's old files, or one version's sample and plan"
    with scenarios {
  later = payments.replace("north", "NORTH").replace("3,NORTH", "3,south")
  with_audit(payments, () => {
    result = run_interrupted(audit_command, _ => overwrite_input(later, true))
    saved = audit_files()
    if result.exit_code != 0 {
      expect result == refusal(3, `"in": it has changed since it was read`) and saved == last_year
    } else if saved != audit_with(payments_sample, payments_plan) {
      expect run_command(audit_command) == CommandResult {} and saved == audit_files()
    }
  })
}

test "a folder is left alone if one of its names is spoiled while a run waits for its turn"
    with scenarios {
  with_audit(payments, () => {
    lock = on_machine(() => io.lock("audit/"))
    waiting = scenarios.start_command(audit_command)
    expect waiting.wait_for_exit(1s) is none
    each(Occupant.read_only, Occupant.link).put_at("audit/{each("sample.csv", "plan.csv")}")
    before = audit_state()
    _ = take lock
    expect waiting.wait_for_exit(1s) == 3 and audit_state() == before
  })
}

test "a plan.csv that becomes a link while the sample is being saved isn't followed"
    with scenarios {
  with_audit(payments, () => {
    result = run_interrupted(audit_command, _ => {
      if audit_state().any(((name, _, _)) => name.starts_with(".sample.csv")) {
        Occupant.link.put_at("audit/plan.csv")
        write_file("spoiled", "")
      }
    })

    if read_file("spoiled") is not none {
      expect result == refusal(3, `"audit/plan.csv": it's a symbolic link, which isn't followed`)
      expect read_file("audit/sample.csv") == payments_sample
      expect read_file("audit/notes.txt") == notes
    }
  })
}

test "a run with --out-dir can be repeated while it's still going" with scenarios {
  with_audit(payments, () => scenarios.check_concurrent(audit_command, audit_command))
}

test "two runs into one folder leave the sample and the plan of one of them" with scenarios {
  command = "in -s 1 -b region --out-dir audit"
  with_audit(payments, () => scenarios.check_concurrent("{command} -n 4", "{command} -n 6"))
}

test "however runs into a folder overlap, they all succeed, and it has one run's files"
    with scenarios {
  with_audit(payments, () => {
    if each(false, true) {
      scenarios.remove_file("audit/sample.csv")
      scenarios.remove_file("audit/plan.csv")
    }

    // Each run may have its own name for the folder.
    on_machine(() => file_details.make_symlink("audit", "shortcut"))
    folders = ["audit", "./audit/", "shortcut"]
    sim.set_max_delay(4s)
    exit_codes = simulate(only: [], () => {
      runs = List.filled_by(
        rivals.size,
        at => scenarios.start_command("{rivals[at]} --out-dir {folders[at]}"),
      )
      runs.map(each_run => each_run.wait_for_exit(1h))
    })

    expect exit_codes.all(code => code == 0)
    saved = audit_files()
    expect rivals.any(command => saved == audit_of(command))
  })
}

test "a run that's killed at any point leaves its folder unlocked" with scenarios {
  with_audit(payments, () => {
    _ = run_interrupted("{rivals[0]} --out-dir audit", caller => sim.kill(caller))
    expect scenarios.start_command("{rivals[1]} --out-dir audit").wait_for_exit(1s) == 0
    expect audit_files() == audit_of(rivals[1])
  })
}
