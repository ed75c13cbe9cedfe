// What the tests in commands/ share. They run the real main on a simulated machine.
import file_details
import io
import sim
import system
import server/scenarios { CommandResult, run_command, write_file }

// Machines.

// Runs a test's commands on a machine whose file "in" has this text.
pub fn with_input(text: [u8], scene: fn()) {
  scenarios.run(main, autostart: false, files: [("in", text)], scene)
}

// Like `with_input`, on a machine that also has last year's files in the folder "audit".
pub fn with_audit(text: [u8], scene: fn()) {
  with_input(text, () => {
    on_machine(() => io.make_folders("audit"))
    for (name, contents) in last_year { write_file("audit/{name}", contents) }
    scene()
  })
}

pub fn on_machine<T: Owned>(work: fn() -> T fails io.Error) -> T {
  scenarios.main_host().run_function(() => {
    work() catch e { panic("the test can reach its files: {e}") }
  })
}

// Inputs, and what they give.

pub const payments = """
  id,region,grant,amount
  1,north,arts,100
  2,south,arts,250
  3,north,"arts",75
  4,north,sport,900
  5,south,arts,40
  6,north,arts,"1,200"
  7,north,sport,15
  8,south,arts,60
  9,north,arts,310
  10,north,arts,85

  """

// This was worked out separately, by sorting each group's numbers.
pub const payments_sample = """
  pick,reserve_rank,record_number,random_number,id,region,grant,amount
  sample,,3,4155810409083174737,3,north,"arts",75
  sample,,6,3314690955962000765,6,north,arts,"1,200"
  sample,,7,13122263677089504245,7,north,sport,15
  sample,,8,10253933861629282056,8,south,arts,60
  reserve,1,1,6423385959715476896,1,north,arts,100
  reserve,2,10,10648862374320039061,10,north,arts,85
  reserve,1,4,17139832275046864706,4,north,sport,900
  reserve,1,5,13422393797461775885,5,south,arts,40
  reserve,2,2,16238661600416281737,2,south,arts,250

  """

pub const payments_plan =
  "region,grant,records,sample,reserves\nnorth,arts,5,2,2\nnorth,sport,2,1,1\nsouth,arts,3,1,2\n"

pub const audit_command = "in -n 4 -s 2027 -b region -b grant -r 2 --out-dir audit"

// Returns a file whose first column numbers its records.
pub fn with_ids(header: Str, records: [Str]) -> Text {
  "id,{header}\n" + List.filled_by(records.size, at => "{at + 1},{records[at]}\n").join("")
}

pub const five_payments =
  with_ids("region,amount", ["north,100", "south,45", "north,75", "south,900", "north,310"])

// Running a command.

// Every way to ask for a result.
pub const destinations = ["", "--plan", "-o out", "--plan -o out", "--out-dir audit"]

// No run on a small file makes this many.
const too_many_operations = 70

// Repeats a test for each file operation of a command, and calls `interrupt` just before that one,
// with the process that's making it. The last repeats have no such operation, and aren't
// interrupted.
pub fn run_interrupted(command: Str, interrupt: concurrent fn(Int)) -> CommandResult {
  operation = each(1..=too_many_operations)
  (result, interrupted) =
    sim.pause_at_file_operation(operation, 1m, () => run_command(command), interrupt)
  if operation == too_many_operations { expect interrupted is none }  // So none was left out.
  result
}

// Messages.

pub fn refusal(exit_code: Int, message: Str) -> CommandResult {
  CommandResult { exit_code, stderr: "evensample: {message}\n" }
}

pub fn warning(message: Str) -> Text { "evensample: warning: {message}\n" }

pub const cut_off_warning =
  warning("the last line has no ending, so the file may have been cut off")

pub const header_warning = warning("the header seems to be repeated among the records")

// The folder "audit".

pub const notes = "Spring audit\n"
pub const old_sample = "an earlier sample\n"
pub const old_plan = "an earlier plan\n"
pub const last_year = audit_with(old_sample, old_plan)

pub fn audit_with(sample: Text, plan: Text) -> List<(Text, Text)> {
  [("notes.txt", notes), ("plan.csv", plan), ("sample.csv", sample)]
}

// Returns the name and text of everything in that folder.
pub fn audit_files() -> List<(Text, Text)> {
  on_machine(() => io.list_names("audit").map(name => ("{name}", io.read_text("audit/{name}"))))
}

// Returns something that differs once anything in the folder has been added, changed or replaced.
pub fn audit_state() -> List<(Text, Int?, system.FileTime?)> {
  on_machine(() => io.list_names("audit").map(name => {
    found = file_details.metadata("audit/{name}", follow: false)
    ("{name}", found?.inode, found?.changed)
  }))
}

// What may have the name of one of the folder's two files.
pub table Occupant | complaint: Str? {
  nothing          | none
  plain_file       | none
  read_only        | "access is denied"
  folder           | "it's a folder"
  link             | "it's a symbolic link, which isn't followed"
  broken_link      | "it's a symbolic link, which isn't followed"
  pipe             | "it's a pipe, a socket or a device that can't be used here"
}

pub fn Occupant.put_at(self, path: Path) {
  on_machine(() => {
    if self is not :plain_file | :read_only { io.remove(path) }
    match self {
      :nothing | :plain_file => {}
      :read_only => file_details.chmod(path, 0o444)
      :folder => io.make_folders(path)
      :link => file_details.make_symlink("notes.txt", path)
      :broken_link => file_details.make_symlink("missing", path)
      :pipe => file_details.make_pipe(path, 0o644)
    }
  })
}
