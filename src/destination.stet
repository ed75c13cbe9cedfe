// Where a run's result goes, and all the rules for saving it.
import file_details
import io
import unix { FileInfo }
import ./output

// A sample or a plan by itself is saved at a path, or printed if there's none.
pub type Destination = sample(Path?) | plan(Path?) | both(OutFolder)

// The folder in which --out-dir saves a sample and its plan.
pub data OutFolder { path: Path, sample: Path, plan: Path }

// A refusal to run, because the result could harm the input.
pub data Unsafe { message: Text }

pub const standard_output: Path = "/dev/stdout"

// Fails unless the folder exists.
pub fn OutFolder.find(path: Path) -> OutFolder {
  found = io.stat(path) else fail io.error(path, :missing)
  if found.kind is not :folder { fail io.error(path, :not_folder) }
  OutFolder { path, sample: "{path}/sample.csv", plan: "{path}/plan.csv" }
}

// Makes the checks that come before the input is read, in the order that NOTES.md gives.
pub fn Destination.check(self, input: Path) {
  match self {
    :sample(none) | :plan(none) => refuse_if_input(input, standard_output, "standard output")
    :sample(some(out)) | :plan(some(out)) => {
      refuse_if_input(input, out, "--out")
      refuse_if_unfinished(input)
    }
    :both(folder) => {
      refuse_if_input(input, folder.sample, "sample.csv in --out-dir")
      refuse_if_input(input, folder.plan, "plan.csv in --out-dir")
      refuse_if_unfinished(input)
      folder.check_names()
    }
  }
}

// Prints or saves the plan, if it's all that's wanted. A folder's plan has to wait for its sample,
// so its text is returned instead, to be given to `put_sample`.
pub fn Destination.put_plan(self, write: fn(fn([u8]) fails io.Error) fails io.Error) -> List<u8> {
  var held = List<u8>()
  match self {
    :sample(_) => {}
    :plan(out) => io.save_or_print(out, write)
    :both(_) => write(row => held.extend(row))
  }

  held
}

pub fn Destination.wants_sample(self) -> Bool { self is not :plan(_) }

// Prints or saves the sample, and then saves any plan that was waiting for it. `write` is told
// whether the sample is being printed. If it fails, the old files are kept.
pub fn Destination.put_sample(
  self,
  held_plan: [u8],
  write: fn(Bool, fn([u8]) fails io.Error) fails io.Error,
) {
  match self {
    :sample(out) => io.save_or_print(out, add => write(out is none, add))
    :plan(_) => panic("a plan by itself has no sample")
    :both(folder) => folder.save(held_plan, add => write(false, add))
  }
}

fn OutFolder.save(self, plan: [u8], write_sample: fn(fn([u8]) fails io.Error) fails io.Error) {
  // Other runs wait until this is dropped, or the process ends. The lock is on the folder itself,
  // so no file is made for it.
  _turn = io.Folder.open_to_edit(@path).lock()

  @check_names()  // The passes and the wait may have taken a long time.
  io.save_or_print(@sample, write_sample)

  // So may a large sample, and the plan would follow a link that was put in its place meanwhile.
  check_replaceable(@plan)
  io.save_or_print(@plan, add => add(plan))
}

fn OutFolder.check_names(self) {
  check_replaceable(@sample)
  check_replaceable(@plan)
}

// Fails if one of those names is taken by anything but a plain file that the user may write. A save
// would go through a link to some other file, even the other of the two, and a pipe or a device
// would keep nothing.
fn check_replaceable(path: Path) {
  found = file_details.metadata(path, follow: false) else return
  match found.kind {
    :file => {}
    :folder => fail io.error(path, :is_folder)
    :link => fail io.error(path, :link)
    else => fail io.error(path, :not_file)
  }

  // If the system can't be asked, the save will find out.
  if FileInfo.check_access(path, :write) is :failed(reason) and reason is not :missing {
    fail io.error(path, reason)
  }
}

fn refuse_if_input(input: Path, place: Path, called: Str) {
  if io.is_same_file(input, place) { fail Unsafe { message: "{called} is the input file" } }
}

// A save clears away the hidden file that an interrupted one left, even if that's the input.
fn refuse_if_unfinished(input: Path) {
  if looks_unfinished(input) {
    fail Unsafe { message: "the input looks like an unfinished save, so rename it first" }
  }
}

// Whether a path, or the file that it leads to, is named like the hidden file that a save writes.
fn looks_unfinished(path: Path) -> Bool {
  if has_unfinished_name(path.display()) { return true }

  // An open file that's reached as /dev/stdin, say, may no longer have a name.
  real = io.real_path(path) catch io.Error { reason: :missing, .. } { return false }
  has_unfinished_name(real)
}

fn has_unfinished_name(path: Str) -> Bool {
  name = path.cut_last('/').1 else path
  name.starts_with(".") and name.ends_with(".saving~")
}

// The rest are terms for main.stet's claims about a whole run.

// Whether both of a folder's names have passed their check.
pub spec fn Destination.has_checked_names(self) -> Bool {
  if self is :both(folder) {
    check_replaceable(folder.sample) returned _ and check_replaceable(folder.plan) returned _
  }
}

// Whether `out` may be saved now. A folder has to be locked first. Then nothing but the sample is
// saved until the sample has been, and then only the plan. The sample's rows are written after
// the first save begins, and before the second does.
pub spec fn Destination.may_save(self, out: Path?) -> Bool {
  if self is :both(folder) {
    io.Folder.lock returned _
      and if io.save_or_print called {
        out == folder.plan
          and io.save_or_print(folder.sample) returned _
          and output.write_sample returned _
      } else {
        out == folder.sample and output.write_sample never called
      }
  }
}

// Whether all that's wanted has been written, and then printed or saved in its place.
pub spec fn Destination.has_result(self) -> Bool {
  match self {
    :sample(out) => output.write_sample returned _ and io.save_or_print(out) returned _
    :plan(out) => output.write_plan returned _ and io.save_or_print(out) returned _
    :both(folder) => output.write_sample returned _
      and output.write_plan returned _
      and io.save_or_print(folder.sample) returned _
      and io.save_or_print(folder.plan) returned _
  }
}
