// The folder in which --out-dir saves a sample and its plan.
import file_details
import io
import unix { FileInfo }

pub data OutFolder { path: Path, sample: Path, plan: Path }

// Fails unless the folder exists.
pub fn OutFolder.find(path: Path) -> OutFolder {
  found = io.stat(path) else fail io.error(path, :missing)
  if found.kind is not :folder { fail io.error(path, :not_folder) }
  OutFolder { path, sample: "{path}/sample.csv", plan: "{path}/plan.csv" }
}

// Keeps other runs waiting until the result is dropped, or the process ends. The lock is on the
// folder itself, so no file is made for it.
pub fn OutFolder.wait_for_turn(self) -> io.Lock { io.Folder.open_to_edit(@path).lock() }

pub fn OutFolder.check_both(self) {
  check_replaceable(@sample)
  check_replaceable(@plan)
}

// Fails if one of those names is taken by anything but a plain file that the user may write. A save
// would go through a link to some other file, even the other of the two, and a pipe or a device
// would keep nothing.
pub fn check_replaceable(path: Path) {
  found = file_details.metadata(path, follow: false) else return
  match found.kind {
    :file => {}
    :folder => fail io.error(path, :is_folder)
    :link => fail io.error(path, :link)
    else => fail io.error(path, :not_file)
  }

  // If the system can't be asked, the save will find out.
  if FileInfo.check_access(path, :write) is :failed(reason) and reason is not :missing {
    fail io.error(path, reason)
  }
}
