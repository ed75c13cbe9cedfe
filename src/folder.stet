// The folder in which --out-dir saves a sample and its plan.
import file_details
import io

pub data OutFolder { sample: Path, plan: Path }

// Fails unless the folder exists.
pub fn OutFolder.find(path: Path) -> OutFolder {
  found = io.stat(path) else fail io.error(path, :missing)
  if found.kind is not :folder { fail io.error(path, :not_folder) }
  OutFolder { sample: "{path}/sample.csv", plan: "{path}/plan.csv" }
}

// Fails if one of those names is taken by anything but a plain file. A save would go through a
// link to some other file, even the other of the two, and a pipe or a device would keep nothing.
pub fn check_replaceable(path: Path) {
  found = file_details.metadata(path, follow: false) else return
  match found.kind {
    :file => {}
    :folder => fail io.error(path, :is_folder)
    :link => fail io.error(path, :link)
    else => fail io.error(path, :not_file)
  }
}
