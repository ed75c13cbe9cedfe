// The folder in which --out-dir saves a sample and its plan.
import io

pub data OutFolder { sample: Path, plan: Path }

// Fails unless the folder exists.
pub fn OutFolder.find(path: Path) -> OutFolder {
  found = io.stat(path) else fail io.error(path, :missing)
  if found.kind is not :folder { fail io.error(path, :not_folder) }
  OutFolder { sample: "{path}/sample.csv", plan: "{path}/plan.csv" }
}
