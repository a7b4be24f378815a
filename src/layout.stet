// Where things are in a trial's folder, and which of its folders are sensors. Each path starts at
// the trial's folder.
import io
import ./index
import ./unusable { Unusable }
import ./warnings { Notice }

pub const discard_folder = "discard"

// Returns the folder that holds the sensor's discarded chunks.
pub fn discard_path(sensor: Str) -> Text { "{discard_folder}/{sensor}" }

pub fn index_path(sensor: Str) -> Text { "{sensor}/{index.file_name}" }

// Some disks ignore case, and whoever empties the discard folder would delete a sensor of this
// name.
fn is_reserved(name: Str) -> Bool { name.lower_ascii() == discard_folder }

fn is_sensor(root: io.Folder, entry: io.Entry) -> Bool {
  entry.stat.kind == :folder and not is_reserved(entry.name) and root.exists(index_path(entry.name))
}

// The name has to be spelled as it's listed, even on a disk that ignores case. This looks in no
// other folder.
pub fn has_sensor(root: io.Folder, name: Str) -> Bool {
  root.list().any(entry => entry.name == name and is_sensor(root, entry))
}

// Adds a notice for each link or other folder that it passes over.
pub fn sensor_names(root: io.Folder, edit notices: List<Notice>) -> List<Text> {
  var names = List<Text>()
  for entry in root.list() {
    if entry.stat.kind == :link { notices.push(:link(entry.name)) }
    if entry.stat.kind != :folder { continue }

    if is_sensor(root, entry) {
      names.push(entry.name)
    } else if not is_reserved(entry.name) {
      notices.push(:no_index(entry.name))
    } else if root.exists(index_path(entry.name)) {
      fail Unusable(root, entry.name, "a sensor can't have this name")
    }
  }

  if names.is_empty() {
    fail Unusable(root, "", "no folder here has an {index.file_name}")
  }

  names
}
