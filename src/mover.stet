// Moves chunks to the discard folder and back. No other module changes a file.
//
// Each move is one rename, and what to keep doesn't depend on where the chunks are. So a trim
// that's cut short needs no journal: the next one makes the same plan, and finishes it.
import io
import ./sensor { Sensor }
import ./strays { spare_prefix }
import ./trial { Trial, discard_folder }

pub fn apply(root: io.Folder, trial: Trial) {
  // What's needed comes first, in case the rest is interrupted.
  for sensor in trial.sensors { bring_back(root, sensor) }
  for sensor in trial.sensors { discard(root, sensor) }
}

fn bring_back(root: io.Folder, sensor: Sensor) {
  if not sensor.has_any(:bring_back) { return }

  home = root.subfolder(sensor.name)
  bin = root.subfolder("{discard_folder}/{sensor.name}")
  for at, chunk in sensor.index.chunks {
    if sensor.action(at) != :bring_back { continue }
    bin.rename_new(chunk.file, chunk.file, durable: false, into: home)
  }

  // The new names have to be durable before the old ones' removal is.
  home.sync()
  bin.sync()
}

fn discard(root: io.Folder, sensor: Sensor) {
  // Only a chunk that isn't kept leaves its sensor's folder.
  claim before io.Folder.rename_new(_, from, _, _, _) { sensor.may_discard(from) }

  // Even with nothing to move, an earlier trim may have stopped before it synced these folders.
  bin_path = "{discard_folder}/{sensor.name}"
  if not sensor.has_any(:discard) and not root.exists(bin_path) { return }

  root.make_folders(bin_path)
  home = root.subfolder(sensor.name)
  bin = root.subfolder(bin_path)

  // The latest goes first, so that if this is interrupted, what's left still has its chains.
  var spares = 0
  for at, chunk in reverse sensor.index.chunks {
    if sensor.action(at) != :discard { continue }
    is_there = sensor.stored[at].place == :both_folders
    name = if is_there { spare_name(bin, sensor, edit spares) } else { chunk.file }
    home.rename_new(chunk.file, name, durable: false, into: bin)
  }

  bin.sync()
  home.sync()
}

// Finds a free name for a chunk that the discard folder already has, so that nothing is deleted.
fn spare_name(bin: io.Folder, sensor: Sensor, edit tried: Int) -> Text {
  loop {
    tried += 1
    name = "{spare_prefix}{tried}"
    if not sensor.index.lists(name) and not bin.exists(name) { return name }
  }
}
