// Moves chunks to the discard folder and back. No other module changes a file.
//
// Each move is one rename, and what to keep doesn't depend on where the chunks are. So a trim
// that's cut short needs no journal: the next one makes the same plan, and finishes it.
import io
import ./layout { discard_folder, discard_path }
import ./retention { needs }
import ./sensor { Sensor }
import ./strays { spare_prefix }
import ./trial { Trial }

// Whether the folder was opened by this path from the trial's. The claims spell out each path,
// since a slip in `discard_path` would otherwise change them along with the code.
spec fn is_at(root: io.Folder, folder: io.Folder, path: Str) -> Bool {
  any io.Folder.subfolder(parent, below) returned opened {
    identical(parent, root) and below == path and identical(opened, folder)
  }
}

spec fn is_folder_of(root: io.Folder, folder: io.Folder, sensor: Str) -> Bool {
  is_at(root, folder, sensor) or is_at(root, folder, "{discard_folder}/{sensor}")
}

spec fn is_way_back(
  root: io.Folder,
  sensor: Sensor,
  source: io.Folder,
  into: read io.Folder?,
) -> Bool {
  is_at(root, source, "{discard_folder}/{sensor.name}")
    and into is some(target)
    and is_at(root, target, sensor.name)
}

spec fn is_way_out(
  root: io.Folder,
  sensor: Sensor,
  source: io.Folder,
  into: read io.Folder?,
) -> Bool {
  is_at(root, source, sensor.name)
    and into is some(target)
    and is_at(root, target, "{discard_folder}/{sensor.name}")
}

spec fn was_brought_back(root: io.Folder, sensor: Sensor, file: Str) -> Bool {
  any io.Folder.rename_new(source, from, to, _, into) returned _ {
    from == file and to == file and is_way_back(root, sensor, source, into)
  }
}

spec fn was_discarded(root: io.Folder, sensor: Sensor, file: Str) -> Bool {
  any io.Folder.rename_new(source, from, _, _, into) returned _ {
    from == file and is_way_out(root, sensor, source, into)
  }
}

// Whether each kept chunk before `until` that was in the discard folder has come back.
spec fn has_restored_kept(root: io.Folder, sensor: Sensor, until: Int) -> Bool {
  every at, chunk in sensor.index.chunks {
    if at < until and sensor.fates[at] != :unneeded and sensor.stored[at].place == :discard_folder {
      was_brought_back(root, sensor, chunk.file)
    }
  }
}

// Whether each unneeded chunk at `from` or later has left its sensor's folder.
spec fn has_discarded_unneeded(root: io.Folder, sensor: Sensor, from: Int) -> Bool {
  every at, chunk in sensor.index.chunks {
    if at >= from
        and sensor.fates[at] == :unneeded
        and sensor.stored[at].place is :sensor_folder | :both_folders {
      was_discarded(root, sensor, chunk.file)
    }
  }
}

spec fn was_synced(root: io.Folder, path: Str) -> Bool {
  any io.Folder.sync(folder, _) returned _ { is_at(root, folder, path) }
}

pub fn apply(root: io.Folder, trial: Trial) {
  // Each move is between the two folders of a sensor that's being trimmed. Only an unneeded chunk
  // leaves, and only a kept one comes back.
  claim before io.Folder.rename_new(source, from, to, _, into) {
    any sensor in trial.sensors {
      trial.is_trimming(sensor)
        and ((is_way_out(root, sensor, source, into) and sensor.may_discard(from))
          or (is_way_back(root, sensor, source, into) and sensor.keeps(from) and to == from))
    }
  }

  // Of those sensors, each kept chunk in the discard folder has come back, and each unneeded one
  // has gone there.
  claim if succeeds {
    every sensor in trial.sensors {
      if trial.chosen is none or trial.chosen == sensor.name {
        has_restored_kept(root, sensor, sensor.fates.size)
          and has_discarded_unneeded(root, sensor, 0)
      }
    }
  }

  // If a sensor is chosen, no other folder loses or gains a file. The first claim only implies this
  // while `is_trimming` is right, and the code below calls that too.
  claim before io.Folder.rename_new(source, _, _, _, into) {
    if trial.chosen is some(name) {
      is_folder_of(root, source, name) and into is some(target) and is_folder_of(root, target, name)
    }
  }

  // Whichever sensors were trimmed, a discard folder that's safe to delete has no kept chunk left.
  claim if succeeds and trial.is_accounted_for() {
    every sensor in trial.sensors { has_restored_kept(root, sensor, sensor.fates.size) }
  }

  // What's needed comes first, in case the rest is interrupted.
  for at, sensor in trial.sensors {
    // The prover can find this by itself, but only by a long search.
    invariant every done in trial.sensors[..at] {
      if trial.is_trimming(done) { has_restored_kept(root, done, done.fates.size) }
    }

    if trial.is_trimming(sensor) { bring_back(root, sensor) }
  }

  for sensor in trial.sensors {
    if trial.is_trimming(sensor) { discard(root, sensor) } else { settle(root, sensor) }
  }
}

// A sensor's own folder, and its part of the discard folder.
type Folders { home: io.Folder, bin: io.Folder }

fn Folders.new(root: io.Folder, sensor: Str) -> Folders {
  Folders { home: root.subfolder(sensor), bin: root.subfolder(discard_path(sensor)) }
}

// The new names have to be durable before the old ones' removal is.
fn sync_moves(from: io.Folder, into: io.Folder) {
  into.sync()
  from.sync()
}

fn bring_back(root: io.Folder, sensor: Sensor) {
  claim before io.Folder.rename_new(source, from, to, _, into) {
    is_way_back(root, sensor, source, into) and sensor.keeps(from) and to == from
  }

  claim if succeeds { has_restored_kept(root, sensor, sensor.fates.size) }

  // A chunk doesn't come back before one that it needs.
  claim before io.Folder.rename_new(_, from, _, _, _) {
    every chunk in sensor.index.chunks {
      every at, other in sensor.index.chunks {
        if chunk.file == from and needs(chunk, at) and sensor.stored[at].place == :discard_folder {
          was_brought_back(root, sensor, other.file)
        }
      }
    }
  }

  // The simulated disk never loses both of a file's names, so no test sees the order of the syncs.
  claim if succeeds {
    after io.Folder.rename_new returned _ { io.Folder.sync called }
  }

  claim before io.Folder.sync(folder, _) {
    is_at(root, folder, sensor.name) or was_synced(root, sensor.name)
  }

  if not sensor.has_any(:bring_back) { return }

  Folders { home, bin } = Folders(root, sensor.name)
  for at, chunk in sensor.index.chunks {
    invariant has_restored_kept(root, sensor, at)

    if sensor.action(at) != :bring_back { continue }
    bin.rename_new(chunk.file, chunk.file, durable: false, into: home)
  }

  sync_moves(from: bin, into: home)
}

fn discard(root: io.Folder, sensor: Sensor) {
  // Only a chunk that isn't kept leaves its sensor's folder.
  claim before io.Folder.rename_new(_, from, _, _, _) { sensor.may_discard(from) }
  claim before io.Folder.rename_new(source, _, _, _, into) {
    is_way_out(root, sensor, source, into)
  }

  claim if succeeds { has_discarded_unneeded(root, sensor, 0) }

  // A discarded chunk can't be mistaken for another.
  claim before io.Folder.rename_new(_, from, to, _, _) { to == from or not sensor.index.lists(to) }

  // A chunk doesn't leave before one that needs it.
  claim before io.Folder.rename_new(_, from, _, _, _) {
    every at, chunk in sensor.index.chunks {
      every other_at, other in sensor.index.chunks {
        if chunk.file == from
            and needs(other, at)
            and sensor.stored[other_at].place is :sensor_folder | :both_folders {
          was_discarded(root, sensor, other.file)
        }
      }
    }
  }

  // The new names are synced first here too.
  claim before io.Folder.sync(folder, _) {
    is_at(root, folder, "{discard_folder}/{sensor.name}")
      or was_synced(root, "{discard_folder}/{sensor.name}")
  }

  // Even with nothing to move, an earlier trim may have stopped before it synced these folders.
  bin_path = discard_path(sensor.name)
  if not sensor.has_any(:discard) and not root.exists(bin_path) { return }

  root.make_folders(bin_path)
  Folders { home, bin } = Folders(root, sensor.name)

  // The latest goes first, so that if this is interrupted, what's left still has its chains.
  var spares = 0
  for at, chunk in reverse sensor.index.chunks {
    invariant has_discarded_unneeded(root, sensor, at)

    if sensor.action(at) != :discard { continue }
    is_there = sensor.stored[at].place == :both_folders
    name = if is_there { spare_name(bin, sensor, edit spares) } else { chunk.file }
    home.rename_new(chunk.file, name, durable: false, into: bin)
  }

  sync_moves(from: home, into: bin)
}

// Syncs the folders of a sensor that's left alone. An earlier trim may have stopped before it did,
// and then a power cut could undo a chunk's return from a folder that we'd said to delete.
fn settle(root: io.Folder, sensor: Sensor) {
  if not root.exists(discard_path(sensor.name)) { return }

  Folders { home, bin } = Folders(root, sensor.name)
  sync_moves(from: bin, into: home)
}

// Finds a free name for a chunk that the discard folder already has, so that nothing is deleted.
fn spare_name(bin: io.Folder, sensor: Sensor, edit tried: Int) -> Text {
  loop {
    tried += 1
    name = "{spare_prefix}{tried}"
    if not sensor.index.lists(name) and not bin.exists(name) { return name }
  }
}
