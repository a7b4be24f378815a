// Lists folders, and finds where each chunk is.
import io
import ./index { Chunk, Index }
import ./sensor { Stored }

// What a folder holds, by name.
pub type Contents = Map<Text, io.Stat>

pub fn list_files(root: io.Folder, path: Str) -> Contents {
  // Only a folder that isn't there passes for an empty one.
  claim if succeeds {
    (any io.Folder.list(_, folder) returned entries {
      folder == path
        and every file: Text { result.has(file) == entries.any(entry => entry.name == file) }
        and every file, stat in result {
          any entry in entries { entry.name == file and entry.stat.size == stat.size }
        }
    }) or (result.is_empty() and io.Folder.list failed io.Error { reason: :missing, .. })
  }

  entries = root.list(path) catch io.Error { reason: :missing, .. } { [] }
  Map.of(entries, entry => (entry.name, entry.stat))
}

pub spec fn lists_all(chunks: [Chunk], present: Contents) -> Bool {
  every file, _ in present {
    file == index.file_name or any chunk in chunks { chunk.file == file }
  }
}

pub fn find_unlisted(listed: Index, present: Contents) -> List<Text> {
  claim if result.is_empty() { lists_all(listed.chunks, present) }

  present.keys().filter(file => file != index.file_name and not listed.lists(file))
}

pub table Refusal | message: Str {
  name_clash      | "the discard folder has this name too, so remove the copy that you don't want"
  // A link could lead to another chunk, which the index wouldn't show to be needed.
  not_a_file      | "a chunk has to be a plain file, and not a link or a folder"
}

// Takes what the sensor's folder and the discard folder have under a chunk's name.
pub fn locate(present: io.Stat?, discarded: io.Stat?) -> Stored {
  stat = (present else discarded) else return Stored { place: :nowhere, bytes: 0 }
  if stat.kind != :file { fail Refusal.not_a_file }
  other = discarded else return Stored { place: :sensor_folder, bytes: stat.size }
  if not stat.is_same_file(other) { fail Refusal.name_clash }
  Stored { place: if present is none { :discard_folder } else { :both_folders }, bytes: stat.size }
}
