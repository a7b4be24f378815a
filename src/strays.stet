// Counts what the discard folder holds that no index accounts for. Nobody can tell whether a moment
// needs such a file, so the folder isn't safe to delete while it has one.
import io
import ./index { Index }
import ./storage { Contents }
import ./warnings { Doubt }

// A chunk that the discard folder already has is moved there under this name and a number.
pub const spare_prefix = "spare-"

pub data Amount { files: Int = 0, bytes: Int = 0 }

// The folders' paths start at the trial's.
pub type Strays { pub readonly by_folder: Map<Text, Amount> = Map() }

pub fn Strays.new() -> Strays { Strays {} }

fn Strays.add_file(edit self, folder: Str, stat: io.Stat) {
  edit amount = @by_folder.get_or_insert(folder, Amount {})
  amount.files += 1
  amount.bytes += stat.size
}

// Adds an entry of the folder. If that's a folder too, it adds all the files below it.
pub fn Strays.add(edit self, root: io.Folder, folder: Str, name: Str, stat: io.Stat) {
  if stat.kind != :folder { return @add_file(folder, stat) }

  inner = "{folder}/{name}"
  for entry in root.walk(inner, _ => true) {
    if entry.stat.kind != :folder { @add_file(inner, entry.stat) }
  }
}

pub fn Strays.doubts(self) -> List<Doubt> {
  claim result.is_empty() == @by_folder.is_empty()

  @by_folder.map((folder, amount) => Doubt.strays(folder, amount))
}

// Returns what's in a sensor's part of the discard folder, apart from its chunks and their spares.
pub fn unaccounted(listed: Index, present: Contents, discarded: Contents) -> Contents {
  var unlisted = Contents()
  for name, stat in discarded {
    if not listed.lists(name) { unlisted[name] = stat }
  }

  if unlisted.is_empty() { return unlisted }

  // A spare is a second name for a chunk's file, so deleting it loses nothing.
  var chunk_ids = Set<(Int, Int)>()
  for chunk in listed.chunks {
    stat = (present.get(chunk.file) else discarded.get(chunk.file)) else continue
    chunk_ids.add((stat.device, stat.inode))
  }

  unlisted.retain((name, stat) => {
    not (name.starts_with(spare_prefix) and chunk_ids.has((stat.device, stat.inode)))
  })

  unlisted
}
