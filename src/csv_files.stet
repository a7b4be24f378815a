// Reads a trial's CSV files, and refuses one that has a mistake or is still being written.
import io
import ./index { Chunk, Index }
import ./layout { index_path }
import ./moments { Mark }
import ./offsets
import ./sheet { Mistake }
import ./syncs { Readings }
import ./timing { Clocks }
import ./unusable { Unusable }

pub type CsvFiles {
  root: read io.Folder,
  // The latest file that was read although the system couldn't tell whether it's being written.
  pub readonly unchecked: Text? = none,
}

pub fn CsvFiles.new(root: io.Folder) -> CsvFiles { CsvFiles { root } }

pub spec fn was_read(path: Str, text: Str) -> Bool {
  any io.Folder.read_text(_, from, _) returned contents { from == path and contents == text }
}

// Whether each file that was checked was known not to be open for writing.
pub spec fn were_all_closed() -> Bool {
  every io.Folder.is_open_for_writing(_, _) returned answer { answer == false }
}

fn CsvFiles.read<T: Owned>(edit self, path: Str, parse: fn(Str) -> T fails Mistake) -> T {
  // The rows that are still to come may need any chunk.
  is_open = @root.is_open_for_writing(path)
  if is_open is none { @unchecked = path }
  if is_open == true {
    fail Unusable(@root, path, "it's still being written, so wait until the recording has ended")
  }

  text = @root.read_text(path)
  parse(text) catch e {
    fail Unusable { message: "{@root.name_of(path)}:{e.line}: {e.message}" }
  }
}

pub fn CsvFiles.read_moments(edit self) -> List<Mark> {
  @read(moments.file_name, text => moments.parse(text))
}

// Whether the index in the sensor's own folder lists these chunks, and doesn't end partway through
// a line.
pub spec fn is_index_of(sensor: Str, chunks: [Chunk]) -> Bool {
  any index.parse(text) returned listed {
    was_read("{sensor}/{index.file_name}", text)
      and text.ends_with("\n")
      and chunks == listed.chunks
  }
}

pub fn CsvFiles.read_index(edit self, sensor: Str) -> Index {
  claim if succeeds { is_index_of(sensor, result.chunks) }

  @read(index_path(sensor), text => index.parse(text))
}

pub fn CsvFiles.read_clocks(edit self) -> Clocks {
  claim if succeeds {
    any offsets.parse(text) returned known_offsets {
      was_read(offsets.file_name, text) and identical(result.offsets, known_offsets)
    }
  }

  // The readings are those in syncs.csv, unless there's no such file.
  claim if succeeds {
    (any syncs.parse(text, known_offsets) returned readings {
      was_read(syncs.file_name, text)
        and identical(result.offsets, known_offsets)
        and identical(result.readings, readings)
    })
      or (result.readings.sensors().is_empty()
        and any io.Folder.exists(_, path) returned found { path == syncs.file_name and not found })
  }

  known_offsets = @read(offsets.file_name, text => offsets.parse(text))
  readings = if @root.exists(syncs.file_name) {
    @read(syncs.file_name, text => syncs.parse(text, known_offsets))
  } else {
    Readings()
  }

  Clocks { offsets: known_offsets, readings }
}
