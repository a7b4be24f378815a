// Reads a trial's folder, and works out what to keep. Nothing here changes a file.
import io
import ./clock { Span }
import ./csv_files { CsvFiles, is_index_of, was_read, were_all_closed }
import ./index { Index }
import ./layout { discard_folder, discard_path }
import ./moments
import ./offsets
import ./sensor { Sensor }
import ./sheet
import ./storage { find_unlisted, list_files, lists_all, locate }
import ./strays { Strays, unaccounted }
import ./syncs
import ./timing { Timing }
import ./trial { Trial }
import ./unusable { Unusable }
import ./warnings { Doubt, Notice }

// Whether each chunk has the place and the size that the listings of the sensor's two folders give.
spec fn was_located(sensor: Sensor) -> Bool {
  any list_files(_, home) returned present {
    home == sensor.name and any list_files(_, bin) returned discarded {
      bin == "{discard_folder}/{sensor.name}" and every at, chunk in sensor.index.chunks {
        place = sensor.stored[at].place
        (place is :sensor_folder | :both_folders) == present.has(chunk.file)
          and (place is :discard_folder | :both_folders) == discarded.has(chunk.file)
          and if (present.get(chunk.file) else discarded.get(chunk.file)) is some(stat) {
            sensor.stored[at].bytes == stat.size
          }
      }
    }
  }
}

// Whether the sensor's index lists every other file in its folder.
spec fn is_fully_indexed(sensor: Sensor) -> Bool {
  any list_files(_, home) returned present {
    home == sensor.name and lists_all(sensor.index.chunks, present)
  }
}

// Reads and plans every sensor, even if one is chosen.
pub fn load(root: io.Folder, chosen: Str? = none) -> Trial uses files.read {
  claim if succeeds { result.chosen == chosen }

  // The moments, and each sensor's clock and chunks, come from the right files.
  claim if succeeds {
    any moments.parse(text) returned marks {
      was_read(moments.file_name, text) and result.marks == marks
    }
  }

  claim if succeeds {
    any CsvFiles.read_clocks(_) returned clocks {
      every sensor in result.sensors { sensor.timing == clocks.of(sensor.name) }
    }
  }

  claim if succeeds {
    every sensor in result.sensors {
      is_index_of(sensor.name, sensor.index.chunks) and was_located(sensor)
    }
  }

  // Nobody can tell what an unlisted file needs, so a trial that has one is never accounted for.
  claim if succeeds and result.is_accounted_for() {
    every sensor in result.sensors { is_fully_indexed(sensor) }
  }

  // Nor is one with a reading for no sensor, since a real one's chunks may be misplaced without it.
  claim if succeeds and result.is_accounted_for() {
    every syncs.parse(_, _) returned readings {
      every name: Text {
        readings.of(name) is none or any sensor in result.sensors { sensor.name == name }
      }
    }
  }

  // Nor is one whose discard folder was found to hold strays.
  claim if succeeds and result.is_accounted_for() {
    any Strays.doubts(found) returned _ { found.by_folder.is_empty() }
  }

  // If a CSV file may still be being written, a warning names one such file.
  claim if succeeds {
    were_all_closed() or any io.Folder.is_open_for_writing(_, file) returned answer {
      answer is none and result.notices.has(:unchecked(file))
    }
  }

  // No line of a CSV file is hidden in a cell of another.
  claim if succeeds { sheet.had_one_line_per_row() }

  // One mistake in any of them refuses the whole trial.
  claim if succeeds {
    io.Folder.read_text never failed
      and moments.parse never failed
      and offsets.parse never failed
      and syncs.parse never failed
      and index.parse never failed
  }

  var reader = CsvFiles(root)
  marks = reader.read_moments()
  clocks = reader.read_clocks()
  windows = marks.map(mark => mark.window)

  var sensors = List<Sensor>(), notices = List<Notice>(), strays = Strays()
  for name in layout.sensor_names(root, edit notices) {
    // The prover can find these by itself, but only by a long search.
    invariant every sensor in sensors { was_located(sensor) }
    invariant every sensor in sensors { is_index_of(sensor.name, sensor.index.chunks) }
    invariant every sensor in sensors {
      if sensor.unlisted.is_empty() { is_fully_indexed(sensor) }
    }

    invariant if reader.unchecked is some(path) {
      any io.Folder.is_open_for_writing(_, file) returned answer { file == path and answer is none }
    } else {
      were_all_closed()
    }

    listed = reader.read_index(name)
    sensors.push(load_sensor(root, name, listed, clocks.of(name), windows, edit strays))
  }

  if reader.unchecked is some(path) { notices.push(:unchecked(path)) }

  names = Set.of(sensors.map(sensor => sensor.name))
  for name in clocks.offsets.sensors() {
    if not names.has(name) { notices.push(:offset_without_sensor(name)) }
  }

  // The discard folder may still have the chunks of a sensor that's gone, or has lost its index.
  for name, stat in list_files(root, discard_folder) {
    if not names.has(name) { strays.add(root, discard_folder, name, stat) }
  }

  if chosen is some(name) and not names.has(name) { fail no_such_sensor(root, name) }

  misnamed = clocks.readings.sensors().filter(name => not names.has(name))
  loading_doubts = misnamed.map(name => Doubt.readings_without_sensor(name)) + strays.doubts()
  Trial(marks, sensors, notices, loading_doubts, chosen)
}

fn load_sensor(
  root: io.Folder,
  name: Str,
  take listed: Index,
  take timing: Timing,
  windows: [Span],
  edit strays: Strays,
) -> Sensor {
  claim if succeeds { result.is_planned_for(windows) }
  claim if succeeds {
    result.name == name
      and result.timing == timing
      and result.index.chunks == listed.chunks
      and was_located(result)
  }

  claim if succeeds and result.unlisted.is_empty() { is_fully_indexed(result) }

  present = list_files(root, name)
  discarded = list_files(root, discard_path(name))

  for file, stat in unaccounted(listed, present, discarded) {
    strays.add(root, discard_path(name), file, stat)
  }

  stored = listed.chunks.map(chunk => {
    locate(present.get(chunk.file), discarded.get(chunk.file)) catch refusal {
      fail Unusable(root, "{name}/{chunk.file}", refusal.message)
    }
  })

  Sensor(name, listed, timing, stored, find_unlisted(listed, present), windows)
}

// Reads what's known of one sensor's clock. The rest of the trial needn't be ready.
pub fn load_timing(root: io.Folder, name: Str) -> Timing uses files.read {
  // This is for `when`, which gives no warnings, so it doesn't ask whether a file went unchecked.
  var reader = CsvFiles(root)
  clocks = reader.read_clocks()
  if not layout.has_sensor(root, name) { fail no_such_sensor(root, name) }
  clocks.of(name)
}

fn no_such_sensor(root: io.Folder, name: Str) -> Unusable {
  Unusable(root, "", "there's no sensor named {name}")
}
