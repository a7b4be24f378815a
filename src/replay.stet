// Finds what each moment needs for its replay, and what stands in the way.
import printf
import ./clock { Span }
import ./sensor { Sensor, Tally, tally }
import ./syncs
import ./trial { Trial, absentee_warning, discard_folder }

// Returns the positions of the chunks that a replay of the window reads, each after those it needs.
// If the sensor's clock is unknown, that could be any of them.
fn needed_chunks(sensor: Sensor, window: Span) -> List<Size> {
  var needed = List<Size>()
  for at, fate in sensor.fates_for(window) {
    if fate.is_kept() { needed.push(at) }
  }

  needed
}

// `gaps` has a phrase for each sensor that can't be replayed in full.
pub data Replay { needs: Tally, gaps: List<Text> }

pub fn assess(sensors: [Sensor], window: Span) -> Replay {
  var needs = Tally {}, gaps = List<Text>()
  for sensor in sensors {
    var missing = 0
    for at in needed_chunks(sensor, window) {
      needs.chunks += 1
      needs.bytes += sensor.stored[at].bytes
      if sensor.stored[at].place == :nowhere { missing += 1 }
    }

    if missing > 0 {
      gaps.push("{sensor.name} is missing {missing.with_noun("chunk", "chunks")}")
    }

    if sensor.is_silent_in(window) { gaps.push("{sensor.name} recorded nothing") }
  }

  Replay { needs, gaps }
}

// Finds the files that a replay of the window reads, wherever they are now. The paths start at the
// trial's folder. A chunk that's missing is left out, and `doubts` reports it.
pub fn paths(sensors: [Sensor], window: Span) -> List<Text> {
  var found = List<Text>()
  for sensor in sensors {
    for at in needed_chunks(sensor, window) {
      file = sensor.index.chunks[at].file
      match sensor.stored[at].place {
        :sensor_folder | :both_folders => found.push("{sensor.name}/{file}")
        :discard_folder => found.push("{discard_folder}/{sensor.name}/{file}")
        :nowhere => {}
      }
    }
  }

  found
}

// Such a file may be a chunk of a moment, and nobody can tell which others it needs.
fn unlisted_files(sensor: Sensor) -> Text {
  count = sensor.unlisted.size.with_noun("file", "files")
  names = if sensor.unlisted.size == 1 { sensor.unlisted[0] } else { "{sensor.unlisted[0]}, ..." }
  "{sensor.name} has {count} not in its index ({names}), so check that the index is complete"
}

// Only a trim of this sensor brings them back, so deleting the folder after any other loses them.
fn stranded_chunks(sensor: Sensor) -> Text {
  count = tally([sensor], :bring_back).chunks.with_noun("chunk", "chunks")
  folder = "{discard_folder}/{sensor.name}"
  "{folder} holds {count} to keep, so trim {sensor.name} before you delete it"
}

// Returns the reasons to look again before the discard folder is deleted. A wrong offset or a
// mistyped moment can't be told from a right one, but it often misses the recording altogether.
//
// If `only` is a moment's position, this leaves out what only affects the other moments.
pub fn doubts(trial: Trial, only: Size? = none) -> List<Text> {
  claim if only is none and result.is_empty() { trial.is_accounted_for() }

  var found = trial.misnamed.map(name => absentee_warning(syncs.file_name, name))
  for folder, amount in trial.strays.by_folder {
    files = amount.files.with_noun("file", "files")
    size = printf.format_size(amount.bytes, :decimal)
    found.push("{folder} holds {files} ({size}) that no index accounts for")
  }

  for sensor in trial.sensors {
    if not sensor.unlisted.is_empty() { found.push(unlisted_files(sensor)) }
    if not trial.is_trimming(sensor) and sensor.has_any(:bring_back) {
      found.push(stranded_chunks(sensor))
    }

    fates = if only is some(at) { sensor.fates_for(trial.windows[at]) } else { sensor.fates }
    for at, chunk in sensor.index.chunks {
      if not fates[at].is_kept() { continue }
      if sensor.stored[at].place == :nowhere {
        found.push("{sensor.name}/{chunk.file} is needed, but it's missing")
      } else if sensor.stored[at].bytes == 0 {
        found.push("{sensor.name}/{chunk.file} is needed, but it's empty")
      }
    }

    if not sensor.index.chunks.is_empty()
        and trial.windows.all(window => sensor.is_silent_in(window)) {
      found.push("{sensor.name} recorded nothing in any moment, so check its offset")
    }

    if sensor.timing is :readings(drift)
        and not trial.windows.any(window => window.overlaps(drift.period())) {
      found.push("no moment lies between {sensor.name}'s readings, so check them")
    }
  }

  if trial.sensors.all(sensor => sensor.timing is :unknown) { return found }
  for at, window in trial.windows {
    if only is some(chosen) and chosen != at { continue }
    if not trial.sensors.any(sensor => sensor.vouches_for(window)) {
      found.push("no sensor is known to have recorded moment {at + 1}, so check its times")
    }
  }

  found
}
