// Finds the reasons to look again before the discard folder is deleted.
import ./clock { Span }
import ./retention { Fate }
import ./sensor { Sensor, tally }
import ./trial { Trial }
import ./warnings { Doubt }

// If `only` is a moment's position, this leaves out what only affects the other moments.
pub fn find(trial: Trial, only: Size? = none) -> List<Doubt> {
  claim if only is none and result.is_empty() { trial.is_accounted_for() }

  var found = copy trial.loading_doubts
  for sensor in trial.sensors {
    fates = if only is some(at) { sensor.fates_for(trial.windows[at]) } else { sensor.fates }
    found.append(about_folders(trial, sensor))
    found.append(about_needed_chunks(sensor, fates))
    found.append(about_clock(sensor, trial.windows))
  }

  found.append(about_moments(trial, only))
  found
}

fn about_folders(trial: Trial, sensor: Sensor) -> List<Doubt> {
  var found = List<Doubt>()
  if sensor.unlisted.first() is some(first) {
    found.push(:unlisted(sensor.name, first, sensor.unlisted.size))
  }

  if not trial.is_trimming(sensor) and sensor.has_any(:bring_back) {
    found.push(:stranded(sensor.name, tally([sensor], :bring_back).chunks))
  }

  found
}

fn about_needed_chunks(sensor: Sensor, fates: [Fate]) -> List<Doubt> {
  var found = List<Doubt>()
  for at, chunk in sensor.index.chunks {
    if not fates[at].is_kept() { continue }
    if sensor.stored[at].place == :nowhere {
      found.push(:missing("{sensor.name}/{chunk.file}"))
    } else if sensor.stored[at].bytes == 0 {
      found.push(:empty("{sensor.name}/{chunk.file}"))
    }
  }

  found
}

// A wrong offset or reading can't be told from a right one, but it often misses every moment.
fn about_clock(sensor: Sensor, windows: [Span]) -> List<Doubt> {
  var found = List<Doubt>()
  if not sensor.index.chunks.is_empty() and windows.all(window => sensor.is_silent_in(window)) {
    found.push(:silent_sensor(sensor.name))
  }

  if sensor.timing is :readings(drift)
      and not windows.any(window => window.overlaps(drift.period())) {
    found.push(:no_moment_between_readings(sensor.name))
  }

  found
}

// Likewise, a mistyped moment often misses the whole recording.
fn about_moments(trial: Trial, only: Size?) -> List<Doubt> {
  if trial.sensors.all(sensor => sensor.timing is :unknown) { return [] }

  var found = List<Doubt>()
  for at, window in trial.windows {
    if only is some(chosen) and chosen != at { continue }
    if not trial.sensors.any(sensor => sensor.vouches_for(window)) {
      found.push(:unrecorded_moment(at + 1))
    }
  }

  found
}
