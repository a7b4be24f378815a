// Finds what each moment needs for its replay, and what stands in the way.
import ./clock { Span }
import ./retention
import ./sensor { Sensor, Tally }
import ./trial { Trial }

// Returns the positions of the chunks that a replay of the window reads, each after those it needs.
// If the sensor's offset is unknown, that could be any of them.
pub fn needed_chunks(sensor: Sensor, window: Span) -> List<Size> {
  var needed = List<Size>()
  for at, fate in retention.decide(sensor.index, sensor.offset, [window]) {
    if fate.is_kept() { needed.push(at) }
  }

  needed
}

// Whether the sensor is known to have recorded nothing in the window. A calibration doesn't count.
fn is_silent(sensor: Sensor, window: Span) -> Bool {
  offset = sensor.offset else return false
  not sensor.index.chunks.any(chunk => {
    chunk.kind != :calibration and chunk.on_trial_clock(offset).overlaps(window)
  })
}

// `gaps` has a phrase for each sensor that can't be replayed in full.
pub data Replay { needs: Tally, gaps: List<Text> }

pub fn assess(sensors: [Sensor], window: Span) -> Replay {
  var needs = Tally {}, gaps = List<Text>()
  for sensor in sensors {
    var missing = 0
    for at in needed_chunks(sensor, window) {
      needs.chunks += 1
      needs.bytes += sensor.stored[at].bytes
      if sensor.stored[at].place == :nowhere { missing += 1 }
    }

    if missing > 0 {
      gaps.push("{sensor.name} is missing {missing.with_noun("chunk", "chunks")}")
    }

    if is_silent(sensor, window) { gaps.push("{sensor.name} recorded nothing") }
  }

  Replay { needs, gaps }
}

// Returns the reasons to look again before the discard folder is deleted. A wrong offset or a
// mistyped moment can't be told from a right one, but it often misses the recording altogether.
pub fn doubts(trial: Trial) -> List<Text> {
  var found = List<Text>()
  for sensor in trial.sensors {
    for at, chunk in sensor.index.chunks {
      if sensor.action(at) == :report_missing {
        found.push("{sensor.name}/{chunk.file} is needed, but it's missing")
      }
    }

    if not sensor.index.chunks.is_empty()
        and trial.windows.all(window => is_silent(sensor, window)) {
      found.push("{sensor.name} recorded nothing in any moment, so check its offset")
    }
  }

  if trial.sensors.all(sensor => sensor.offset is none) { return found }
  for at, window in trial.windows {
    if trial.sensors.all(sensor => sensor.offset is none or is_silent(sensor, window)) {
      found.push("no sensor is known to have recorded moment {at + 1}, so check its times")
    }
  }

  found
}
