// Finds what each moment needs for its replay, and what stands in the way.
import ./clock { Span }
import ./layout { discard_path }
import ./sensor { Sensor, Tally }

// Returns the positions of the chunks that a replay of the window reads, each after those it needs.
// If the sensor's clock is unknown, that could be any of them.
fn needed_chunks(sensor: Sensor, window: Span) -> List<Size> {
  var needed = List<Size>()
  for at, fate in sensor.fates_for(window) {
    if fate.is_kept() { needed.push(at) }
  }

  needed
}

// `gaps` has a phrase for each sensor that can't be replayed in full.
pub data Replay { needs: Tally, gaps: List<Text> }

pub fn assess(sensors: [Sensor], window: Span) -> Replay {
  var needs = Tally {}, gaps = List<Text>()
  for sensor in sensors {
    var missing = 0
    for at in needed_chunks(sensor, window) {
      needs.chunks += 1
      needs.bytes += sensor.stored[at].bytes
      if sensor.stored[at].place == :nowhere { missing += 1 }
    }

    if missing > 0 {
      gaps.push("{sensor.name} is missing {missing.with_noun("chunk", "chunks")}")
    }

    if sensor.is_silent_in(window) { gaps.push("{sensor.name} recorded nothing") }
  }

  Replay { needs, gaps }
}

// Finds the files that a replay of the window reads, wherever they are now. The paths start at the
// trial's folder. A chunk that's missing is left out, and `doubts.find` reports it.
pub fn paths(sensors: [Sensor], window: Span) -> List<Text> {
  var found = List<Text>()
  for sensor in sensors {
    for at in needed_chunks(sensor, window) {
      file = sensor.index.chunks[at].file
      match sensor.stored[at].place {
        :sensor_folder | :both_folders => found.push("{sensor.name}/{file}")
        :discard_folder => found.push("{discard_path(sensor.name)}/{file}")
        :nowhere => {}
      }
    }
  }

  found
}
