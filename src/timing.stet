// What's known of a sensor's clock, and so when its times may have been on the trial's.
import ./clock { Bounds, InputSeconds }
import ./drift { Drift }
import ./index { Chunk }
import ./offsets { Offsets }
import ./syncs { Readings }

pub type Timing = unknown | offset(InputSeconds) | readings(Drift)

// Returns when the sensor's clock may have read this time.
pub fn Timing.place(self, time: InputSeconds) -> Bounds {
  match self {
    :unknown => Bounds { earliest: none, latest: none }
    :offset(offset) => Bounds { earliest: time + offset, latest: time + offset }
    :readings(drift) => drift.place(time)
  }
}

// Returns when the chunk may have been recorded, which README.md calls its span.
fn Timing.bounds_of(self, chunk: Chunk) -> Bounds {
  Bounds { earliest: @place(chunk.start).earliest, latest: @place(chunk.end).latest }
}

pub spec fn Timing.gives(self, chunks: [Chunk], bounds: [Bounds]) -> Bool {
  bounds.size == chunks.size and every at, chunk in chunks { bounds[at] == @bounds_of(chunk) }
}

pub fn Timing.bounds_of_all(self, chunks: [Chunk]) -> List<Bounds> {
  claim @gives(chunks, result)

  chunks.map(chunk => @bounds_of(chunk))
}

// What the two clock files say. No sensor has both an offset and readings.
pub data Clocks { offsets: Offsets, readings: Readings }

pub fn Clocks.of(self, sensor: Str) -> Timing {
  claim match result {
    :unknown => @offsets.of(sensor) is none and @readings.of(sensor) is none
    :offset(offset) => @offsets.of(sensor) == offset
    :readings(drift) => @readings.of(sensor) is some(own) and drift == own
  }

  if @offsets.of(sensor) is some(offset) { return :offset(offset) }
  if @readings.of(sensor) is some(drift) { :readings(drift) } else { :unknown }
}
