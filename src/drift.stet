// Places a sensor's times on the trial's clock, by readings of both.
import ./clock { Bounds, InputSeconds, Seconds, Span }

pub type Margin = Seconds where 0 <= it <= 86_400

// When the sensor's clock read `sensor_time`, the trial's read `trial_time`, give or take `error`.
pub data Reading { sensor_time: InputSeconds, trial_time: InputSeconds, error: Margin, line: Int }

fn Reading.earliest(self) -> Seconds { @trial_time - @error }
fn Reading.latest(self) -> Seconds { @trial_time + @error }

fn Reading.offsets(self) -> Span {
  Span { start: @earliest() - @sensor_time, end: @latest() - @sensor_time }
}

// One sensor's readings, in order.
pub type Drift { pub readonly readings: List<Reading> } where readings.size > 0
  claim every at, reading in @readings {
    every earlier in 0..at {
      @readings[earlier].sensor_time < reading.sensor_time
        and @readings[earlier].trial_time < reading.trial_time
    }
  }

// The lines of two readings, of which neither is later in both times.
pub data Clash { first: Int, second: Int }

pub fn Drift.new(take readings: List<Reading>) -> Drift {
  require readings.size > 0
  claim if succeeds { is_permutation(result.readings, old readings) }

  readings.sort_by_int(reading => reading.sensor_time.units)
  for at in 1..readings.size {
    before = readings[at - 1]
    after = readings[at]
    if after.sensor_time <= before.sensor_time or after.trial_time <= before.trial_time {
      fail Clash { first: min(before.line, after.line), second: max(before.line, after.line) }
    }
  }

  Drift { readings }
}

// The rules below are in nanoseconds. `side` is -1 for a reading's earliest and 1 for its latest.
spec fn Reading.limit(self, side: Int) -> Int { @trial_time.units + side * @error.units }

spec fn Reading.carries(self, time: InputSeconds, side: Int) -> Int {
  time.units + @limit(side) - @sensor_time.units
}

// Whether the readings allow that the sensor's clock read `time` at this instant or before it.
pub spec fn Drift.allows_by(self, time: InputSeconds, instant: Seconds) -> Bool {
  every at, reading in @readings {
    (if time == reading.sensor_time or (time > reading.sensor_time and at == @readings.size - 1) {
      instant.units >= reading.limit(-1)
    })
      and if @readings.get(at + 1) is some(next) and reading.sensor_time < time < next.sensor_time {
        instant.units >= reading.limit(-1)
          and instant.units >= min(reading.carries(time, -1), next.carries(time, -1))
      }
  }
}

// Whether they allow that it read `time` at this instant or after it.
pub spec fn Drift.allows_from(self, time: InputSeconds, instant: Seconds) -> Bool {
  every at, reading in @readings {
    (if time == reading.sensor_time or (time < reading.sensor_time and at == 0) {
      instant.units <= reading.limit(1)
    })
      and if @readings.get(at + 1) is some(next) and reading.sensor_time < time < next.sensor_time {
        instant.units <= next.limit(1)
          and instant.units <= max(reading.carries(time, 1), next.carries(time, 1))
      }
  }
}

pub spec fn Drift.allows(self, time: InputSeconds, instant: Seconds) -> Bool {
  @allows_by(time, instant) and @allows_from(time, instant)
}

// Returns when the sensor's clock may have read this time.
pub fn Drift.place(self, time: InputSeconds) -> Bounds {
  claim never panics
  claim every instant: Seconds {
    ((result.earliest else instant) <= instant) == @allows_by(time, instant)
  }

  claim every instant: Seconds {
    (instant <= (result.latest else instant)) == @allows_from(time, instant)
  }

  passed = @readings.partition_point(reading => reading.sensor_time <= time)
  if passed == 0 {
    return Bounds { earliest: none, latest: @readings[0].latest() }
  }

  before = @readings[passed - 1]
  if before.sensor_time == time {
    return Bounds { earliest: before.earliest(), latest: before.latest() }
  }

  after = @readings.get(passed) else return Bounds { earliest: before.earliest(), latest: none }

  // The offsets are limited before the time is added, since the sum could overflow otherwise.
  offsets = before.offsets().hull(after.offsets())
  Bounds {
    earliest: time + max(offsets.start, before.earliest() - time),
    latest: time + min(offsets.end, after.latest() - time),
  }
}

// However rough some readings are, no span runs backward. So a window that's marked with the answer
// for a time touches each chunk that holds that time.
pub proof fn places_in_order(drift: Drift, first: InputSeconds, second: InputSeconds) {
  require first <= second
  claim if drift.place(first).earliest is some(start) and drift.place(second).latest is some(end) {
    start <= end
  }
}

// A clock that runs forward, and only gains or only loses between two true readings, keeps within
// what they allow. It really passed them at `began` and `ended`, and read `time` at `instant`.
pub proof fn allows_steady_clock(
  drift: Drift,
  at: Size,
  time: InputSeconds,
  began: Seconds,
  instant: Seconds,
  ended: Seconds,
) {
  require at + 1 < drift.readings.size

  spec first = drift.readings[at]
  spec second = drift.readings[at + 1]

  require (began.units - first.trial_time.units).abs() <= first.error.units
  require (ended.units - second.trial_time.units).abs() <= second.error.units
  require first.sensor_time < time < second.sensor_time and began <= instant <= ended

  spec lost_before = (instant.units - began.units) - (time.units - first.sensor_time.units)
  spec lost_after = (ended.units - instant.units) - (second.sensor_time.units - time.units)

  require (lost_before >= 0 and lost_after >= 0) or (lost_before <= 0 and lost_after <= 0)

  claim drift.allows(time, instant)
}

// Returns the offsets that the clock may have had at this time. Outside the readings, it guesses
// that they were those of the nearest one.
fn Drift.likely_offsets(self, time: InputSeconds) -> Span {
  first = @readings[0]
  last = @readings[@readings.size - 1]
  if time < first.sensor_time { return first.offsets() }
  if time > last.sensor_time { return last.offsets() }

  Bounds { earliest: some(earliest), latest: some(latest) } =
    @place(time) else panic("only a time outside the readings has an open end")
  Span { start: earliest - time, end: latest - time }
}

// Whether the window touches the sensor's times from `start` to `end`, with no end left open. That
// takes a guess, so it mustn't decide what's kept.
pub fn Drift.likely_touches(self, start: InputSeconds, end: InputSeconds, window: Span) -> Bool {
  // This compares offsets, since a time plus a guessed offset could overflow.
  @likely_offsets(start).start <= window.end - start
    and window.start - end <= @likely_offsets(end).end
}

// Returns the lowest and the highest offset that any reading allows.
pub fn Drift.offsets(self) -> Span {
  var allowed = @readings[0].offsets()
  for reading in @readings { allowed = allowed.hull(reading.offsets()) }
  allowed
}

// Returns the time from the first reading to the last, on the trial's clock and errors aside.
pub fn Drift.period(self) -> Span {
  Span { start: @readings[0].trial_time, end: @readings[@readings.size - 1].trial_time }
}
