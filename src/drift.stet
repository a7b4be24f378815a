// Places a sensor's times on the trial's clock, by readings of both.
import ./clock { Bounds, Reading, Seconds, Span }

pub type Margin = Seconds where 0 <= it <= 86_400

// When the sensor's clock read `sensor_time`, the trial's read `trial_time`, give or take `error`.
pub data Sync { sensor_time: Reading, trial_time: Reading, error: Margin, line: Int }

fn Sync.earliest(self) -> Seconds { @trial_time - @error }
fn Sync.latest(self) -> Seconds { @trial_time + @error }

fn Sync.offsets(self) -> Span {
  Span { start: @earliest() - @sensor_time, end: @latest() - @sensor_time }
}

// One sensor's readings, in order.
pub type Drift { pub readonly syncs: List<Sync> } where syncs.size > 0

// The lines of two readings, of which neither is later in both times.
pub data Clash { first: Int, second: Int }

pub fn Drift.new(take syncs: List<Sync>) -> Drift {
  require syncs.size > 0

  syncs.sort_by_int(sync => sync.sensor_time.units)
  for at in 1..syncs.size {
    before = syncs[at - 1]
    after = syncs[at]
    if after.sensor_time <= before.sensor_time or after.trial_time <= before.trial_time {
      fail Clash { first: min(before.line, after.line), second: max(before.line, after.line) }
    }
  }

  Drift { syncs }
}

// Returns when the sensor's clock may have read this time.
pub fn Drift.place(self, time: Reading) -> Bounds {
  passed = @syncs.partition_point(sync => sync.sensor_time <= time)
  if passed == 0 { return Bounds { earliest: none, latest: @syncs[0].latest() } }

  before = @syncs[passed - 1]
  if before.sensor_time == time {
    return Bounds { earliest: before.earliest(), latest: before.latest() }
  }

  after = @syncs.get(passed) else return Bounds { earliest: before.earliest(), latest: none }

  // The offsets are limited before the time is added, since the sum could overflow otherwise.
  offsets = before.offsets().hull(after.offsets())
  Bounds {
    earliest: time + max(offsets.start, before.earliest() - time),
    latest: time + min(offsets.end, after.latest() - time),
  }
}

// Returns the lowest and the highest offset that any reading allows.
pub fn Drift.offsets(self) -> Span {
  var allowed = @syncs[0].offsets()
  for sync in @syncs { allowed = allowed.hull(sync.offsets()) }
  allowed
}

// Returns the time from the first reading to the last, on the trial's clock and errors aside.
pub fn Drift.period(self) -> Span {
  Span { start: @syncs[0].trial_time, end: @syncs[@syncs.size - 1].trial_time }
}
