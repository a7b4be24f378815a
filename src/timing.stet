// What's known of a sensor's clock, and so when its times may have been on the trial's.
import ./clock { Bounds, Reading }

pub type Timing = unknown | offset(Reading)

// Returns when the sensor's clock may have read this time.
pub fn Timing.place(self, time: Reading) -> Bounds {
  match self {
    :unknown => Bounds { earliest: none, latest: none }
    :offset(offset) => Bounds { earliest: time + offset, latest: time + offset }
  }
}

pub fn of(offset: Reading?) -> Timing {
  if offset is some(known) { :offset(known) } else { :unknown }
}
