import ./drift { Drift, Margin, Reading }
import ./index

// Two chains that share a calibration, and then a third after the sensor was calibrated again.
fn lidar() -> Index {
  index.parse("""
    file,kind,start,end,base,calibration
    cal1,calibration,-50,-50,,
    s1,snapshot,0,10,,cal1
    d1,delta,10,20,s1,
    d2,delta,20,25,d1,
    s2,snapshot,30,40,,cal1
    d3,delta,40,50,s2,
    cal2,calibration,51,51,,
    d4,delta,52,60,s2,cal2

    """) catch e {
    panic("line {e.line} is valid")
  }
}

fn fates_of(sensor: Index, timing: Timing, windows: [Span]) -> List<Fate> {
  decide(sensor, timing, timing.bounds_of_all(sensor.chunks), windows)
}

fn kept(timing: Timing, windows: [Span]) -> Text {
  sensor = lidar()
  var names = List<Text>()
  for at, fate in fates_of(sensor, timing, windows) {
    if fate.is_kept() { names.push(sensor.chunks[at].file) }
  }

  names.join(" ")
}

test "a delta keeps its chain and its snapshot's calibration" {
  expect fates_of(lidar(), :offset(0), [Span { start: 21, end: 22 }])
    == [:supporting, :supporting, :supporting, :marked, :unneeded, :unneeded, :unneeded, :unneeded]
}

test "a chain may skip chunks, and use two calibrations" {
  expect kept(:offset(0), [Span { start: 55, end: 55 }]) == "cal1 s2 cal2 d4"
}

test "the offset is added to the sensor's clock" {
  expect kept(:offset(100), [Span { start: 105, end: 106 }]) == "cal1 s1"
  expect kept(:offset(-30), [Span { start: 5, end: 6 }]) == "cal1 s2"
}

test "a chunk that shares one instant with a window is kept, and one a nanosecond away isn't" {
  expect kept(:offset(0), [Span { start: 25, end: 30 }]) == "cal1 s1 d1 d2 s2"
  expect kept(:offset(0), [Span { start: 25.000000001, end: 29.999999999 }]) == ""
}

test "windows may overlap, and come in any order" {
  windows = [Span { start: 41, end: 45 }, Span { start: 1, end: 2 }, Span { start: 35, end: 42 }]
  expect kept(:offset(0), windows) == "cal1 s1 s2 d3"
}

test "a sensor with an unknown offset keeps everything" {
  expect kept(:unknown, []) == "cal1 s1 d1 d2 s2 d3 cal2 d4"
}

test "the largest times and offsets add up" {
  sensor =
    index.parse("file,kind,start,end,base,calibration\ns,snapshot,-4000000000,4000000000,,\n")
  expect fates_of(sensor, :offset(each(-4_000_000_000, 4_000_000_000)), [Span { start: 0, end: 0 }])
    == [:marked]
}

type Small = Int where 0 <= it <= 3

// One second of a sensor's clock: how long it really takes, and whether a reading is taken as it
// begins. That reading is `slip` late, and its error is `slack` more than that.
data Tick { takes: Small, is_read: Bool, slip: Small, slack: Small }

// This knows the true times, and nothing of how spans are found. The clock may stall or race, but
// it doesn't stray and return, since its rate only changes at a reading.
test "whatever the clock's rate, a window keeps each chunk that really holds part of it" (
  ticks: [Tick; 12],
) {
  var rows = "file,kind,start,end,base,calibration\n", readings = List<Reading>()
  var true_times: List<Int> = [0], takes = ticks[0].takes
  for at, tick in ticks {
    noted = InputSeconds(true_times[at] + tick.slip)
    if tick.is_read and readings.all(reading => reading.trial_time < noted) {
      error = Margin(tick.slip + tick.slack)
      readings.push(Reading { sensor_time: InputSeconds(at), trial_time: noted, error, line: at })
      takes = tick.takes
    }

    rows += "c{at},snapshot,{at},{at + 1},,\n"
    true_times.push(true_times[at] + takes)
  }

  timing: Timing = if readings.is_empty() { :unknown } else { :readings(Drift(readings)) }
  for at in 0..ticks.size {
    for second in true_times[at]..=true_times[at + 1] {
      window = Span { start: Seconds(second), end: Seconds(second) }
      expect fates_of(index.parse(rows), timing, [window])[at].is_kept()
    }
  }
}
