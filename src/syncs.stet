// The readings that were taken of each sensor's clock and the trial's together.
import csv
import ./clock { Reading }
import ./drift { Drift, Margin, Sync }
import ./offsets { Offsets }
import ./sheet { Mistake }

pub const file_name = "syncs.csv"

pub type Syncs { by_sensor: Map<Text, Drift> = Map() }

// A trial that has no syncs.csv has no readings.
pub fn Syncs.new() -> Syncs { Syncs {} }

data Row { sensor: Text, sensor_time: Reading, trial_time: Reading, error: Margin }
Row is csv.Csv

pub fn parse(text: Str, clocks: Offsets) -> Syncs {
  source = sheet.Source(text)
  var listed = Map<Text, List<Sync>>(), rows = sheet.open<Row>(source)
  while rows.next() is some(row) {
    if row.sensor.is_empty() { fail rows.mistake("a reading needs a sensor") }
    if clocks.of(row.sensor) is not none {
      fail rows.mistake("this sensor has an offset in {offsets.file_name} too, and can't have both")
    }

    listed.get_or_insert(row.sensor, []).push(Sync {
      sensor_time: row.sensor_time,
      trial_time: row.trial_time,
      error: row.error,
      line: rows.line(),
    })
  }

  var by_sensor = Map<Text, Drift>()
  for sensor, readings in listed {
    by_sensor[sensor] = Drift(readings) catch clash {
      fail Mistake {
        line: clash.second,
        message: "of this reading and the one on line {clash.first}, neither is later in both times",
      }
    }
  }

  Syncs { by_sensor }
}

pub fn Syncs.of(self, sensor: Str) -> read Drift? { @by_sensor.get(sensor) }

pub fn Syncs.sensors(self) -> List<Text> { @by_sensor.keys() }
