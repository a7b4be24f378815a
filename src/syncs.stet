// The readings that were taken of each sensor's clock and the trial's together.
import csv
import ./clock { Reading }
import ./drift { Drift, Margin, Sync }
import ./offsets { Offsets }
import ./sheet { Mistake }

pub const file_name = "syncs.csv"

pub type Syncs { by_sensor: Map<Text, Drift> = Map() }

// A trial that has no syncs.csv has no readings.
pub fn Syncs.new() -> Syncs { Syncs {} }

data Row { sensor: Text, sensor_time: Reading, trial_time: Reading, error: Margin }
Row is csv.Csv

spec fn is_from(sensor: Str, sync: Sync, row: Row) -> Bool {
  sensor == row.sensor
    and sync.sensor_time == row.sensor_time
    and sync.trial_time == row.trial_time
    and sync.error == row.error
}

pub fn parse(text: Str, clocks: Offsets) -> Syncs {
  // Each row is a reading of its own sensor, and there are no others.
  claim if succeeds {
    sheet.was_read_to_end() and every csv.Reader.decode<Row>(_, _) returned row {
      result.of(row.sensor) is some(drift)
        and any sync in drift.syncs { is_from(row.sensor, sync, row) }
    }
  }

  claim if succeeds {
    every sensor, drift in result.by_sensor {
      every sync in drift.syncs {
        any csv.Reader.decode<Row>(_, _) returned row { is_from(sensor, sync, row) }
      }
    }
  }

  // No sensor has both readings and an offset.
  claim if succeeds {
    every sensor, _ in result.by_sensor { clocks.of(sensor) is none }
  }

  claim if succeeds { sheet.had_one_line_per_row() }

  source = sheet.Source(text)
  var listed = Map<Text, List<Sync>>(), rows = sheet.open<Row>(source)
  while rows.next() is some(row) {
    invariant every sensor, readings in listed { readings.size > 0 and clocks.of(sensor) is none }
    invariant every csv.Reader.decode<Row>(_, _) returned done {
      listed.has(done.sensor)
        and any sync in listed[done.sensor] { is_from(done.sensor, sync, done) }
    }

    invariant every sensor, readings in listed {
      every sync in readings {
        any csv.Reader.decode<Row>(_, _) returned done { is_from(sensor, sync, done) }
      }
    }

    if row.sensor.is_empty() { fail rows.mistake("a reading needs a sensor") }
    if clocks.of(row.sensor) is not none {
      fail rows.mistake("this sensor has an offset in {offsets.file_name} too, and can't have both")
    }

    listed.get_or_insert(row.sensor, []).push(Sync {
      sensor_time: row.sensor_time,
      trial_time: row.trial_time,
      error: row.error,
      line: rows.line(),
    })
  }

  Syncs { by_sensor: put_in_order(listed) }
}

spec fn has_same(drift: Drift, readings: [Sync]) -> Bool {
  (every sync in readings { drift.syncs.has(sync) })
    and every sync in drift.syncs { readings.has(sync) }
}

fn put_in_order(listed: Map<Text, List<Sync>>) -> Map<Text, Drift> {
  claim if succeeds {
    every sensor, _ in listed { result.has(sensor) }
  }

  claim if succeeds {
    every sensor, drift in result { listed.has(sensor) and has_same(drift, listed[sensor]) }
  }

  var by_sensor = Map<Text, Drift>()
  for sensor, readings in listed {
    by_sensor[sensor] = Drift(readings) catch clash {
      fail Mistake {
        line: clash.second,
        message: "of this reading and the one on line {clash.first}, neither is later in both times",
      }
    }
  }

  by_sensor
}

pub fn Syncs.of(self, sensor: Str) -> read Drift? { @by_sensor.get(sensor) }

pub fn Syncs.sensors(self) -> List<Text> { @by_sensor.keys() }
