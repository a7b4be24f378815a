// The readings that were taken of each sensor's clock and the trial's together.
import csv
import ./clock { InputSeconds }
import ./drift { Drift, Margin, Reading }
import ./offsets { Offsets }
import ./sheet { Mistake }

pub const file_name = "syncs.csv"

pub type Readings { by_sensor: Map<Text, Drift> = Map() }

// A trial that has no syncs.csv has no readings.
pub fn Readings.new() -> Readings { Readings {} }

data Row { sensor: Text, sensor_time: InputSeconds, trial_time: InputSeconds, error: Margin }
Row is csv.Csv

spec fn is_from(sensor: Str, reading: Reading, row: Row) -> Bool {
  sensor == row.sensor
    and reading.sensor_time == row.sensor_time
    and reading.trial_time == row.trial_time
    and reading.error == row.error
}

pub fn parse(text: Str, known_offsets: Offsets) -> Readings {
  // Each row is a reading of its own sensor, and there are no others.
  claim if succeeds {
    sheet.was_read_to_end() and every csv.Reader.decode<Row>(_, _) returned row {
      result.of(row.sensor) is some(drift)
        and any reading in drift.readings { is_from(row.sensor, reading, row) }
    }
  }

  claim if succeeds {
    every sensor, drift in result.by_sensor {
      every reading in drift.readings {
        any csv.Reader.decode<Row>(_, _) returned row { is_from(sensor, reading, row) }
      }
    }
  }

  // No sensor has both readings and an offset.
  claim if succeeds {
    every sensor, _ in result.by_sensor { known_offsets.of(sensor) is none }
  }

  claim if succeeds { sheet.had_one_line_per_row() }

  source = sheet.Source(text)
  var listed = Map<Text, List<Reading>>(), rows = sheet.open<Row>(source)
  while rows.next() is some(row) {
    invariant every sensor, readings in listed {
      readings.size > 0 and known_offsets.of(sensor) is none
    }

    invariant every csv.Reader.decode<Row>(_, _) returned done {
      listed.has(done.sensor)
        and any reading in listed[done.sensor] { is_from(done.sensor, reading, done) }
    }

    invariant every sensor, readings in listed {
      every reading in readings {
        any csv.Reader.decode<Row>(_, _) returned done { is_from(sensor, reading, done) }
      }
    }

    if row.sensor.is_empty() { fail rows.mistake("a reading needs a sensor") }
    if known_offsets.of(row.sensor) is not none {
      fail rows.mistake("this sensor has an offset in {offsets.file_name} too, and can't have both")
    }

    listed.get_or_insert(row.sensor, []).push(Reading {
      sensor_time: row.sensor_time,
      trial_time: row.trial_time,
      error: row.error,
      line: rows.line(),
    })
  }

  Readings { by_sensor: put_in_order(listed) }
}

spec fn has_same(drift: Drift, readings: [Reading]) -> Bool {
  (every reading in readings { drift.readings.has(reading) })
    and every reading in drift.readings { readings.has(reading) }
}

fn put_in_order(listed: Map<Text, List<Reading>>) -> Map<Text, Drift> {
  claim if succeeds {
    every sensor, _ in listed { result.has(sensor) }
  }

  claim if succeeds {
    every sensor, drift in result { listed.has(sensor) and has_same(drift, listed[sensor]) }
  }

  var by_sensor = Map<Text, Drift>()
  for sensor, readings in listed {
    by_sensor[sensor] = Drift(readings) catch clash {
      fail Mistake {
        line: clash.second,
        message: "of this reading and the one on line {clash.first}, neither is later in both times",
      }
    }
  }

  by_sensor
}

pub fn Readings.of(self, sensor: Str) -> read Drift? { @by_sensor.get(sensor) }

pub fn Readings.sensors(self) -> List<Text> { @by_sensor.keys() }
