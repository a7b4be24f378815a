// What to add to each sensor's clock to get the trial's.
import csv
import ./clock { InputSeconds }
import ./sheet

pub const file_name = "clocks.csv"

pub type Offsets { by_sensor: Map<Text, InputSeconds?> }

data Row { sensor: Text, offset: InputSeconds? }
Row is csv.Csv

pub fn parse(text: Str) -> Offsets {
  // Each sensor gets its own row's offset, and one that has no row gets none.
  claim if succeeds {
    sheet.was_read_to_end()
      and every csv.Reader.decode<Row>(_, _) returned row { result.of(row.sensor) == row.offset }
  }

  claim if succeeds {
    every name: Text {
      result.of(name) is none
        or any csv.Reader.decode<Row>(_, _) returned row { row.sensor == name }
    }
  }

  claim if succeeds { sheet.had_one_line_per_row() }

  source = sheet.Source(text)
  var by_sensor = Map<Text, InputSeconds?>(), rows = sheet.open<Row>(source)
  while rows.next() is some(row) {
    invariant every csv.Reader.decode<Row>(_, _) returned done {
      by_sensor.has(done.sensor) and by_sensor[done.sensor] == done.offset
    }

    if by_sensor.has(row.sensor) { fail rows.mistake("this sensor is already listed") }
    by_sensor[row.sensor] = row.offset
  }

  Offsets { by_sensor }
}

// An offset is unknown if its cell is empty, or if the sensor has no row.
pub fn Offsets.of(self, sensor: Str) -> InputSeconds? { try @by_sensor.get(sensor) }

pub fn Offsets.sensors(self) -> List<Text> { @by_sensor.keys() }
