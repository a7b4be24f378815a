// What to add to each sensor's clock to get the trial's.
import csv
import ./clock { Reading }
import ./sheet

pub const file_name = "clocks.csv"

pub type Offsets { by_sensor: Map<Text, Reading?> }

data Row { sensor: Text, offset: Reading? }
Row is csv.Csv

pub fn parse(text: Str) -> Offsets {
  var by_sensor = Map<Text, Reading?>(), rows = sheet.open<Row>(text)
  while rows.next() is some(row) {
    if by_sensor.has(row.sensor) { fail rows.mistake("this sensor is already listed") }
    by_sensor[row.sensor] = row.offset
  }

  Offsets { by_sensor }
}

// An offset is unknown if its cell is empty, or if the sensor has no row.
pub fn Offsets.of(self, sensor: Str) -> Reading? { try @by_sensor.get(sensor) }

pub fn Offsets.sensors(self) -> List<Text> { @by_sensor.keys() }
