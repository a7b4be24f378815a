// The words and tables of the preview.
import printf
import unicode
import ./clock
import ./sensor { Sensor, Tally, tally }
import ./trial { Trial }

pub fn amount(total: Tally) -> Text {
  "{total.chunks.with_noun("chunk", "chunks")} ({printf.format_size(total.bytes, :decimal)})"
}

// Counts the chunks that will be in the sensors' folders after a trim.
pub fn kept(sensors: [Sensor]) -> Tally {
  staying = tally(sensors, :keep)
  returning = tally(sensors, :bring_back)
  Tally { chunks: staying.chunks + returning.chunks, bytes: staying.bytes + returning.bytes }
}

fn totals_row(title: Str, offset: Str, sensors: [Sensor]) -> List<Text> {
  [title, offset, amount(kept(sensors)), amount(tally(sensors, :discard))]
}

fn totals(sensors: [Sensor]) -> Text {
  var rows: List<List<Text>> = [["Sensor", "Offset", "Keep", "Discard"]]
  for at, sensor in sensors {
    offset = if sensor.offset is some(known) { "{clock.show(known)} s" } else { "unknown" }
    rows.push(totals_row(sensor.name, offset, sensors[at..at + 1]))
  }

  rows.push(totals_row("Total", "", sensors))
  unicode.format_table(rows, [:left, :right])
}

pub fn preview(trial: Trial) -> Text { totals(trial.sensors) }
