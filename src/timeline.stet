// Draws a trial on the trial's clock, and lists the stretches that are kept.
//
// Calibrations are left out, since one that was made weeks earlier would squash the whole trial
// into a column.
import unicode
import ./clock { Bounds, Seconds, Span }
import ./moments { Mark }
import ./sensor { Sensor }

pub type Width = Int where 1 <= it <= 65_535  // A terminal reports its width in 16 bits.

// Where a column has several chunks, it shows the one that's lowest in this table.
table Shade  | symbol: Ascii | meaning: Str {
  blank      | ' '           | "not recorded"
  unneeded   | '.'           | "not needed"
  supporting | '+'           | "needed to read those"
  marked     | '#'           | "in a moment"
  missing    | '!'           | "needed, but missing"
}

// A chunk as it's drawn, on the trial's clock.
data Piece { bounds: Bounds, shade: Shade }

// Returns the positions of the sensor's snapshots and deltas, or nothing if its clock is unknown.
fn shown_chunks(sensor: Sensor) -> List<Size> {
  if sensor.timing is :unknown { return [] }

  var shown = List<Size>()
  for at, chunk in sensor.index.chunks {
    if chunk.kind != :calibration { shown.push(at) }
  }

  shown
}

fn pieces_of(sensor: Sensor) -> List<Piece> {
  shown_chunks(sensor).map(at => Piece { bounds: sensor.bounds[at], shade: shade_of(sensor, at) })
}

fn shade_of(sensor: Sensor, at: Size) -> Shade {
  if sensor.action(at) == :report_missing { return :missing }
  match sensor.fates[at] {
    :marked => :marked
    :supporting => :supporting
    :unneeded => :unneeded
    :unknown_clock => panic("a sensor with an unknown clock isn't drawn")
  }
}

data Scale { extent: Span, width: Width }

// Returns the first and last columns of a span inside the extent. A span gets at least one.
fn Scale.columns(self, span: Span) -> (Int, Int) {
  origin = i128(@extent.start.units)
  length = i128(@extent.end.units) - origin
  if length == 0 { return (0, @width - 1) }

  first = min(Int((i128(span.start.units) - origin) * @width / length), @width - 1)
  after_last = Int(((i128(span.end.units) - origin) * @width + length - 1) / length)
  (first, max(after_last - 1, first))
}

// An open end runs to the edge.
fn Scale.closed(self, bounds: Bounds) -> Span {
  Span { start: bounds.earliest else @extent.start, end: bounds.latest else @extent.end }
}

fn Scale.axis(self) -> Text {
  start = "{clock.show(@extent.start)} s"
  end = " {clock.show(@extent.end)} s"
  start + end.pad_start(max(@width - start.size, 0))
}

fn Scale.sensor_row(self, pieces: [Piece]) -> Text {
  var shades = List.filled(@width, Shade.blank)
  for piece in pieces {
    (first, last) = @columns(@closed(piece.bounds))
    for edit shade in shades[first..last + 1] {
      if Int(piece.shade) > Int(shade) { shade = piece.shade }
    }
  }

  var row = ""
  for shade in shades { row.push(shade.symbol) }
  row
}

// Each window is a run of =, which starts with the moment's number if there's room.
fn Scale.moments_row(self, marks: [Mark]) -> Text {
  var row = List.filled(@width, u8(' '))
  for mark in marks {
    (first, last) = @columns(mark.window)
    for edit cell in row[first..last + 1] { cell = '=' }
  }

  for at, mark in marks {
    label = "{at + 1}"
    (first, _) = @columns(mark.window)
    end = first + label.size
    if end > row.size or row[max(first - 1, 0)..min(end + 1, row.size)].any(c => c.is_digit()) {
      continue
    }

    for i, digit in label.bytes { row[first + i] = digit }
  }

  row.utf8_lossy()
}

fn legend() -> Text {
  shades: [Shade] = [:marked, :supporting, :unneeded, :missing]
  shades.map(shade => "{Char(shade.symbol)} {shade.meaning}").join("  ")
}

pub fn draw(marks: [Mark], sensors: [Sensor], width: Width) -> Text {
  require marks.size > 0

  recordings = sensors.map(sensor => pieces_of(sensor))
  var extent = marks[0].window
  for mark in marks { extent = extent.hull(mark.window) }
  for pieces in recordings {
    for piece in pieces {
      if piece.bounds.earliest is some(time) { extent = extent.including(time) }
      if piece.bounds.latest is some(time) { extent = extent.including(time) }
    }
  }

  scale = Scale { extent, width }
  var rows: List<List<Text>> = [
    ["", " {scale.axis()}"],
    ["Moments", "|{scale.moments_row(marks)}|"],
  ]
  for at, sensor in sensors {
    row = if sensor.timing is :unknown {
      "all kept, since its clock offset is unknown"
    } else {
      "|{scale.sensor_row(recordings[at])}|"
    }

    rows.push([sensor.name, row])
  }

  unicode.format_table(rows, []) + legend() + "\n"
}

// A chunk as it counts toward a stretch. It's dropped if it's unneeded or missing.
data Segment { span: Span, is_dropped: Bool }

// Returns the segments by their start. Only an offset gives exact times on the trial's clock, so a
// sensor that has readings stays on its own.
fn segments_of(sensor: Sensor) -> List<Segment> {
  var segments = shown_chunks(sensor).map(at => {
    chunk = sensor.index.chunks[at]
    Segment {
      span: if sensor.timing is :offset(known) { chunk.shifted(known) } else { chunk.span() },
      is_dropped: shade_of(sensor, at) is :unneeded | :missing,
    }
  })

  // Kept chunks win a tie, or a dropped one would seem to have recorded the pause before them.
  segments.sort_by(segment => (segment.span.start.units, segment.is_dropped))
  segments
}

// A stretch runs on until a time that only a dropped chunk recorded. It doesn't end at a pause in
// the recording, since many sensors have one after every chunk. It's on the trial's clock, unless
// the sensor has readings.
pub fn kept_stretches(sensor: Sensor) -> List<Span> {
  // Chunks may overlap, so the dropped one that ends last isn't always the latest to start.
  var stretches = List<Span>(), dropped_until: Seconds? = none
  for segment in segments_of(sensor) {
    if segment.is_dropped {
      dropped_until = max(dropped_until else segment.span.end, segment.span.end)
      continue
    }

    if edit stretches.last() is some(last)
        and (last.overlaps(segment.span) or (dropped_until else last.end) <= last.end) {
      last = last.hull(segment.span)
    } else {
      stretches.push(segment.span)
    }
  }

  stretches
}
