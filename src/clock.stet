// Times and stretches of time, on a sensor's clock or the trial's.
import csv

// Seconds, exact to the nanosecond.
pub type Seconds = Decimal(9)

// A time or an offset from a file. The range holds Unix times until 2096, and lets any two add up.
pub type InputSeconds = Seconds where -4_000_000_000 <= it <= 4_000_000_000

// A stretch of time that includes both of its ends, so it may be a single instant.
pub data Span { start: Seconds, end: Seconds } where start <= end

pub fn Span.overlaps(self, other: Span) -> Bool { @start <= other.end and other.start <= @end }

// Returns the shortest span that holds both.
pub fn Span.hull(self, other: Span) -> Span {
  Span { start: min(@start, other.start), end: max(@end, other.end) }
}

pub fn Span.including(self, time: Seconds) -> Span { @hull(Span { start: time, end: time }) }

pub fn Span.show(self) -> Text { "{show(@start)} to {show(@end)} s" }

// When something may have happened, with both ends included. An end that's none is open.
pub data Bounds { earliest: Seconds?, latest: Seconds? }

pub fn Bounds.touches(self, window: Span) -> Bool {
  (@earliest else window.end) <= window.end and window.start <= (@latest else window.start)
}

pub fn Bounds.show(self) -> Text {
  match (@earliest, @latest) {
    (some(start), some(end)) => Span { start, end }.show()
    (none, some(end)) => "up to {show(end)} s"
    (some(start), none) => "from {show(start)} s"
    (none, none) => "unknown"
  }
}

data Cell { time: InputSeconds }
Cell is csv.Csv

// Reads a time as a cell, since `Seconds.read` accepts forms that the files don't, such as 1e3.
pub fn parse(text: Str) -> InputSeconds? {
  var writer = csv.Writer.for_programs(',')
  writer.write_header<Cell>()
  writer.write_row([text])
  options = csv.RecordOptions { trim_cells: true }
  cells = csv.decode<Cell>(writer.take_text(), ',', options) catch _ { return none }
  cells.first()?.time
}

pub fn show(time: Seconds) -> Text { time.text().without_trailing_zeros() }
