// Times and stretches of time, on a sensor's clock or the trial's.

// Seconds, exact to the nanosecond.
pub type Seconds = Decimal(9)

// A time or an offset from a file. The range holds Unix times until 2096, and lets any two add up.
pub type Reading = Seconds where -4_000_000_000 <= it <= 4_000_000_000

// A stretch of time that includes both of its ends, so it may be a single instant.
pub data Span { start: Seconds, end: Seconds } where start <= end

pub fn Span.overlaps(self, other: Span) -> Bool { @start <= other.end and other.start <= @end }

// Returns the shortest span that holds both.
pub fn Span.hull(self, other: Span) -> Span {
  Span { start: min(@start, other.start), end: max(@end, other.end) }
}

pub fn Span.show(self) -> Text { "{show(@start)} to {show(@end)} s" }

pub fn show(time: Seconds) -> Text { time.text().without_trailing_zeros() }
