// The moments that the operators marked.
import csv
import ./clock { InputSeconds, Span }
import ./sheet { Mistake }

pub const file_name = "moments.csv"

// The window is on the trial's clock. Two moments may have the same name.
pub data Mark { name: Text, window: Span }

data Row { name: Text?, start: InputSeconds, end: InputSeconds }
Row is csv.Csv

spec fn is_from(mark: Mark, row: Row) -> Bool {
  mark.window.start == row.start and mark.window.end == row.end
}

pub fn parse(text: Str) -> List<Mark> {
  claim if succeeds { result.size > 0 }

  // Each row's window is marked, and no other.
  claim if succeeds {
    sheet.was_read_to_end() and every csv.Reader.decode<Row>(_, _) returned row {
      any mark in result { is_from(mark, row) }
    }
  }

  claim if succeeds {
    every mark in result {
      any csv.Reader.decode<Row>(_, _) returned row { is_from(mark, row) }
    }
  }

  claim if succeeds { sheet.had_one_line_per_row() }

  source = sheet.Source(text)
  var marks = List<Mark>(), rows = sheet.open<Row>(source)
  while rows.next() is some(row) {
    if row.end < row.start { fail rows.mistake("it ends before it starts") }
    marks.push(Mark { name: row.name else "", window: Span { start: row.start, end: row.end } })
  }

  // It's likelier that the marks haven't been copied in yet than that the whole trial is worthless.
  if marks.is_empty() {
    fail Mistake { line: 1, message: "no moment is marked, so everything would be discarded" }
  }

  marks
}
