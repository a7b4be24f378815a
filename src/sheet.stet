// Reads the rows of a CSV file, and says on which line it's wrong.
import csv

pub data Mistake { line: Int, message: Text }

pub type Sheet<Row: csv.Csv + Owned> { reader: csv.Reader }

// A file's text, with each line of spaces emptied. The reader skips an empty line, but it would
// refuse one of spaces as a row with too few cells.
pub type Source { text: Text }

pub fn Source.new(text: Str) -> Source {
  Source { text: text.split('\n').map(line => if line.is_blank() { "" } else { line }).join("\n") }
}

spec fn is_one_line(cells: [Text]) -> Bool {
  every cell in cells { not cell.has('\n') }
}

// Whether no row that was read, even the headings or a blank one, took in the line after it.
pub spec fn had_one_line_per_row() -> Bool {
  (every csv.named_reader(_, _, _) returned reader { is_one_line(reader.names) })
    and every csv.Reader.next(reader) returned has_row { not has_row or is_one_line(reader.row) }
}

// Every field of `Row` needs a column, since a misspelled heading that passed for an empty column
// could cost a chunk its calibration.
pub fn open<Row: csv.Csv + Owned>(source: Source) -> Sheet<Row> {
  claim if succeeds { had_one_line_per_row() }

  var reader = csv.named_reader(source.text, ',') catch e { fail malformed(e) }
  check_one_line(reader.names, reader.line)  // Trimming a heading could hide its line break.
  reader.rename_columns(name => name.trim()) catch e { fail malformed(e) }
  for column in csv.column_names<Row>() {
    if not reader.names.has(column) {
      fail Mistake { line: 1, message: "there's no column named {column}" }
    }
  }

  Sheet { reader }
}

pub spec fn was_read_to_end() -> Bool { last csv.Reader.next returned false }

// Returns the next row, or none at the end of the file.
pub fn Sheet.next(edit self) -> Row? {
  // Only a blank row is skipped.
  claim if succeeds {
    every csv.Reader.next(reader) returned has_row {
      not has_row
        or (every cell in reader.row { cell.is_blank() })
        or (result is not none and identical(reader, @reader))
    }
  }

  claim if succeeds and result is none { was_read_to_end() }
  claim if succeeds { had_one_line_per_row() }

  // The result is the one row that was decoded.
  claim every csv.Reader.decode<Row>(_, _) returned row {
    succeeds and result is some(found) and identical(found, row)
  }

  claim if succeeds and result is some(found) {
    any csv.Reader.decode<Row>(_, _) returned row { identical(found, row) }
  }

  while (@reader.next() catch e { fail malformed(e) }) {
    check_one_line(@reader.row, @reader.line)

    // A spreadsheet writes a blank row as commas.
    if @reader.row.all(cell => cell.is_blank()) { continue }
    return @reader.decode<Row>(csv.RecordOptions { trim_cells: true }) catch e {
      fail Mistake { line: e.line, message: describe(e) }
    }
  }

  none
}

// Returns the line of the latest row.
pub fn Sheet.line(self) -> Int { @reader.line }

// Returns a mistake on the line of the latest row.
pub fn Sheet.mistake(self, message: Str) -> Mistake { Mistake { line: @reader.line, message } }

// CSV allows a line break in a quoted cell, but then two ditto marks swallow the rows between them.
fn check_one_line(cells: [Text], line: Int) {
  if cells.any(cell => cell.has('\n')) {
    fail Mistake { line, message: "a cell runs over several lines, so check this row's quotes" }
  }
}

fn malformed(problem: csv.ParseError) -> Mistake {
  Mistake { line: problem.line, message: "{problem.kind.message()}" }
}

fn describe(problem: csv.RecordError) -> Text {
  hint = if problem.hint.is_empty() { "" } else { " ({problem.hint})" }
  "{problem.column} {problem.message}{hint}"
}
