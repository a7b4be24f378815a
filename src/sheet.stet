// Reads the rows of a CSV file, and says on which line it's wrong.
import csv

pub data Mistake { line: Int, message: Text }

// Calls `handle` with each row and its line number. Every field of `Row` needs a column, since a
// misspelled heading that passed for an empty column could cost a chunk its calibration.
pub fn each_row<Row: csv.Csv + Owned>(text: Str, handle: fn(Row, Int) fails Mistake) {
  {
    var reader = csv.named_reader(text, ',')
    reader.rename_columns(name => name.trim())
    for column in csv.column_names<Row>() {
      if not reader.names.has(column) {
        fail Mistake { line: 1, message: "there's no column named {column}" }
      }
    }

    while reader.next() {
      // A spreadsheet writes a blank row as commas.
      if reader.row.all(cell => cell.is_blank()) { continue }
      handle(reader.decode<Row>(csv.RecordOptions { trim_cells: true }), reader.line)
    }
  } catch e {
    fail match e {
      csv.ParseError(problem) => Mistake { line: problem.line, message: "{problem.kind.message()}" }
      csv.RecordError(problem) => Mistake { line: problem.line, message: describe(problem) }
      Mistake(mistake) => mistake
    }
  }
}

fn describe(problem: csv.RecordError) -> Text {
  hint = if problem.hint.is_empty() { "" } else { " ({problem.hint})" }
  "{problem.column} {problem.message}{hint}"
}
