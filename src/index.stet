// A sensor's index: the chunks that it wrote, and what each one needs in order to be read.
import csv
import ./clock { InputSeconds, Span }
import ./sheet { Mistake }

pub const file_name = "index.csv"

pub type Kind = snapshot | delta | calibration

// `start` and `end` are on the sensor's clock. `base` and `calibration` are positions in the index.
pub data Chunk {
  file: Text,
  kind: Kind,
  start: InputSeconds,
  end: InputSeconds,
  base: Size?,
  calibration: Size?,
} where start <= end

pub fn Chunk.span(self) -> Span { Span { start: @start, end: @end } }

pub fn Chunk.shifted(self, offset: InputSeconds) -> Span {
  Span { start: @start + offset, end: @end + offset }
}

pub type Index { pub readonly chunks: List<Chunk> = [], positions: Map<Text, Size> = Map() }
  // No file is listed twice.
  claim every at, chunk in @chunks { @positions.get(chunk.file) == at }
  claim every file, at in @positions { at < @chunks.size and @chunks[at].file == file }
  claim every at, chunk in @chunks { is_linked(@chunks, at, chunk) }

// Only a delta has a base, which is an earlier snapshot or delta, so each chain ends at a snapshot.
pub spec fn is_linked(chunks: [Chunk], at: Int, chunk: Chunk) -> Bool {
  (chunk.base is not none) == (chunk.kind == :delta)
    and (if chunk.base is some(base) {
      base < at <= chunks.size and chunks[base].kind != :calibration
    })
    and (if chunk.calibration is some(used) {
      used < at <= chunks.size and chunks[used].kind == :calibration
    })
}

data Row {
  file: Text,
  kind: Kind,
  start: InputSeconds,
  end: InputSeconds,
  base: Text?,
  calibration: Text?,
}

Row is csv.Csv

table Refusal     | message: Str {
  bad_name        | "the file has to be the name of a chunk in this folder"
  listed_twice    | "this file is already listed"
  backward        | "it ends before it starts"
  no_base         | "a delta needs a base"
  needless_base   | "only a delta has a base"
  bad_base        | "its base isn't a snapshot or a delta on an earlier line"
  bad_calibration | "its calibration isn't a calibration on an earlier line"
}

fn is_chunk_name(name: Str) -> Bool {
  not (name is "" | "." | ".." or name == file_name or name.has('/'))
}

fn Index.find_base(self, name: Str) -> Size {
  at = @positions.get(name) else fail Refusal.bad_base
  if @chunks[at].kind == :calibration { fail Refusal.bad_base }
  at
}

fn Index.find_calibration(self, name: Str) -> Size {
  at = @positions.get(name) else fail Refusal.bad_calibration
  if @chunks[at].kind != :calibration { fail Refusal.bad_calibration }
  at
}

// Whether a link leads to the file that a row's cell names, or to none if the cell is empty.
spec fn leads_to(chunks: [Chunk], link: Size?, name: Text?) -> Bool {
  if link is some(at) { at < chunks.size and name == chunks[at].file } else { name is none }
}

spec fn is_from(chunks: [Chunk], chunk: Chunk, row: Row) -> Bool {
  chunk.file == row.file
    and chunk.kind == row.kind
    and chunk.start == row.start
    and chunk.end == row.end
    and leads_to(chunks, chunk.base, row.base)
    and leads_to(chunks, chunk.calibration, row.calibration)
}

fn Index.add(edit self, row: Row) {
  claim if succeeds {
    @chunks.last() is some(chunk)
      and @chunks == old @chunks + [chunk]
      and is_from(@chunks, chunk, row)
  }

  if not is_chunk_name(row.file) { fail Refusal.bad_name }
  if @positions.has(row.file) { fail Refusal.listed_twice }
  if row.end < row.start { fail Refusal.backward }
  if row.kind == :delta and row.base is none { fail Refusal.no_base }
  if row.kind != :delta and row.base is not none { fail Refusal.needless_base }

  base: Size? = if row.base is some(name) { @find_base(name) } else { none }
  calibration: Size? = if row.calibration is some(name) { @find_calibration(name) } else { none }
  @positions[row.file] = @chunks.size
  @chunks.push(Chunk {
    file: row.file,
    kind: row.kind,
    start: row.start,
    end: row.end,
    base,
    calibration,
  })
}

pub fn Index.lists(self, file: Str) -> Bool { @positions.has(file) }

pub fn parse(text: Str) -> Index {
  // Each row is a chunk, with the times and the links that the row names, and there are no others.
  claim if succeeds {
    sheet.was_read_to_end() and every csv.Reader.decode<Row>(_, _) returned row {
      any chunk in result.chunks { is_from(result.chunks, chunk, row) }
    }
  }

  claim if succeeds {
    every chunk in result.chunks {
      any csv.Reader.decode<Row>(_, _) returned row { is_from(result.chunks, chunk, row) }
    }
  }

  claim if succeeds { sheet.had_one_line_per_row() }

  // A full disk can cut a row where what's left is valid, as it is just before the calibration.
  if not text.ends_with("\n") {
    fail Mistake {
      line: text.count("\n") + 1,
      message: "it may be cut short, so check this row and then end the line",
    }
  }

  source = sheet.Source(text)
  var index = Index {}, rows = sheet.open<Row>(source)
  while rows.next() is some(row) {
    index.add(row) catch refusal { fail rows.mistake(refusal.message) }
  }

  index
}
