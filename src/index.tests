import tasks

const header = "file,kind,start,end,base,calibration\n"
const chain = header + "cal,calibration,0,0,,\ns,snapshot,0,1.5,,cal\nd,delta,1.5,3,s,\n"

fn mistake_in(text: Str) -> Text {
  _ = parse(text) catch e { return "{e.line}: {e.message}" }
  "none"
}

test "a chunk is linked to its base and its calibration" {
  expect parse(chain).chunks == [
    Chunk { file: "cal", kind: :calibration, start: 0, end: 0, base: none, calibration: none },
    Chunk { file: "s", kind: :snapshot, start: 0, end: 1.5, base: none, calibration: 0 },
    Chunk { file: "d", kind: :delta, start: 1.5, end: 3, base: 1, calibration: none },
  ]
  expect parse(chain).lists("d") and not parse(chain).lists("e")
}

test "a spreadsheet's marks, spaces, blank rows and extra columns are accepted" {
  text = "\u{feff}note, file, kind, start, end, base, calibration\r\n,,,,,,\r\nñ, s, snapshot, 1, 2, , \r\n"
  expect parse(text).chunks
    == [Chunk { file: "s", kind: :snapshot, start: 1, end: 2, base: none, calibration: none }]
}

const blank_rows: List<Text> = ["", " ", "\t  ", ",,,,,", " , ,\t,,, ", `"","","","","",""`]

test "a blank row changes nothing but the numbers of later lines" {
  var lines = chain.lines().map(line => Text(line))
  lines.insert(each(1..=lines.size), each(blank_rows))
  ending = each("\n", "\r\n")
  expect parse(lines.join(ending) + ending).chunks == parse(chain).chunks
  expect mistake_in(lines.join(ending) + "{ending}e,delta,3,4,,\n") == "6: a delta needs a base"
}

test "an index has to end with a line break, even after a whole row or a blank one" {
  cut_short = "it may be cut short, so check this row and then end the line"
  expect mistake_in(chain.trim_suffix("\n") + each("", "\r")) == "4: {cut_short}"
  expect mistake_in(chain + each(blank_rows[1..])) == "5: {cut_short}"
  expect mistake_in("") == "1: {cut_short}"
}

test "a Unix time is exact to the nanosecond" {
  index = parse(header + "s,snapshot,1799330000.000000001,1799330001,,\n")
  expect index.chunks[0].start.units == 1_799_330_000_000_000_001
}

test "a broken chain is refused" {
  expect mistake_in(chain + "e,delta,3,4,,\n") == "5: a delta needs a base"
  expect mistake_in(chain + "e,snapshot,3,4,d,\n") == "5: only a delta has a base"
  expect mistake_in(chain + "e,delta,3,4,{each("lost", "cal", "e", "f")},\nf,snapshot,4,5,,\n")
    == "5: its base isn't a snapshot or a delta on an earlier line"
  expect mistake_in(chain + "e,delta,3,4,d,{each("lost", "s", "e")}\n")
    == "5: its calibration isn't a calibration on an earlier line"
}

test "a name is one file of the sensor's folder, and is listed once" {
  expect mistake_in(header + "{each("../x", "/x", "a/b", ".", "..", "index.csv")},snapshot,0,1,,\n")
    == "2: the file has to be the name of a chunk in this folder"
  expect mistake_in(chain + "s,snapshot,3,4,,\n") == "5: this file is already listed"
}

test "a mistake in a heading or a cell is refused" {
  expect mistake_in("\n") == "1: there's no column named file"
  expect mistake_in("file,kind,start,end,base,calib\n") == "1: there's no column named calibration"
  expect mistake_in(header + "s,snapshot,2,1,,\n") == "2: it ends before it starts"
  expect mistake_in(header + "s,snapshot,0,1\n")
    == "2: a row has a different number of cells than the header"
  expect mistake_in(header + "s,full,0,1,,\n")
    == "2: kind must be one of the allowed values (snapshot, delta, calibration)"
  expect mistake_in(header + "s,snapshot,{each("x", "1e3", "0.0000000001")},1,,\n")
    == "2: start must be a number with at most 9 decimal places"
  expect mistake_in(header + "s,snapshot,0,4000000001,,\n")
    == "2: end must be -4000000000 to 4000000000"
}

test "a damaged index is read or refused, without a panic or a hang" (position: u8, byte: Ascii?) {
  var damaged = copy chain.bytes
  at = Int(position) % damaged.size
  if byte is some(new) { damaged[at] = new } else { damaged.truncate(at) }
  limits = tasks.Limits { cpu: :total(1s), memory: 1 << 28 }
  expect tasks.isolated(limits: limits, () => mistake_in(damaged.utf8_lossy()).size) succeeds
}
