test "moments are read in order, and may be instants or have no name" {
  expect parse("name,start,end\n\"víctima, piso 2\",60,75.5\n,-3,-3\n") == [
    Mark { name: "víctima, piso 2", window: Span { start: 60, end: 75.5 } },
    Mark { name: "", window: Span { start: -3, end: -3 } },
  ]
}

test "a window that's backward or has no end is refused" {
  expect parse("name,start,end\na,1,2\nb,5,4\n") fails Mistake {
    line: 3,
    message: "it ends before it starts",
  }

  expect parse("name,start,end\na,1,\n") fails Mistake { line: 2, .. }
}

test "a list with no moments is refused" {
  expect parse("name,start,end\n,,\n") fails Mistake {
    line: 1,
    message: "no moment is marked, so everything would be discarded",
  }
}

test "a line of spaces is a blank row" {
  expect parse("name,start,end\na,1,2\n \n")
    == [Mark { name: "a", window: Span { start: 1, end: 2 } }]
}

test "several headings may be blank, but no two can have the same name" {
  expect parse("name,start,end,,\na,1,2,,\n").size == 1
  expect parse("name,start,end,{each("x,x", "x, x", " , ")}\na,1,2,,\n") fails Mistake {
    line: 1,
    message: "two columns have the same name",
  }
}

// What an operator might type as a name or a note. Only `whole` cells are valid by themselves.
table Cell | text: Str           | is_whole: Bool {
  empty    | ""                  | true
  word     | "stuck"             | true
  quoted   | `"stuck, 6"" step"` | true
  ditto    | `"`                 | false
  opening  | `"stuck`            | false
  closing  | `stuck"`            | false
}

data Line { name: Cell, note: Cell, is_blank: Bool }

// Each line that isn't blank marks the second that's its position.
fn check_lines(lines: [Line], ending: Str) {
  var text = "name,start,end,note", starts = List<InputSeconds>()
  for at, line in lines {
    text += ending
    if line.is_blank { continue }
    text += "{line.name.text},{at},{at},{line.note.text}"
    starts.push(InputSeconds(at))
  }

  is_valid = lines.all(line => line.is_blank or (line.name.is_whole and line.note.is_whole))
  marks = parse(text) catch _ {
    expect not is_valid or starts.is_empty()
    return
  }

  expect marks.map(mark => mark.window.start) == starts
}

// One stray quote gets a whole file refused, so this tries each short run of the lines.
test "if the moments are accepted, each line is blank or is a moment of its own" (
  lines: [Line; 12],
  has_cr: Bool,
) {
  for count in 1..=4 {
    for first in 0..=lines.size - count {
      check_lines(lines[first..first + count], if has_cr { "\r\n" } else { "\n" })
    }
  }
}
