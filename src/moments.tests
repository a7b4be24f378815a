test "moments are read in order, and may be instants or have no name" {
  expect parse("name,start,end\n\"víctima, piso 2\",60,75.5\n,-3,-3\n") == [
    Mark { name: "víctima, piso 2", window: Span { start: 60, end: 75.5 } },
    Mark { name: "", window: Span { start: -3, end: -3 } },
  ]
}

test "a window that's backward or has no end is refused" {
  expect parse("name,start,end\na,1,2\nb,5,4\n") fails Mistake {
    line: 3,
    message: "it ends before it starts",
  }

  expect parse("name,start,end\na,1,\n") fails Mistake { line: 2, .. }
}

test "a list with no moments is refused" {
  expect parse("name,start,end\n,,\n") fails Mistake {
    line: 1,
    message: "no moment is marked, so everything would be discarded",
  }
}

test "a line of spaces is a blank row" {
  expect parse("name,start,end\na,1,2\n \n")
    == [Mark { name: "a", window: Span { start: 1, end: 2 } }]
}
