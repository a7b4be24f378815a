fn drift_of(rows: [(InputSeconds, InputSeconds, Margin)]) -> Drift {
  var readings = List<Reading>()
  for at, (sensor_time, trial_time, error) in rows {
    readings.push(Reading { sensor_time, trial_time, error, line: at + 2 })
  }

  Drift(readings)
}

test "a time at, between, before or after the readings is placed" {
  cam = drift_of([(200, 103, 0.5), (100, 0, 1)])
  expect cam.place(99.999999999).show() == "up to 1 s"
  expect cam.place(100).show() == "-1 to 1 s"
  expect cam.place(150).show() == "49 to 53.5 s"
  expect cam.place(200).show() == "102.5 to 103.5 s"
  expect cam.place(200.000000001).show() == "from 102.5 s"
  expect cam.offsets().show() == "-101 to -96.5 s"
}

test "one reading only places its own time, and bounds the others on one side" {
  cam = drift_of([(5, 7, 0)])
  expect cam.place(4).show() == "up to 7 s"
  expect cam.place(5).show() == "7 to 7 s"
  expect cam.place(6).show() == "from 7 s"
  expect cam.offsets().show() == "2 to 2 s"
}

test "a clock that jumps is placed between the two neighboring readings" {
  lidar = drift_of([(1200, 200, 0), (0, 0, 0), (1100, 100, 0)])
  expect lidar.place(20).show() == "0 to 20 s"
  expect lidar.place(1040).show() == "40 to 100 s"
  expect lidar.place(1150).show() == "150 to 150 s"
}

test "a rough reading isn't narrowed by its exact neighbors" {
  cam = drift_of([(0, 0, 0), (10, 10, 100), (20, 20, 0)])
  expect cam.place(9).show() == "0 to 109 s"
  expect cam.place(10).show() == "-90 to 110 s"
  expect cam.place(11).show() == "-89 to 20 s"
}

test "two readings clash unless one is later in both times" {
  clashing: (InputSeconds, InputSeconds, Margin) =
    each((10, 10, 0), (10, 11, 0), (11, 10, 0), (11, 9, 50), (9, 11, 0))
  expect drift_of([(10, 10, 0), (0, 0, 0), clashing]) fails Clash { first: 2, second: 4 }
}

test "the largest times and errors don't overflow" {
  late = drift_of([(-4_000_000_000, 3_999_999_999, 86_400), (4_000_000_000, 4_000_000_000, 86_400)])
  expect late.place(3_999_999_999).show() == "3999913599 to 4000086400 s"
  expect late.offsets().show() == "-86400 to 8000086399 s"

  early = drift_of([(-4_000_000_000, -4_000_000_000, 86_400), (4_000_000_000, -3_999_999_999, 0)])
  expect early.place(-3_999_999_999).show() == "-4000086400 to -3999999999 s"
}

test "a guess that's beyond the largest time doesn't overflow" {
  all_time = Span { start: -4_000_000_000, end: 4_000_000_000 }
  late = drift_of([(-4_000_000_000, 4_000_000_000, 86_400)])
  expect late.likely_touches(-4_000_000_000, 4_000_000_000, all_time)
  expect not late.likely_touches(4_000_000_000, 4_000_000_000, all_time)

  early = drift_of([(4_000_000_000, -4_000_000_000, 86_400)])
  expect early.likely_touches(-4_000_000_000, 4_000_000_000, all_time)
  expect not early.likely_touches(-4_000_000_000, -4_000_000_000, all_time)
}
