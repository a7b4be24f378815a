fn parse_rows(rows: Str, offset_rows: Str = "") -> Readings {
  parse(
    "sensor,sensor_time,trial_time,error\n{rows}",
    offsets.parse("sensor,offset\n{offset_rows}"),
  )
}

test "the rows may come in any order, and each sensor gets its own" {
  readings = parse_rows("cam,200,103,0.5\nlidar,150,0,86400\n,,,\n cam , 100 ,0,0")
  expect readings.sensors() == ["cam", "lidar"] and readings.of("Cam") is none
  expect readings.of("cam")?.readings == [
    Reading { sensor_time: 100, trial_time: 0, error: 0, line: 5 },
    Reading { sensor_time: 200, trial_time: 103, error: 0.5, line: 2 },
  ]
}

test "a file may have no readings, but needs each heading" {
  expect parse_rows("").sensors().is_empty()
  expect parse("sensor,sensor_time,trial_time\n", offsets.parse("sensor,offset\n")) fails Mistake {
    line: 1,
    message: "there's no column named error",
  }
}

test "a reading needs all four cells, and an error from 0 to a day" {
  row = each(
    ",1,1,1",
    " ,1,1,1",
    "cam,,1,1",
    "cam,1,,1",
    "cam,1,1,",
    "cam,1,1",
    "cam,1,1,-0.000000001",
    "cam,1,1,86400.000000001",
    "cam,4000000001,1,1",
  )
  expect parse_rows("cam,0,0,0\n{row}\n") fails Mistake { line: 3, .. }
}

test "a sensor with readings can't have an offset, but may have an empty cell" {
  rows = "imu,0,0,0\ncam,100,0,1\ncam,50,-50,1\n"
  expect parse_rows(rows, "cam,\nlidar,0\n").sensors() == ["imu", "cam"]
  expect parse_rows(rows, "cam,0\n") fails Mistake {
    line: 3,
    message: "this sensor has an offset in clocks.csv too, and can't have both",
  }
}

test "readings that clash are refused, with both of their lines" {
  expect parse_rows("cam,100,0,1\nimu,0,0,0\n\ncam,40,103,0.5\ncam,300,300,0\n") fails Mistake {
    line: 5,
    message: "of this reading and the one on line 2, neither is later in both times",
  }
}

type Second = Int where 0 <= it <= 5
data Taken { is_cam: Bool, sensor_time: Second, trial_time: Second }

fn Taken.clashes_with(self, other: Taken) -> Bool {
  @is_cam == other.is_cam
    and (@sensor_time - other.sensor_time) * (@trial_time - other.trial_time) <= 0
}

fn check_order(taken: [Taken]) {
  var rows = "", lines_at_fault = List<Int>()
  for at, row in taken {
    rows += "{if row.is_cam { "cam" } else { "imu" }},{row.sensor_time},{row.trial_time},9\n"

    // Each row clashes with itself.
    if taken.count(other => row.clashes_with(other)) > 1 { lines_at_fault.push(at + 2) }
  }

  _ = parse_rows(rows) catch mistake {
    expect lines_at_fault.has(mistake.line)
    return
  }

  expect lines_at_fault.is_empty()
}

// One clash gets a whole file refused, so this tries each short run of the rows.
test "a file is refused just if two readings clash, and on the line of one" (taken: [Taken; 12]) {
  for count in 2..=5 {
    for first in 0..=taken.size - count { check_order(taken[first..first + count]) }
  }
}
