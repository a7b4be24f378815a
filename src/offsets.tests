import ./sheet { Mistake }

test "an empty cell or a missing row is an unknown offset, and zero isn't" {
  offsets = parse("sensor,offset\nlidar,-2.5\nimu,0\nthermal,\ngas, \n")
  expect offsets.of("lidar") == -2.5 and offsets.of("imu") == 0
  expect offsets.of(each("thermal", "gas", "camera", "Lidar")) is none
  expect offsets.sensors() == ["lidar", "imu", "thermal", "gas"]
}

test "a second row for a sensor is refused" {
  expect parse("sensor,offset\nlidar,{each("", "1")}\nlidar,2\n") fails Mistake {
    line: 3,
    message: "this sensor is already listed",
  }
}

test "an offset that isn't a number is refused" {
  expect parse("sensor,offset\nlidar,2s\n") fails Mistake { line: 2, .. }
}
