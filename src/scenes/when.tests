// The command `when`.
import server/scenarios { remove_file, write_file }
import ./samples { basic, drifting, lidar_index, sync_headings, thermal_index, with_trial }
import ./steps { expect_refusal, expect_when, symbolic_link }

with scenarios

test "when adds a sensor's offset, if it has one" {
  with_trial(basic, () => {
    expect_when("t lidar 112.5", "12.5 to 12.5 s")
    expect_when("t lidar -.5", "-100.5 to -100.5 s")
    expect_when("t thermal 3", "unknown")
  })
}

test "when goes by a sensor's readings" {
  with_trial(drifting, () => {
    expect_when("t cam 150", "49 to 53.5 s")
    expect_when("t cam -5", "up to 1 s")
    expect_when("t cam 201", "from 102.5 s")
  })
}

test "when ignores the moments, the chunks and the indexes' rows, and warns of nothing" {
  with_trial(basic, () => {
    if each(false, true) { remove_file("t/moments.csv") } else { write_file("t/moments.csv", "?") }

    write_file("t/clocks.csv", "sensor,offset\nlidar,-100\ntermal,0\n")
    write_file("t/lidar/index.csv", lidar_index + "d4,del")
    write_file("t/discard/lidar/d2", "from another trial")
    write_file("t/photos/a.jpg", "")
    expect_when("t lidar 100", "0 to 0 s")
    expect basic.chunks_in("lidar") == "cal s1 d1 d2 s2 d3"
  })
}

test "when refuses a sensor that the trial doesn't have" {
  with_trial(basic, () => {
    write_file("t/clocks.csv", "sensor,offset\ntermal,0\n")
    write_file("t/photos/a.jpg", "")
    write_file("t/discard/index.csv", thermal_index)
    symbolic_link("lidar", "t/latest")
    name = each("termal", "Lidar", "photos", "discard", "latest", "lidar/", "..", "clocks.csv")
    expect_refusal("t: there's no sensor named {name}", ["when t {name} 1"])
  })
}

test "when refuses a bad time, or a mistake in clocks.csv" {
  with_trial(basic, () => {
    expect_refusal(
      "TIME has to be in seconds, with up to nine decimals, and within 4,000,000,000 of zero",
      ["when t lidar {each("1:30", "1e3", "0.0000000001", "-4000000000.5")}"],
    )
    write_file("t/clocks.csv", "sensor,offset\nlidar,0\nthermal,\nthermal,\n")
    expect_refusal("t/clocks.csv:4: this sensor is already listed", ["when t lidar 1"])
  })
}

test "when refuses a mistake in syncs.csv, even in another sensor's readings" {
  with_trial(drifting, () => {
    write_file("t/syncs.csv", sync_headings + "cam,100,0,1\nimu,1,1,0\nimu,1,1,0\n")
    expect_refusal(
      "t/syncs.csv:4: of this reading and the one on line 3, neither is later in both times",
      ["when t cam 100"],
    )
  })
}
