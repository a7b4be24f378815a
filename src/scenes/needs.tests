// The command `needs`.
import server/scenarios { CommandResult, remove_file, run_command, write_file }
import ./samples { Sample, basic, with_trial }
import ./steps { expect_refusal, expect_when }

with scenarios

test "needs lists one moment's files, wherever they are" {
  with_trial(basic, () => {
    expect run_command("trim t").exit_code == 0
    write_file("t/moments.csv", "name,start,end\nvíctima,12,15\nstuck,45,46\n")
    thermal = "thermal/t1\nthermal/t2\n"
    expect run_command("needs t 1")
      == CommandResult { stdout: "lidar/cal\nlidar/s1\nlidar/d1\n" + thermal }

    remove_file("t/discard/lidar/d3")
    expect run_command("needs t 2") == CommandResult {
      exit_code: 1,
      stdout: "lidar/cal\ndiscard/lidar/s2\n" + thermal,
      stderr: "trimmer: lidar/d3 is needed, but it's missing\n",
    }

    // The first moment doesn't need that chunk.
    expect run_command("needs t 1")
      == CommandResult { stdout: "lidar/cal\nlidar/s1\nlidar/d1\n" + thermal }
  })
}

test "needs lists each calibration that a chain names, and no chunk a nanosecond away" {
  index = """
    file,kind,start,end,base,calibration
    cal1,calibration,-50,-50,,
    s1,snapshot,0,10,,cal1
    d1,delta,10,20,s1,
    cal2,calibration,21,21,,
    d2,delta,22,30,s1,cal2
    s2,snapshot,30.000000001,40,,cal2

    """
  sample = Sample { moments: "m,130,130\n", offsets: "cam,100\n", indexes: [("cam", index)] }
  with_trial(sample, () => {
    expect run_command("needs t 1")
      == CommandResult { stdout: "cam/cal1\ncam/s1\ncam/cal2\ncam/d2\n" }
    expect_refusal("there's no moment 2: they go from 1 to 1", ["needs t 2"])
    expect_when("t cam -0.5", "99.5 to 99.5 s")
  })
}

test "needs warns of a sensor that it had to leave out" {
  with_trial(basic, () => {
    remove_file("t/lidar/index.csv")
    expect run_command("needs t 1") == CommandResult {
      stdout: "thermal/t1\nthermal/t2\n",
      stderr: """
        trimmer: lidar has no index.csv, so it's left alone
        trimmer: clocks.csv lists lidar, but there's no such sensor

        """,
    }
  })
}

test "needs warns of an offset that misses the recording" {
  with_trial(basic, () => {
    write_file("t/clocks.csv", "sensor,offset\nlidar,100\nthermal,0\n")
    expect run_command("needs t 1") == CommandResult {
      exit_code: 1,
      stdout: "thermal/t1\nthermal/t2\n",
      stderr: "trimmer: lidar recorded nothing in any moment, so check its offset\n",
    }
  })
}

test "needs refuses a number that no moment has" {
  with_trial(basic, () => {
    number = each(Int.min_value(), 0, 2)
    expect_refusal("there's no moment {number}: they go from 1 to 1", ["needs t {number}"])
  })
}
