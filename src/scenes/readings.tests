// Sensors whose clocks are known by the readings in syncs.csv.
import server/scenarios { CommandResult, run_command, write_file }
import ./samples { Sample, abc_by_readings, discard_by_hand, drifting, with_trial }
import ./steps { expect_when }

with scenarios

test "a trim keeps each chunk whose span touches a window" {
  with_trial(drifting, () => {
    write_file("t/clocks.csv", "sensor,offset\ncam,\nimu,0\n")
    write_file("t/moments.csv", "name,start,end\na,52,53\n")
    write_file(
      "t/imu/index.csv",
      "file,kind,start,end,base,calibration\n0,snapshot,0,50,,\n1,snapshot,50,100,,\n",
    )
    for file in ["0", "1"] { write_file("t/imu/{file}", "x\n") }
    expect run_command("trim t -w 20") == CommandResult {
      stdout: """
        Moment  Window      Needs
        1 a     52 to 53 s  5 chunks (10 B)

                  -1 s         103.5 s
        Moments  |          1         |
        cam      |.......+####........|
        imu      |.........###########|
        # in a moment  + needed to read those  . not needed  ! needed, but missing

        Sensor  Kept stretches
        cam     140 to 155 s on its own clock
        imu     50 to 100 s

        Sensor           Offset  Keep             Discard
        cam     -101 to -96.5 s  4 chunks (8 B)   4 chunks (8 B)
        imu                 0 s  1 chunk (2 B)    1 chunk (2 B)
        Total                    5 chunks (10 B)  5 chunks (10 B)

        Discarded 5 chunks (10 B).
        To free 10 B, delete t/discard.

        """,
    }

    expect drifting.chunks_in("cam") == "cal 2 3 4"
    expect drifting.chunks_in("discard/cam") == "0 1 5 6"
  })
}

test "needs and when follow a clock that jumps" {
  index = """
    file,kind,start,end,base,calibration
    0,snapshot,0,20,,
    1,snapshot,20,40,,
    2,snapshot,1040,1100,,
    3,snapshot,1100,1150,,
    4,delta,1150,1200,3,

    """
  jumping = Sample {
    moments: "a,30,31\n",
    readings: "lidar,1200,200,0\nlidar,0,0,0\nlidar,1100,100,0\n",
    indexes: [("lidar", index)],
  }

  with_trial(jumping, () => {
    discard_by_hand("lidar/1")
    expect run_command("needs t 1") == CommandResult { stdout: "discard/lidar/1\n" }
    expect_when("t lidar 1040", "40 to 100 s")
  })
}

const check_readings = "trimmer: no moment lies between cam's readings, so check them\n"

fn check_times(moment: Int) -> Text {
  "trimmer: no sensor is known to have recorded moment {moment}, so check its times\n"
}

test "moments that all lie outside the readings keep the open ends, and are reported" {
  with_trial(drifting, () => {
    write_file("t/moments.csv", "name,start,end\na,-20,-19\nb,119,120\n")
    stdout = """
      Moment  Window        Needs
      1 a     -20 to -19 s  2 chunks (4 B)
      2 b     119 to 120 s  2 chunks (4 B)

                -20 s          120 s
      Moments  |1                  2|
      cam      |###..............###|
      # in a moment  + needed to read those  . not needed  ! needed, but missing

      Sensor  Kept stretches
      cam     90 to 100 s on its own clock
              200 to 210 s on its own clock

      Sensor           Offset  Keep            Discard
      cam     -101 to -96.5 s  3 chunks (6 B)  5 chunks (10 B)
      Total                    3 chunks (6 B)  5 chunks (10 B)

      """
    warned = CommandResult {
      exit_code: 1,
      stdout,
      stderr: check_readings + check_times(1) + check_times(2),
    }

    expect run_command("preview t -w 20") == warned
    expect run_command("needs t 2") == CommandResult {
      exit_code: 1,
      stdout: "cam/cal\ncam/6\n",
      stderr: check_readings + check_times(2),
    }

    expect run_command("trim t -w 20") == CommandResult {
      ..warned,
      stdout: stdout
        + "\nDiscarded 5 chunks (10 B).\nDon't delete t/discard until you've checked the warnings.\n",
    }

    expect_when("t cam 150", "49 to 53.5 s")
  })
}

test "any window that touches the readings' own times is enough, but not their errors" {
  with_trial(drifting, () => {
    (window, stderr) = each(
      ("-5,0", ""),
      ("103,110", ""),
      ("-5,110", ""),
      ("-5,-0.000000001", check_readings),
      ("103.000000001,110", check_readings),
    )
    write_file("t/moments.csv", "name,start,end\na,-20,-19\nb,{window}\n")
    expect run_command("needs t 1").stderr == stderr + check_times(1)
  })
}

test "an open end doesn't hide a mistyped moment, but its chunk is still kept" {
  with_trial(abc_by_readings("cam,0,0,0\ncam,29,29,0\n", "m,1,2\nn,1200,1300\n"), () => {
    expect run_command("trim t -w 20") == CommandResult {
      exit_code: 1,
      stdout: """
        Moment  Window          Needs
        1 m     1 to 2 s        1 chunk (2 B)
        2 n     1200 to 1300 s  1 chunk (2 B)

                  0 s           1300 s
        Moments  |1                 2=|
        cam      |####################|
        # in a moment  + needed to read those  . not needed  ! needed, but missing

        Sensor  Kept stretches
        cam     0 to 10 s on its own clock
                20 to 30 s on its own clock

        Sensor    Offset  Keep            Discard
        cam     0 to 0 s  2 chunks (4 B)  1 chunk (2 B)
        Total             2 chunks (4 B)  1 chunk (2 B)

        Discarded 1 chunk (2 B).
        Don't delete t/discard until you've checked the warnings.

        """,
      stderr: check_times(2),
    }
  })
}

test "a moment counts as recorded as far as the outer readings' offsets reach" {
  moments = "m,115,116\nlate,132.5,140\nearly,90,99.499999999\n,132.500000001,140\n,90,99.5\n"
  with_trial(abc_by_readings("cam,1,101,0.5\ncam,29,131,0.5\n", moments), () => {
    expect run_command("needs t 2") == CommandResult { stdout: "cam/c\n" }
    expect run_command("needs t 3")
      == CommandResult { exit_code: 1, stdout: "cam/a\n", stderr: check_times(3) }
    expect run_command("needs t 4")
      == CommandResult { exit_code: 1, stdout: "cam/c\n", stderr: check_times(4) }
    expect run_command("needs t 5") == CommandResult { stdout: "cam/a\n" }
  })
}
