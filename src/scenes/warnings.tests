// The warnings, and what they do to the exit code and the advice to delete. Those about unlisted
// files, a clock's readings and `--sensor` are tested with those subjects.
import file_details
import system
import server/scenarios {
  CommandResult, main_host, read_file, remove_file, run_command, write_file,
}
import ./samples {
  Sample, abc, abc_by_readings, basic, discard_by_hand, first_preview, one_cam, sync_headings,
  three_sensors, with_trial,
}
import ./steps { expect_when, symbolic_link, trim_and_mark_again }

with scenarios

test "a folder or a clock that isn't a sensor's is pointed out" {
  with_trial(basic, () => {
    write_file("t/photos/a.jpg", "")
    write_file("t/clocks.csv", "sensor,offset\nlidar,-100\ntermal,0\n")
    result = run_command("preview t")
    expect result.exit_code == 0
    expect result.stderr.lines() == [
      "trimmer: photos has no index.csv, so it's left alone",
      "trimmer: clocks.csv lists termal, but there's no such sensor",
    ]
  })
}

test "a folder that's named like the discard folder, and has no index, gets no warning" {
  with_trial(abc, () => {
    write_file("t/Discard/a.jpg", "")
    expect run_command("needs t 1") == CommandResult { stdout: "cam/b\n" }
  })
}

test "a mistyped sensor in clocks.csv leaves the exit code alone" {
  with_trial(abc_by_readings("", "m,12,13\n"), () => {
    write_file("t/clocks.csv", "sensor,offset\ncam,0\nsonar,5\n")
    expect run_command("needs t 1") == CommandResult {
      stdout: "cam/b\n",
      stderr: "trimmer: clocks.csv lists sonar, but there's no such sensor\n",
    }
  })
}

// Has an ordinary user run the commands. The system can only tell who's writing their `own` files.
fn run_as_owner_of(own: [Text]) {
  operator = 1000
  main_host().run_function(() => {
    for path in own { file_details.chown(system.any_path(path), operator, none) }
  })

  main_host().edit_disk(disk => { disk.user = operator })
}

fn cannot_tell(file: Str) -> Text {
  "trimmer: can't tell whether {file} is still being written, "
    + "so check that the recording has ended\n"
}

test "an index that may still be open gets a warning, and the usual advice" {
  with_trial(one_cam, () => {
    run_as_owner_of(["t/moments.csv", "t/clocks.csv"])
    result = run_command("trim t")
    expect result.stderr == cannot_tell("cam/index.csv")
    expect result.exit_code == 0 and result.stdout.ends_with("To free 4 B, delete t/discard.\n")
  })
}

const sheets: List<Text> = [
  "moments.csv", "clocks.csv", "syncs.csv", "cam/index.csv", "lidar/index.csv", "thermal/index.csv",
]

test "whichever CSV files can't be checked, one warning names one, and nothing else changes" (
  choices: List<u8>,
) {
  unchecked = choices.map(choice => sheets[Int(choice) % sheets.size])
  warnings: List<Text> = if unchecked.is_empty() {
    [""]
  } else {
    unchecked.map(file => cannot_tell(file))
  }

  with_trial(three_sensors, () => {
    // After this trim, each command gives the same answer every time.
    expect run_command("trim t").exit_code == 0
    commands = ["preview t", "needs t 1", "trim t --sensor lidar", "trim t"]
    usual = commands.map(command => run_command(command).stdout)

    run_as_owner_of(sheets.filter(file => not unchecked.has(file)).map(file => "t/{file}"))
    for at, command in commands {
      result = run_command(command)
      expect warnings.has(result.stderr)
      expect result.exit_code == 0 and result.stdout == usual[at]
    }

    expect_when("t cam 5", "5 to 5 s")
  })
}

test "readings of a sensor that isn't there are reported, and don't change the plan" {
  with_trial(basic, () => {
    write_file("t/syncs.csv", sync_headings + "termal,0,100,0\ntermal,9,109,0\n")
    expect run_command("preview t -w 30") == CommandResult {
      exit_code: 1,
      stdout: first_preview,
      stderr: "trimmer: syncs.csv lists termal, but there's no such sensor\n",
    }
  })
}

test "a mistyped sensor in syncs.csv holds back the advice to delete" {
  with_trial(abc_by_readings("cam,0,0,0\nCam,10,14,0\ncam,30,30,0\n", "m,12,13\n"), () => {
    expect run_command("trim t -w 20") == CommandResult {
      exit_code: 1,
      stdout: """
        Moment  Window      Needs
        1 m     12 to 13 s  1 chunk (2 B)

                  0 s             30 s
        Moments  |        1           |
        cam      |......########......|
        # in a moment  + needed to read those  . not needed  ! needed, but missing

        Sensor  Kept stretches
        cam     10 to 20 s on its own clock

        Sensor    Offset  Keep           Discard
        cam     0 to 0 s  1 chunk (2 B)  2 chunks (4 B)
        Total             1 chunk (2 B)  2 chunks (4 B)

        Discarded 2 chunks (4 B).
        Don't delete t/discard until you've checked the warnings.

        """,
      stderr: "trimmer: syncs.csv lists Cam, but there's no such sensor\n",
    }
  })
}

test "a reading for anything but a sensor gets exit code 1 from every command that plans" {
  with_trial(three_sensors, () => {
    write_file("t/photos/a.jpg", "")
    symbolic_link("lidar", "t/latest")
    name = each("sonar", "Lidar", "lidar/", "photos", "discard", "latest", "clocks.csv")
    write_file("t/syncs.csv", sync_headings + "lidar,1000,0,0\n{name},1030,31,0\nlidar,1060,60,0\n")
    for command in [
      "needs t 1",
      "preview t",
      "preview t --sensor cam",
      "trim t --sensor cam",
      "trim t --sensor lidar",
      "trim t",
    ] {
      result = run_command(command)
      expect result.exit_code == 1
      expect result.stderr.lines() == [
        "trimmer: latest is a link, so it's left alone",
        "trimmer: photos has no index.csv, so it's left alone",
        "trimmer: syncs.csv lists {name}, but there's no such sensor",
      ]
      expect command.starts_with("trim")
        == result.stdout.ends_with("Don't delete t/discard until you've checked the warnings.\n")
    }

    expect_when("t lidar 1000", "0 to 0 s")
  })
}

test "a needed chunk that's gone is reported, and the rest is trimmed" {
  with_trial(basic, () => {
    trim_and_mark_again()
    remove_file("t/discard/lidar/s2")
    for command in ["preview t", "trim t"] {
      result = run_command(command)
      expect result.exit_code == 1
      expect result.stderr == "trimmer: lidar/s2 is needed, but it's missing\n"
      expect result.stdout.lines()[1]
        == "1 víctima  45 to 46 s  5 chunks (9 B)  lidar is missing 1 chunk"
    }

    expect basic.chunks_in("lidar") == "cal d3"
  })
}

test "a preview names each gap in a moment, and draws the chunk that's missing" {
  cam = """
    file,kind,start,end,base,calibration
    a,snapshot,0,10,,
    b,delta,10,20,a,
    c,snapshot,20,30,,

    """
  sample = Sample {
    moments: "m,12,13\nn,22,23\n",
    offsets: "cam,0\nimu,20\n",
    indexes: [("cam", cam), ("imu", "file,kind,start,end,base,calibration\na,snapshot,0,10,,\n")],
  }

  with_trial(sample, () => {
    remove_file("t/cam/a")
    expect run_command("preview t -w 30") == CommandResult {
      exit_code: 1,
      stdout: """
        Moment  Window      Needs
        1 m     12 to 13 s  2 chunks (2 B)  cam is missing 1 chunk, imu recorded nothing
        2 n     22 to 23 s  2 chunks (4 B)

                  0 s                       30 s
        Moments  |            1         2       |
        cam      |!!!!!!!!!!####################|
        imu      |                    ##########|
        # in a moment  + needed to read those  . not needed  ! needed, but missing

        Sensor  Kept stretches
        cam     10 to 30 s
        imu     20 to 30 s

        Sensor  Offset  Keep            Discard
        cam        0 s  2 chunks (4 B)  0 chunks (0 B)
        imu       20 s  1 chunk (2 B)   0 chunks (0 B)
        Total           3 chunks (6 B)  0 chunks (0 B)

        """,
      stderr: "trimmer: cam/a is needed, but it's missing\n",
    }
  })
}

test "a needed chunk that's empty is reported, and is otherwise kept as usual" {
  with_trial(one_cam, () => {
    write_file("t/moments.csv", "name,start,end\na,1,2\nb,21,22\n")
    write_file("t/cam/2", "")
    expect run_command("trim t -w 20") == CommandResult {
      exit_code: 1,
      stdout: """
        Moment  Window      Needs
        1 a     1 to 2 s    2 chunks (4 B)
        2 b     21 to 22 s  2 chunks (2 B)

                  0 s             30 s
        Moments  |1=            2     |
        cam      |#######......#######|
        # in a moment  + needed to read those  . not needed  ! needed, but missing

        Sensor  Kept stretches
        cam     0 to 10 s
                20 to 30 s

        Sensor  Offset  Keep            Discard
        cam        0 s  3 chunks (4 B)  1 chunk (2 B)
        Total           3 chunks (4 B)  1 chunk (2 B)

        Discarded 1 chunk (2 B).
        Don't delete t/discard until you've checked the warnings.

        """,
      stderr: "trimmer: cam/2 is needed, but it's empty\n",
    }

    // The first moment doesn't need that chunk.
    expect run_command("needs t 1") == CommandResult { stdout: "cam/cal\ncam/0\n" }
  })
}

test "a needed chunk that's empty in the discard folder is listed, and comes back" {
  with_trial(one_cam, () => {
    remove_file("t/cam/cal")
    write_file("t/discard/cam/cal", "")
    stderr = "trimmer: cam/cal is needed, but it's empty\n"
    expect run_command("needs t 1")
      == CommandResult { exit_code: 1, stdout: "discard/cam/cal\ncam/2\n", stderr }

    result = run_command("trim t")
    expect result.exit_code == 1 and result.stderr == stderr
    expect result.stdout.ends_with(
      "Brought back 1 chunk (0 B).\nDon't delete t/discard until you've checked the warnings.\n"
    )
    expect read_file("t/cam/cal") == ""
  })
}

test "an empty chunk that isn't needed is discarded without a word" {
  with_trial(one_cam, () => {
    write_file("t/cam/1", "")
    result = run_command("trim t")
    expect result.exit_code == 0 and result.stderr == ""
    expect result.stdout.ends_with("""
      Total           2 chunks (4 B)  2 chunks (2 B)

      Discarded 2 chunks (2 B).
      To free 2 B, delete t/discard.

      """)
    expect read_file("t/discard/cam/1") == ""
  })
}

test "an offset or a moment that misses the recording is reported" {
  with_trial(basic, () => {
    write_file("t/clocks.csv", "sensor,offset\nlidar,100\nthermal,0\n")
    write_file("t/moments.csv", "name,start,end\nvíctima,12,15\ntypo,1200,1500\n")
    result = run_command("preview t")
    expect result.exit_code == 1
    expect result.stderr.lines() == [
      "trimmer: lidar recorded nothing in any moment, so check its offset",
      "trimmer: no sensor is known to have recorded moment 2, so check its times",
    ]
    expect result.stdout.lines()[1]
      == "1 víctima  12 to 15 s      2 chunks (4 B)  lidar recorded nothing"
  })
}

test "a calibration in a moment is kept, but doesn't count as a recording" {
  with_trial(basic, () => {
    write_file("t/moments.csv", "name,start,end\nsetup,-11,-9\n")
    result = run_command("trim t")
    expect result.exit_code == 1
    expect result.stderr.lines() == [
      "trimmer: lidar recorded nothing in any moment, so check its offset",
      "trimmer: no sensor is known to have recorded moment 1, so check its times",
    ]
    expect result.stdout.lines()[1]
      == "1 setup  -11 to -9 s  3 chunks (7 B)  lidar recorded nothing"
    expect result.stdout.contains("Kept stretches\nlidar    none\nthermal  all\n")
    expect basic.chunks_in("lidar") == "cal"
  })
}

test "a trim that has doubts doesn't say to delete the discard folder" {
  with_trial(basic, () => {
    write_file("t/clocks.csv", "sensor,offset\nlidar,100\n")
    result = run_command("trim t")
    expect result.exit_code == 1
    expect result.stdout.ends_with(
      "Discarded 6 chunks (13 B).\nDon't delete t/discard until you've checked the warnings.\n"
    )
  })
}

test "every kind of warning at once comes in a fixed order" {
  with_trial(three_sensors, () => {
    write_file("t/moments.csv", "name,start,end\nvictim,32,35\ntypo,1200,1300\n")
    write_file("t/clocks.csv", "sensor,offset\nsonar,0\ncam,0\nthermal,0\n")
    write_file("t/syncs.csv", sync_headings + "radar,0,0,0\nlidar,1000,100,0\nlidar,1060,160,0\n")
    write_file("t/archive/a.jpg", "")
    symbolic_link("lidar", "t/latest")
    write_file("t/discard/notes.txt", "mine")
    write_file("t/discard/lidar/9.bin", "x\n")
    write_file("t/cam/notes.txt", "mine")
    remove_file("t/cam/3.bin")
    write_file("t/cam/2.bin", "")
    discard_by_hand("cam/2.bin")
    run_as_owner_of(["t/thermal/index.csv"])

    result = run_command("{each("preview", "trim")} t --sensor lidar")
    expect result.exit_code == 1
    expect result.stderr.lines().map(line => Text(line.trim_prefix("trimmer: "))) == [
      "archive has no index.csv, so it's left alone",
      "latest is a link, so it's left alone",
      "can't tell whether lidar/index.csv is still being written, so check that the recording has ended",
      "clocks.csv lists sonar, but there's no such sensor",
      "syncs.csv lists radar, but there's no such sensor",
      "discard/lidar holds 1 file (2 B) that no index accounts for",
      "discard holds 1 file (4 B) that no index accounts for",
      "cam has 1 file not in its index (notes.txt), so check that the index is complete",
      "discard/cam holds 1 chunk to keep, so trim cam before you delete it",
      "cam/2.bin is needed, but it's empty",
      "cam/3.bin is needed, but it's missing",
      "lidar recorded nothing in any moment, so check its offset",
      "no moment lies between lidar's readings, so check them",
      "thermal recorded nothing in any moment, so check its offset",
      "no sensor is known to have recorded moment 2, so check its times",
    ]
  })
}
