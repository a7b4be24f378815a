// Previews and trims with `--sensor`.
import io
import server/scenarios { CommandResult, main_host, remove_file, run_command, write_file }
import ./samples { basic, long_cam_index, three_sensors, with_trial }
import ./steps { expect_at_home, expect_refusal, hard_link, mark_what_cam_discarded, symbolic_link }

with scenarios

const lidar_preview = """
  Moment    Window      Needs
  1 victim  32 to 35 s  2 chunks (4 B)

            0 s                       60 s
  Moments  |                1=            |
  lidar    |..........+++++######.........|
  # in a moment  + needed to read those  . not needed  ! needed, but missing

  Sensor  Kept stretches
  lidar   1020 to 1040 s on its own clock

  Sensor             Offset  Keep            Discard
  lidar   -1000 to -998.5 s  2 chunks (4 B)  4 chunks (8 B)
  Total                      2 chunks (4 B)  4 chunks (8 B)

  """

test "sensors are previewed and trimmed one at a time, whatever is known of their clocks" {
  with_trial(three_sensors, () => {
    expect run_command("preview t --sensor lidar -w 30") == CommandResult { stdout: lidar_preview }
    expect_at_home(cam: "0 1 2 3 4 5 6 7", lidar: "0 1 2 3 4 5")

    expect run_command("trim t --sensor lidar -w 30") == CommandResult {
      stdout: lidar_preview + "\nDiscarded 4 chunks (8 B).\nTo free 8 B, delete t/discard.\n",
    }

    expect_at_home(cam: "0 1 2 3 4 5 6 7", lidar: "2 3")

    expect run_command("trim t --sensor cam -w 30") == CommandResult {
      stdout: """
        Moment    Window      Needs
        1 victim  32 to 35 s  2 chunks (4 B)

                  0 s                       80 s
        Moments  |            1=                |
        cam      |.......++++####...............|
        # in a moment  + needed to read those  . not needed  ! needed, but missing

        Sensor  Kept stretches
        cam     20 to 40 s

        Sensor  Offset  Keep            Discard
        cam        0 s  2 chunks (4 B)  6 chunks (12 B)
        Total           2 chunks (4 B)  6 chunks (12 B)

        Discarded 6 chunks (12 B).
        To free 20 B, delete t/discard.

        """,
    }

    expect run_command("trim t --sensor thermal -w 30") == CommandResult {
      stdout: """
        Moment    Window      Needs
        1 victim  32 to 35 s  2 chunks (4 B)

                  32 s                      35 s
        Moments  |1=============================|
        thermal  all kept, since its clock offset is unknown
        # in a moment  + needed to read those  . not needed  ! needed, but missing

        Sensor   Kept stretches
        thermal  all

        Sensor    Offset  Keep            Discard
        thermal  unknown  2 chunks (4 B)  0 chunks (0 B)
        Total             2 chunks (4 B)  0 chunks (0 B)

        Discarded 0 chunks (0 B).
        To free 20 B, delete t/discard.

        """,
    }

    expect_at_home(cam: "2 3", lidar: "2 3")
    expect three_sensors.chunks_in("discard/cam") == "0 1 4 5 6 7"
      and three_sensors.chunks_in("discard/lidar") == "0 1 4 5"
  })
}

test "a trim of one sensor brings back its needed chunks" {
  with_trial(three_sensors, () => {
    mark_what_cam_discarded()
    expect run_command("trim t --sensor cam -w 30") == CommandResult {
      stdout: """
        Moment    Window      Needs
        1 victim  32 to 35 s  2 chunks (4 B)
        2 stuck   72 to 75 s  2 chunks (4 B)

                  0 s                       80 s
        Moments  |            1=             2= |
        cam      |.......++++####.......++++####|
        # in a moment  + needed to read those  . not needed  ! needed, but missing

        Sensor  Kept stretches
        cam     20 to 40 s
                60 to 80 s

        Sensor  Offset  Keep            Discard
        cam        0 s  4 chunks (8 B)  3 chunks (6 B)
        Total           4 chunks (8 B)  3 chunks (6 B)
        Don't delete the discard folder before the trim: it holds 2 chunks (4 B) to keep.

        Discarded 3 chunks (6 B).
        Brought back 2 chunks (4 B).
        To free 8 B, delete t/discard.

        """,
    }

    expect_at_home(cam: "2 3 6 7", lidar: "0 1 2 3 4 5")
  })
}

test "a trim of one sensor still warns about the others" {
  with_trial(three_sensors, () => {
    remove_file("t/cam/2.bin")
    expect run_command("trim t --sensor lidar -w 30") == CommandResult {
      exit_code: 1,
      stdout: lidar_preview
        + "\nDiscarded 4 chunks (8 B).\nDon't delete t/discard until you've checked the warnings.\n",
      stderr: "trimmer: cam/2.bin is needed, but it's missing\n",
    }

    expect_at_home(cam: "0 1 3 4 5 6 7", lidar: "2 3")
  })
}

test "the discard folder isn't safe to delete while it holds what another sensor needs" {
  with_trial(three_sensors, () => {
    mark_what_cam_discarded()
    stderr = "trimmer: discard/cam holds 2 chunks to keep, so trim cam before you delete it\n"
    preview = run_command("preview t --sensor lidar")
    expect preview.exit_code == 1 and preview.stderr == stderr
    expect run_command("trim t --sensor lidar") == CommandResult {
      exit_code: 1,
      stdout: preview.stdout
        + "\nDiscarded 4 chunks (8 B).\nDon't delete t/discard until you've checked the warnings.\n",
      stderr,
    }

    expect_at_home(cam: "0 1 2 3 4", lidar: "2 3")

    result = run_command("trim t --sensor cam")
    expect result.exit_code == 0 and result.stdout.ends_with("To free 16 B, delete t/discard.\n")
  })
}

test "a trim says not to delete, even if all that's discarded is what another sensor needs" {
  with_trial(basic, () => {
    expect run_command("trim t").exit_code == 0
    write_file("t/clocks.csv", "sensor,offset\n")
    result = run_command("trim t --sensor thermal")
    expect result.exit_code == 1
      and result.stdout.ends_with(
        "\nDiscarded 0 chunks (0 B).\nDon't delete t/discard until you've checked the warnings.\n"
      )
    expect result.stderr
      == "trimmer: discard/lidar holds 3 chunks to keep, so trim lidar before you delete it\n"
  })
}

test "another sensor's chunk that has both names is safe to delete, but frees nothing" {
  with_trial(basic, () => {
    expect run_command("trim t").exit_code == 0
    hard_link("t/lidar/s1", "t/discard/lidar/s1")
    hard_link("t/discard/lidar/d3", "t/lidar/d3")
    result = run_command("trim t --sensor thermal")
    expect result.exit_code == 0
    expect result.stdout.ends_with("\nDiscarded 0 chunks (0 B).\nTo free 4 B, delete t/discard.\n")
    expect main_host().run_function(() => io.read_text("t/lidar/d3")) == "d3"
  })
}

fn commands_for(sensor: Str) -> List<Text> {
  ["preview t --sensor={sensor}", "trim t --sensor={sensor}"]
}

test "a sensor that the trial doesn't have can't be chosen" {
  with_trial(three_sensors, () => {
    write_file("t/clocks.csv", "sensor,offset\ncam,0\ntermal,0\n")
    write_file("t/photos/a.jpg", "")
    write_file("t/discard/radar/0.bin", "")
    symbolic_link("lidar", "t/latest")
    name = each("sonar", "", "Lidar", "lidar/", "termal", "photos", "discard", "radar", "latest")
    expect_refusal("t: there's no sensor named {name}", commands_for(name))
  })
}

test "a mistake in another sensor's index is still refused" {
  with_trial(three_sensors, () => {
    write_file("t/cam/index.csv", long_cam_index.replace("40,2.bin", "40,9.bin"))
    expect_refusal(
      "t/cam/index.csv:5: its base isn't a snapshot or a delta on an earlier line",
      commands_for(each("lidar", "sonar")),
    )
  })
}
