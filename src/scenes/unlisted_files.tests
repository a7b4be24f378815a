// Files that no index lists, in a sensor's folder or the discard folder.
import io
import server/scenarios {
  CommandResult, main_host, read_file, remove_file, run_command, write_file,
}
import ./samples { Sample, abc, basic, first_preview, lidar_index, with_trial }
import ./steps { expect_when, hard_link, symbolic_link }

with scenarios

test "files that a sensor's index doesn't list are reported, and left alone" {
  with_trial(basic, () => {
    write_file("t/lidar/notes.txt", "mine")
    write_file("t/lidar/old/d2", "older")
    expect run_command("trim t -w 30") == CommandResult {
      exit_code: 1,
      stdout: first_preview
        + "\nDiscarded 3 chunks (6 B).\nDon't delete t/discard until you've checked the warnings.\n",
      stderr: "trimmer: lidar has 2 files not in its index (notes.txt, ...), "
        + "so check that the index is complete\n",
    }

    expect read_file("t/lidar/notes.txt") == "mine" and read_file("t/lidar/old/d2") == "older"
  })
}

test "an unlisted file doesn't stop a trim, and when doesn't report it" {
  thermal = "file,kind,start,end,base,calibration\na,snapshot,500,530,,\n"
  with_trial(Sample { ..abc, indexes: abc.indexes + [("thermal", thermal)] }, () => {
    write_file("t/cam/notes.txt", "x\n")
    expect run_command("trim t -w 30") == CommandResult {
      exit_code: 1,
      stdout: """
        Moment  Window      Needs
        1 m     12 to 13 s  2 chunks (4 B)

                  0 s                       30 s
        Moments  |            1                 |
        cam      |..........##########..........|
        thermal  all kept, since its clock offset is unknown
        # in a moment  + needed to read those  . not needed  ! needed, but missing

        Sensor   Kept stretches
        cam      10 to 20 s
        thermal  all

        Sensor    Offset  Keep            Discard
        cam          0 s  1 chunk (2 B)   2 chunks (4 B)
        thermal  unknown  1 chunk (2 B)   0 chunks (0 B)
        Total             2 chunks (4 B)  2 chunks (4 B)

        Discarded 2 chunks (4 B).
        Don't delete t/discard until you've checked the warnings.

        """,
      stderr: "trimmer: cam has 1 file not in its index (notes.txt), "
        + "so check that the index is complete\n",
    }

    expect abc.chunks_in("cam") == "b" and abc.chunks_in("discard/cam") == "a c"
    expect read_file("t/cam/notes.txt") == "x\n"
    expect_when("t thermal 510", "unknown")
  })
}

test "the base of a chunk that its index never got isn't safe to delete" {
  with_trial(basic, () => {
    // The second moment is in lidar's d3, which builds on s2. Thermal recorded it too.
    write_file("t/lidar/index.csv", lidar_index.lines()[..6].join("\n") + "\n")
    write_file("t/moments.csv", "name,start,end\nvíctima,12,15\nstuck,45,46\n")
    write_file("t/clocks.csv", "sensor,offset\nlidar,-100\nthermal,40\n")
    expect run_command("preview t").exit_code == 1

    result = run_command("trim t")
    expect result.exit_code == 1
    expect result.stdout.ends_with("\nDon't delete t/discard until you've checked the warnings.\n")
    expect result.stderr
      == "trimmer: lidar has 1 file not in its index (d3), so check that the index is complete\n"

    write_file("t/lidar/index.csv", lidar_index)
    expect run_command("trim t").exit_code == 0
    expect basic.chunks_in("lidar") == "cal s1 d1 s2 d3"
  })
}

// Expects this warning from a preview and a trim, and no advice to delete the discard folder.
fn expect_strays(warning: Str) {
  for command in ["preview t", "trim t"] {
    result = run_command(command)
    expect result.exit_code == 1
    expect result.stderr.lines().last() == "trimmer: {warning} that no index accounts for"
    expect not result.stdout.contains("To free")
  }

  expect run_command("trim t").stdout
    .ends_with("\nDon't delete t/discard until you've checked the warnings.\n")
}

test "a discarded chunk whose index is gone isn't safe to delete" {
  with_trial(basic, () => {
    expect run_command("trim t").exit_code == 0

    remove_file("t/lidar/index.csv")
    write_file("t/clocks.csv", "sensor,offset\nlidar,\nthermal,\n")
    expect_strays("discard/lidar holds 3 files (6 B)")

    write_file("t/lidar/index.csv", lidar_index)
    expect run_command("trim t").exit_code == 0
    expect basic.chunks_in("lidar") == "cal s1 d1 d2 s2 d3"
  })
}

test "a discarded chunk whose row is gone isn't safe to delete" {
  with_trial(basic, () => {
    expect run_command("trim t").exit_code == 0
    write_file("t/lidar/index.csv", lidar_index.lines()[..6].join("\n") + "\n")
    expect_strays("discard/lidar holds 1 file (2 B)")
    expect basic.chunks_in("discard/lidar") == "d2 s2 d3"
  })
}

test "a file that's put in the discard folder isn't safe to delete" {
  with_trial(basic, () => {
    (folder, file) = each(
      ("discard", "notes.txt"),
      ("discard/lidar", "t1"),
      ("discard/lidar", "spare-1"),
      ("discard/lidar/old", "d2"),
      ("discard/photos", "day 1/a.jpg"),
    )
    write_file("t/{folder}/{file}", "mine")
    expect_strays("{folder} holds 1 file (4 B)")
    expect read_file("t/{folder}/{file}") == "mine"
  })
}

test "needs warns of a discarded file whose sensor is gone" {
  with_trial(abc, () => {
    write_file("t/discard/radar/a", "x\n")
    expect run_command("needs t 1") == CommandResult {
      exit_code: 1,
      stdout: "cam/b\n",
      stderr: "trimmer: discard/radar holds 1 file (2 B) that no index accounts for\n",
    }
  })
}

test "a link in the discard folder isn't followed, and isn't safe to delete" {
  with_trial(basic, () => {
    expect run_command("trim t").exit_code == 0
    symbolic_link("../lidar", "t/discard/all")
    expect_strays("discard holds 1 file (8 B)")
  })
}

test "a chunk's spare and an empty folder are safe to delete" {
  with_trial(basic, () => {
    expect run_command("trim t").exit_code == 0
    hard_link("t/discard/lidar/d3", "t/lidar/d3")
    expect run_command("trim t").exit_code == 0

    // `read_file` only finds a file under one of its names.
    expect main_host().run_function(() => io.read_text("t/discard/lidar/spare-1")) == "d3"

    write_file("t/discard/camera/old/0.bin", "")
    remove_file("t/discard/camera/old/0.bin")
    if each(false, true) {
      write_file("t/moments.csv", "name,start,end\nvíctima,45,46\n")
    }

    for _ in 0..2 {
      result = run_command("trim t")
      expect result.exit_code == 0 and result.stdout.ends_with(", delete t/discard.\n")
    }

    // This could be another chunk, which had the same bytes and was linked to save space.
    hard_link("t/lidar/cal", "t/discard/lidar/d9")
    expect_strays("discard/lidar holds 1 file (3 B)")
  })
}
