// What a preview shows and a trim moves, including the chunks that come back.
import server/scenarios { CommandResult, read_file, remove_file, run_command, write_file }
import ./samples { basic, first_preview, lidar_index, with_trial }
import ./steps { hard_link, trim_and_mark_again }

with scenarios

test "a preview shows what each sensor keeps" {
  with_trial(basic, () => {
    expect run_command("preview t -w 30") == CommandResult { stdout: first_preview }
    expect basic.chunks_in("lidar") == "cal s1 d1 d2 s2 d3"
  })
}

test "a trim shows the preview, and moves the rest to the discard folder" {
  with_trial(basic, () => {
    result = run_command("trim t -w 30")
    expect result.exit_code == 0
    expect result.stdout
      == first_preview + "\nDiscarded 3 chunks (6 B).\nTo free 6 B, delete t/discard.\n"
    expect basic.chunks_in("lidar") == "cal s1 d1"
      and basic.chunks_in("discard/lidar") == "d2 s2 d3"
    expect basic.chunks_in("thermal") == "t1 t2"
    expect read_file("t/lidar/index.csv") == lidar_index
  })
}

test "a second trim moves nothing, even once the discard folder is empty" {
  with_trial(basic, () => {
    expect run_command("trim t").exit_code == 0
    expect run_command("trim t").stdout
      .ends_with("\nDiscarded 0 chunks (0 B).\nTo free 6 B, delete t/discard.\n")
    for file in ["d2", "s2", "d3"] { remove_file("t/discard/lidar/{file}") }
    result = run_command("trim t")
    expect result.exit_code == 0 and result.stdout.ends_with("\nDiscarded 0 chunks (0 B).\n")
    expect basic.chunks_in("lidar") == "cal s1 d1"
  })
}

test "a moment that's marked after a trim gets its chunks back" {
  with_trial(basic, () => {
    trim_and_mark_again()
    expect run_command("preview t").stdout.ends_with("""
      Total             5 chunks (11 B)  2 chunks (4 B)
      Don't delete the discard folder before the trim: it holds 2 chunks (4 B) to keep.

      """)
    expect run_command("trim t").stdout.ends_with(
      "Discarded 2 chunks (4 B).\nBrought back 2 chunks (4 B).\nTo free 6 B, delete t/discard.\n"
    )
    expect basic.chunks_in("lidar") == "cal s2 d3"
      and basic.chunks_in("discard/lidar") == "s1 d1 d2"
  })
}

test "a sensor whose offset becomes unknown gets everything back" {
  with_trial(basic, () => {
    expect run_command("trim t").exit_code == 0
    write_file("t/clocks.csv", "sensor,offset\n")
    expect run_command("trim t").exit_code == 0
    expect basic.chunks_in("lidar") == "cal s1 d1 d2 s2 d3"
      and basic.chunks_in("discard/lidar") == ""
  })
}

test "a needed chunk that has both names is used from its sensor's folder" {
  with_trial(basic, () => {
    expect run_command("trim t").exit_code == 0
    hard_link("t/lidar/s1", "t/discard/lidar/s1")
    expect run_command("needs t 1")
      == CommandResult { stdout: "lidar/cal\nlidar/s1\nlidar/d1\nthermal/t1\nthermal/t2\n" }
    expect run_command("trim t").stdout
      .ends_with("\nDiscarded 0 chunks (0 B).\nTo free 6 B, delete t/discard.\n")
    expect basic.chunks_in("lidar") == "cal s1 d1"
  })
}

test "a spare doesn't take the name of a chunk" {
  with_trial(basic, () => {
    write_file("t/lidar/index.csv", lidar_index + "spare-1,snapshot,200,210,,\n")
    expect run_command("trim t").exit_code == 0
    hard_link("t/discard/lidar/d3", "t/lidar/d3")
    expect run_command("trim t").exit_code == 0

    // That chunk was never there, so d3 mustn't pass for it.
    write_file("t/moments.csv", "name,start,end\nlate,105,105\n")
    expect run_command("trim t").stderr == "trimmer: lidar/spare-1 is needed, but it's missing\n"
  })
}
