// The mistakes in a trial's files and folders that get it refused.
import server/scenarios { CommandResult, remove_file, run_command, write_file }
import ./samples {
  abc, basic, cam_index, drifting, first_preview, one_cam, sync_headings, thermal_index, with_trial,
}
import ./steps { cut_short, expect_refusal, planning_commands, symbolic_link }

with scenarios

test "a mistake in a file is refused, with its line" {
  with_trial(basic, () => {
    write_file("t/thermal/index.csv", thermal_index + "t3,delta,20,30,,\n")
    expect_refusal("t/thermal/index.csv:4: a delta needs a base")
    write_file("t/clocks.csv", "sensor,ofset\n")
    expect_refusal("t/clocks.csv:1: there's no column named offset")
    write_file("t/moments.csv", "name,start,end\n")
    expect_refusal("t/moments.csv:1: no moment is marked, so everything would be discarded")
    remove_file("t/moments.csv")
    expect_refusal("t/moments.csv: no such file or folder")
  })
}

test "an index that's cut before its last calibration is refused" {
  with_trial(one_cam, () => {
    write_file("t/cam/index.csv", cam_index.trim_suffix("cal\n"))
    expect_refusal("t/cam/index.csv:5: {cut_short}")
  })
}

test "an index that's cut inside a character is refused" {
  with_trial(one_cam, () => {
    write_file("t/cam/index.csv", concat([cam_index, "calibraci", "ó".bytes[..1]]))
    expect_refusal("t/cam/index.csv: it isn't UTF-8 text")
  })
}

test "only an index has to end with a line break, which may be CRLF" {
  with_trial(one_cam, () => {
    write_file("t/moments.csv", "name,start,end\n\"stuck, 6\"\" step\",1,2\nb,21,22")
    write_file("t/clocks.csv", "sensor,offset\ncam,0")
    write_file("t/cam/index.csv", cam_index.replace("\n", "\r\n"))
    expect run_command("needs t 2") == CommandResult { stdout: "cam/cal\ncam/2\n" }
  })
}

const several_lines = "a cell runs over several lines, so check this row's quotes"

test "ditto marks that would swallow a moment are refused" {
  with_trial(one_cam, () => {
    write_file(
      "t/moments.csv",
      each(
        "name,start,end\nstuck,1,2\n\",12,13\n\",21,22\n",
        "name,start,end,operator\na,1,2,left\nb,12,13,\"\nc,21,22,\"\n",
      ),
    )
    expect_refusal("t/moments.csv:3: {several_lines}")
  })
}

test "a cell of several lines is refused in any file and any row" {
  with_trial(one_cam, () => {
    (file, headings, row) = each(
      ("moments.csv", "name,start,end", "a,21,22"),
      ("clocks.csv", "sensor,offset", "cam,0"),
      ("syncs.csv", "sensor,sensor_time,trial_time,error", "imu,0,0,0"),
      ("cam/index.csv", "file,kind,start,end,base,calibration", "cal,calibration,0,0,,"),
    )
    cell = each("\"one\ntwo\"", "\"one\r\n \r\ntwo\"", "\"one\n\"", "\"\n\"")
    blank = ",".repeat(headings.count(","))
    (line, text) = each(
      (1, "{headings},{cell}\n{row},\n"),
      (2, "\n{cell},{headings}\n,{row}\n"),
      (3, "{headings},note\n \n{row},{cell}\n"),
      (3, "{headings}\n{row}\n{cell}{blank}\n"),
    )
    write_file("t/{file}", text)
    expect_refusal("t/{file}:{line}: {several_lines}")
  })
}

test "a sensor that has both readings and an offset is refused" {
  with_trial(drifting, () => {
    write_file("t/clocks.csv", "sensor,offset\ncam,-100\n")
    write_file("t/moments.csv", "name,start,end\na,52,53\n")
    expect_refusal(
      "t/syncs.csv:2: this sensor has an offset in clocks.csv too, and can't have both",
      planning_commands + ["when t cam 150"],
    )
  })
}

test "readings that run backward are refused" {
  with_trial(drifting, () => {
    write_file("t/syncs.csv", sync_headings + "cam,100,0,1\ncam,40,103,0.5\n")
    write_file("t/moments.csv", "name,start,end\na,52,53\n")
    expect_refusal(
      "t/syncs.csv:3: of this reading and the one on line 2, neither is later in both times",
      planning_commands + ["when t cam 150"],
    )
  })
}

test "a trial with no sensors is refused" {
  with_trial(basic, () => {
    remove_file("t/lidar/index.csv")
    remove_file("t/thermal/index.csv")
    expect_refusal("t: no folder here has an index.csv")
  })
}

test "a sensor can't share the discard folder's name" {
  with_trial(basic, () => {
    name = each("discard", "Discard")
    write_file("t/{name}/index.csv", thermal_index)
    expect_refusal("t/{name}: a sensor can't have this name")
  })
}

test "two files with a chunk's name, one in each folder, are refused" {
  (sample, chunk) = each((basic, "lidar/d2"), (abc, "cam/c"))
  with_trial(sample, () => {
    write_file("t/discard/{chunk}", "from another trial\n")
    expect_refusal(
      "t/{chunk}: the discard folder has this name too, so remove the copy that you don't want"
    )
  })
}

test "a link is never taken for a chunk or a sensor" {
  with_trial(basic, () => {
    symbolic_link("lidar", "t/latest")
    result = run_command("trim t -w 30")
    expect result.exit_code == 0 and result.stdout.starts_with(first_preview)
    expect result.stderr == "trimmer: latest is a link, so it's left alone\n"

    (link, chunk) = each(("lidar/d1", "lidar/d1"), ("discard/lidar/d3", "lidar/d3"))
    remove_file("t/{link}")
    symbolic_link("s1", "t/{link}")
    expect_refusal("t/{chunk}: a chunk has to be a plain file, and not a link or a folder")
  })
}
