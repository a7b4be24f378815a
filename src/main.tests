// The options, and what reaches the terminal. The other tests that run main are in scenes/, with a
// file for each subject.
import server/scenarios { main_host, run_command, write_file }
import ./scenes/samples { basic, thermal_index, three_sensors, with_trial }
import ./scenes/steps { expect_at_home }

with scenarios

test "an option that's given twice is refused, even with the same value" {
  with_trial(three_sensors, () => {
    (options, name) = each(
      ("--sensor cam --sensor lidar", "--sensor"),
      ("--sensor=cam -w 20 --sensor cam", "--sensor"),
      ("--width 20 --width 30", "--width"),
      ("-w 60 --width=60", "--width"),
      ("-w 20 -w20", "--width"),
    )
    result = run_command("{each("trim", "preview")} t {options}")
    expect result.exit_code == 2 and result.stdout == ""
    expect result.stderr.contains("{name} was given twice")
    expect_at_home(cam: "0 1 2 3 4 5 6 7", lidar: "0 1 2 3 4 5")
  })
}

test "needs and when don't take a sensor as an option" {
  with_trial(three_sensors, () => {
    result = run_command("{each("needs t 1", "when t cam 5")} --sensor cam")
    expect result.exit_code == 2 and result.stdout == ""
    expect result.stderr.contains("unknown option --sensor")
  })
}

test "a control character in a name doesn't reach the terminal" {
  with_trial(basic, () => {
    write_file("t/moments.csv", "name,start,end\na\u{1b}[2J,12,15\n")
    write_file("t/b\u{1b}/index.csv", thermal_index + "c\u{1b},snapshot,20,30,,\n")
    write_file("t/b\u{1b}/c\u{1b}", "")
    write_file("t/discard/d\u{1b}/e", "")
    result = run_command(each("trim t", "needs t 1"))
    expect result.exit_code == 1 and not (result.stdout + result.stderr).contains("\u{1b}")
  })
}

test "a control character in the trial's path doesn't reach the terminal" {
  with_trial(basic, () => {
    main_host().run_function(() => io.rename("t", "r\u{1b}"))
    expect run_command("trim r\u{1b}").stdout.ends_with(", delete r\u{fffd}/discard.\n")
  })
}
