// Trims that meet a kill, a power cut, a disk error or another command.
import server/scenarios { check_concurrent, main_host, run_command, set_disk_fault, start_command }
import ./samples { basic, first_preview, three_sensors, with_trial }
import ./steps { expect_at_home, mark_what_cam_discarded, trim_and_mark_again }

with scenarios

test "a trim that can't show its preview moves nothing" {
  with_trial(basic, () => {
    process = start_command("trim t")
    process.close_output()
    expect process.wait_for_exit(1m) == 3
    expect basic.chunks_in("lidar") == "cal s1 d1 d2 s2 d3"
  })
}

test "a trim that the disk stops says that it's unfinished" {
  with_trial(basic, () => {
    set_disk_fault(:error)
    result = run_command("trim t -w 30")
    expect result.exit_code == 3 and result.stdout == first_preview
    expect result.stderr.ends_with("; the trim is unfinished, and it's safe to run it again\n")
    set_disk_fault(:ok)
  })
}

// Runs a trim with faults, and checks that no chunk is lost and that `stays` never left. A trim
// that says it has finished is followed by a power cut, and any other by a second trim.
fn trim_with_faults(stays: Str) {
  exit_code = simulate(() => run_command("trim t").exit_code)
  if exit_code == 0 { main_host().power_loss() }
  expect basic.chunks_in("lidar").starts_with(stays) and basic.chunks_in("thermal") == "t1 t2"
  for file in ["cal", "s1", "d1", "d2", "s2", "d3"] {
    expect basic.chunks_in("lidar").contains(file)
      or basic.chunks_in("discard/lidar").contains(file)
  }

  if exit_code != 0 { expect run_command("trim t").exit_code == 0 }
}

test "whatever fails, no chunk is lost, and the next trim finishes" {
  with_trial(basic, () => {
    trim_with_faults("cal s1 d1")
    expect basic.chunks_in("lidar") == "cal s1 d1"
      and basic.chunks_in("discard/lidar") == "d2 s2 d3"
  })
}

test "whatever fails while chunks come back, the next trim finishes" {
  with_trial(basic, () => {
    trim_and_mark_again()
    trim_with_faults("cal")
    expect basic.chunks_in("lidar") == "cal s2 d3"

    // A chunk that came back may have kept its name in the discard folder too.
    expect basic.chunks_in("discard/lidar").starts_with("s1 d1 d2")
  })
}

test "whatever fails in a trim of one sensor, the others stay, and the next trim finishes" {
  with_trial(three_sensors, () => {
    mark_what_cam_discarded()
    exit_code = simulate(() => run_command("trim t --sensor cam").exit_code)
    if exit_code == 0 {
      main_host().power_loss()
    } else {
      expect run_command("trim t --sensor cam").exit_code == 0
    }

    expect_at_home(cam: "2 3 6 7", lidar: "0 1 2 3 4 5")
    expect three_sensors.chunks_in("discard/cam").starts_with("0 1 4 5")
  })
}

test "a trim and another command at once act as if one ran after the other" {
  with_trial(basic, () => check_concurrent("trim t", each("trim t", "preview t", "when t lidar 1")))
}

test "trims of two sensors at once act as if one ran after the other" {
  with_trial(three_sensors, () => {
    mark_what_cam_discarded()
    check_concurrent("trim t --sensor lidar", each("trim t --sensor cam", "trim t"))
  })
}
