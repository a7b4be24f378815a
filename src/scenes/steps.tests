// The steps that scenes about several subjects take.
import file_details
import system
import server/scenarios { CommandResult, main_host, run_command, write_file }
import ./samples { discard_by_hand, three_sensors }

// Each of these reads the whole trial.
pub const planning_commands: List<Text> = ["preview t", "trim t", "needs t 1"]

// Expects each command to exit with 2, to print only the message, and to leave every file as it
// was.
pub fn expect_refusal(message: Str, commands: [Text] = planning_commands) {
  before = main_host().edit_disk(disk => copy disk.files)
  for command in commands {
    expect run_command(command) == CommandResult { exit_code: 2, stderr: "trimmer: {message}\n" }
    expect main_host().edit_disk(disk => copy disk.files) == before
  }
}

pub const cut_short = "it may be cut short, so check this row and then end the line"

pub fn expect_when(operands: Str, answer: Str) {
  expect run_command("when {operands}") == CommandResult { stdout: "{answer}\n" }
}

// Gives a file a second name, as a move that's cut short can.
pub fn hard_link(from: Path, at: Path) {
  main_host().run_function(() => file_details.make_hard_link(from, at))
}

pub fn symbolic_link(target: Path, at: Str) {
  main_host().run_function(() => file_details.make_symlink(target, system.any_path(at)))
}

// Trims `basic`, and then moves its moment from lidar's d1 to d3.
pub fn trim_and_mark_again() {
  expect run_command("trim t").exit_code == 0
  write_file("t/moments.csv", "name,start,end\nvíctima,45,46\n")
}

// In `three_sensors`, discards cam's last three chunks, and marks a moment that needs two of them.
pub fn mark_what_cam_discarded() {
  write_file("t/moments.csv", "name,start,end\nvictim,32,35\nstuck,72,75\n")
  for number in 5..8 { discard_by_hand("cam/{number}.bin") }
}

// Expects just these chunks of `three_sensors`, and all of thermal's, in their sensors' folders.
pub fn expect_at_home(cam: Str, lidar: Str) {
  expect three_sensors.chunks_in("cam") == cam
    and three_sensors.chunks_in("lidar") == lidar
    and three_sensors.chunks_in("thermal") == "0 1"
}
