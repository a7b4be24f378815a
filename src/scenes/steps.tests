// The steps that scenes about several subjects take.
import server/scenarios { CommandResult, main_host, run_command }

// Each of these reads the whole trial.
pub const planning_commands: List<Text> = ["preview t", "trim t", "needs t 1"]

// Expects each command to exit with 2, to print only the message, and to leave every file as it
// was.
pub fn expect_refusal(message: Str, commands: [Text] = planning_commands) {
  before = main_host().edit_disk(disk => copy disk.files)
  for command in commands {
    expect run_command(command) == CommandResult { exit_code: 2, stderr: "trimmer: {message}\n" }
    expect main_host().edit_disk(disk => copy disk.files) == before
  }
}
