import cli
import io
import system
import ./report
import ./trial { Unusable }

// Keeps the sensor chunks that are needed to replay a trial's marked moments.
type Command =
  | preview(trial: cli.File)  // show what would be kept, and change nothing

Command is cli.Cli

type Failure = refused(Text) | output_lost(Text)

fn say(message: Str) { _ = io.report(0, "trimmer: {system.unquoted_line(message)}") }

fn print(text: Str) {
  io.write_stdout(text) catch e { fail Failure.output_lost("the output is incomplete: {e}") }
}

fn load(root: io.Folder) -> trial.Trial {
  trial.load(root) catch e {
    fail Failure.refused(match e {
      Unusable(problem) => problem.message
      io.Error(problem) => problem.unquoted()
    })
  }
}

fn preview(path: Path) -> u8 {
  claim never uses files except [files.read]

  root = io.Folder.open_to_read(path) catch e { fail Failure.refused(e.unquoted()) }
  loaded = load(root)
  print(report.preview(loaded))
  for oddity in loaded.oddities { say(oddity) }
  0
}

fn run(command: Command) -> u8 {
  match command {
    :preview(folder) => preview(folder.path())
  }
}

fn main() -> u8 {
  command = cli.read<Command>("trimmer") catch e { return cli.report(e) }
  run(command) catch failure {
    (exit_code, message) = match failure {
      :refused(reason) => (u8(2), reason)
      :output_lost(reason) => (u8(3), reason)
    }

    say(message)
    exit_code
  }
}
