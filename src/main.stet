import cli
import io
import system
import ./report
import ./timeline { Width }
import ./trial { Unusable }

// Keeps the sensor chunks that are needed to replay a trial's marked moments.
type Command =
  | preview(trial: cli.File, View)  // show what would be kept, and change nothing

data View {
  width: Width = 60,  // draw the timeline in N columns
}

Command is cli.Cli
View is cli.Cli { width as "-w --width" }

type Failure = refused(Text) | output_lost(Text)

fn say(message: Str) { _ = io.report(0, "trimmer: {system.unquoted_line(message)}") }

fn print(text: Str) {
  io.write_stdout(text) catch e { fail Failure.output_lost("the output is incomplete: {e}") }
}

fn load(root: io.Folder) -> trial.Trial {
  trial.load(root) catch e {
    fail Failure.refused(match e {
      Unusable(problem) => problem.message
      io.Error(problem) => problem.unquoted()
    })
  }
}

fn preview(path: Path, width: Width) -> u8 {
  claim never uses files except [files.read]

  root = io.Folder.open_to_read(path) catch e { fail Failure.refused(e.unquoted()) }
  loaded = load(root)
  print(report.preview(loaded, width))
  for oddity in loaded.oddities { say(oddity) }
  0
}

fn run(command: Command) -> u8 {
  match command {
    :preview(folder, view) => preview(folder.path(), view.width)
  }
}

fn main() -> u8 {
  command = cli.read<Command>("trimmer") catch e { return cli.report(e) }
  run(command) catch failure {
    (exit_code, message) = match failure {
      :refused(reason) => (u8(2), reason)
      :output_lost(reason) => (u8(3), reason)
    }

    say(message)
    exit_code
  }
}
