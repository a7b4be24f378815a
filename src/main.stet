import cli
import io
import printf
import system
import ./clock
import ./csv_files
import ./doubts
import ./layout
import ./loader
import ./mover
import ./replay
import ./report
import ./timeline { Width }
import ./trial { Trial }
import ./unusable { Unusable }
import ./warnings { Doubt, Notice }

// No file is ever deleted, written to or replaced.
claim never uses files except [
  files.read,
  io.Folder.open_to_edit,
  io.Folder.lock,
  io.Folder.make_folders,
  io.Folder.rename_new,
  io.Folder.sync,
]

claim never uses io.Folder.rename_new except [mover.apply]
claim never uses mover.apply except [trim]

// Keeps the sensor chunks that are needed to replay a trial's marked moments.
type Command =
  | preview(trial: cli.File, View)  // show what would be kept, and change nothing
  | trim(trial: cli.File, View)  // show the same, and move the rest to TRIAL/discard
  | needs(trial: cli.File, moment: Int)  // list the files that replay the moment with this number
  | when(trial: cli.File, sensor: Text, time: Text)  // place a sensor's time on the trial's clock

data View {
  width: Width = 60,  // draw the timeline in N columns
  sensor: Text?,      // show and trim only the sensor whose folder is NAME
}

Command is cli.Cli
View is cli.Cli { width as "-w --width", sensor as "--sensor NAME" }

type Failure = refused(Text) | unfinished(Text)

fn say(message: Str) { _ = io.report(0, "trimmer: {system.unquoted_line(message)}") }

fn print(text: Str) {
  io.write_stdout(text) catch e { fail Failure.unfinished("the output is incomplete: {e}") }
}

// Refuses the trial if it can't be read.
fn or_refuse<T: Owned>(read_trial: fn() -> T fails Unusable | io.Error) -> T {
  read_trial() catch e {
    fail Failure.refused(match e {
      Unusable(problem) => problem.message
      io.Error(problem) => problem.unquoted()
    })
  }
}

fn load(root: io.Folder, chosen: Str?) -> Trial { or_refuse(() => loader.load(root, chosen)) }

fn give_notices(loaded: Trial) {
  claim every notice in loaded.notices {
    any say(message) returned _ { message == notice.message() }
  }

  for notice in loaded.notices { say(notice.message()) }
}

fn show(loaded: Trial, width: Width) {
  print(report.preview(loaded, width))
  give_notices(loaded)
}

// Prints each doubt, and returns the exit code.
fn raise(found: [Doubt]) -> u8 {
  for doubt in found { say(doubt.message()) }
  if found.is_empty() { 0 } else { 1 }
}

// Waits for any trim to finish, and reads the trial.
fn inspect<T: Owned>(path: Path, read_trial: fn(io.Folder) -> T fails Unusable | io.Error) -> T {
  root = io.Folder.open_to_read(path) catch e { fail Failure.refused(e.unquoted()) }
  _lock = root.lock(shared: true) catch e { fail Failure.refused(e.unquoted()) }
  or_refuse(() => read_trial(root))
}

fn preview(path: Path, view: View) -> u8 {
  // A preview changes nothing.
  claim never uses files except [files.read, io.Folder.lock]

  loaded = inspect(path, root => loader.load(root, view.sensor))
  show(loaded, view.width)
  raise(doubts.find(loaded))
}

fn list_needs(path: Path, number: Int) -> u8 {
  claim never uses files except [files.read, io.Folder.lock]

  loaded = inspect(path, root => loader.load(root))
  if not 1 <= number <= loaded.marks.size {
    fail Failure.refused("there's no moment {number}: they go from 1 to {loaded.marks.size}")
  }

  paths = replay.paths(loaded.sensors, loaded.marks[number - 1].window)
  print(paths.map(file => "{printf.replace_control_chars(file)}\n").join(""))
  give_notices(loaded)
  raise(doubts.find(loaded, only: number - 1))
}

fn say_when(path: Path, sensor: Str, text: Str) -> u8 {
  claim never uses files except [files.read, io.Folder.lock]

  time = clock.parse(text) else fail Failure.refused(
    "TIME has to be in seconds, with up to nine decimals, and within 4,000,000,000 of zero"
  )

  timing = inspect(path, root => loader.load_timing(root, sensor))
  print("{timing.place(time).show()}\n")
  0
}

// Whether a warning has named a file that the system couldn't tell about.
spec fn has_warned_of_unchecked() -> Bool {
  any io.Folder.is_open_for_writing(_, file) returned answer {
    answer is none and any say(message) returned _ { message == Notice.unchecked(file).message() }
  }
}

fn trim(path: Path, view: View) -> u8 {
  // Nothing moves until the whole trial has been understood, and then it's the plan that was shown.
  claim before mover.apply(_, plan) { load returned plan and show(plan, _) returned _ }
  claim before mover.apply(root, plan) { loader.load(root, _) returned plan }

  // Each CSV file is checked, and nothing moves without a warning unless all were known not to be
  // open for writing.
  claim before io.Folder.read_text(_, file, _) {
    io.Folder.is_open_for_writing(path: file) returned _
  }

  claim before mover.apply(_, _) { csv_files.were_all_closed() or has_warned_of_unchecked() }

  // It trims the sensor that was named, or all of them if none was.
  claim before mover.apply(_, plan) { plan.chosen == view.sensor }

  // It only says to delete the discard folder once all that's needed is out of it.
  claim before report.advise_deleting(_, _) {
    any mover.apply(_, plan) returned _ { plan.is_accounted_for() }
  }

  // The exit code tells the truth.
  claim if fails :refused(_) { mover.apply never called }
  claim if succeeds { mover.apply returned _ }
  claim if succeeds and result == 0 {
    any mover.apply(_, plan) returned _ { plan.is_accounted_for() }
  }

  root = io.Folder.open_to_edit(path) catch e { fail Failure.refused(e.unquoted()) }
  _lock = root.lock() catch e { fail Failure.refused(e.unquoted()) }
  loaded = load(root, view.sensor)
  show(loaded, view.width)
  mover.apply(root, loaded) catch e {
    fail Failure.unfinished("{e.unquoted()}; the trim is unfinished, and it's safe to run it again")
  }

  found = doubts.find(loaded)
  print("\n" + report.outcome(loaded, root.name_of(layout.discard_folder), found))
  raise(found)
}

fn run(command: Command) -> u8 {
  // Only the trim command trims, with its own options, and its exit code is the trim's.
  claim before trim(_, view) { command is :trim(_, given) and view == given }
  claim if succeeds and command is :trim(_, _) { trim returned result }

  match command {
    :preview(folder, view) => preview(folder.path(), view)
    :trim(folder, view) => trim(folder.path(), view)
    :needs(folder, number) => list_needs(folder.path(), number)
    :when(folder, sensor, time) => say_when(folder.path(), sensor, time)
  }
}

fn main() -> u8 {
  // A command that fails never exits with 0.
  claim if result == 0 { run never called or run returned 0 }

  command = cli.read<Command>("trimmer", reject_repeats: true) catch e { return cli.report(e) }
  run(command) catch failure {
    (exit_code, message) = match failure {
      :refused(reason) => (u8(2), reason)
      :unfinished(reason) => (u8(3), reason)
    }

    say(message)
    exit_code
  }
}
