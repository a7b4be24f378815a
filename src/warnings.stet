// Everything that the program warns of, in its own words. Notices are printed first, and before any
// chunk moves. Doubts are printed last.
import printf
import ./index
import ./layout { discard_path }
import ./offsets
import ./strays { Amount }
import ./syncs

// A notice changes neither the exit code nor the advice to delete. Loading a trial finds them all.
pub type Notice =
  | link(name: Text)
  | no_index(folder: Text)
  | unchecked(file: Text)
  | offset_without_sensor(name: Text)  // A name that's mistyped in clocks.csv only keeps more.

// A doubt makes the exit code 1, and a trim then says not to delete the discard folder.
// `doubts.find` returns them all.
pub type Doubt =
  | readings_without_sensor(name: Text)  // A name that's mistyped in syncs.csv can keep less.
  | strays(folder: Text, amount: Amount)
  | unlisted(sensor: Text, first: Text, count: Int)  // Nobody can tell what such a file needs.
  | stranded(sensor: Text, count: Int)  // Only a trim of this sensor brings these chunks back.
  | missing(chunk: Text)
  | empty(chunk: Text)
  | silent_sensor(name: Text)
  | no_moment_between_readings(sensor: Text)
  | unrecorded_moment(number: Int)

pub fn Notice.message(self) -> Text {
  match self {
    :link(name) => "{name} is a link, so it's left alone"
    :no_index(folder) => "{folder} has no {index.file_name}, so it's left alone"
    :unchecked(file) =>
      "can't tell whether {file} is still being written, so check that the recording has ended"
    :offset_without_sensor(name) => lists_no_sensor(offsets.file_name, name)
  }
}

pub fn Doubt.message(self) -> Text {
  match self {
    :readings_without_sensor(name) => lists_no_sensor(syncs.file_name, name)
    :strays(folder, amount) => {
      size = printf.format_size(amount.bytes, :decimal)
      "{folder} holds {amount.files.with_noun("file", "files")} ({size}) that no index accounts for"
    }
    :unlisted(sensor, first, count) => {
      files = count.with_noun("file", "files")
      names = if count == 1 { first } else { "{first}, ..." }
      "{sensor} has {files} not in its index ({names}), so check that the index is complete"
    }
    :stranded(sensor, count) => {
      chunks = count.with_noun("chunk", "chunks")
      "{discard_path(sensor)} holds {chunks} to keep, so trim {sensor} before you delete it"
    }
    :missing(chunk) => "{chunk} is needed, but it's missing"
    :empty(chunk) => "{chunk} is needed, but it's empty"
    :silent_sensor(name) => "{name} recorded nothing in any moment, so check its offset"
    :no_moment_between_readings(sensor) =>
      "no moment lies between {sensor}'s readings, so check them"
    :unrecorded_moment(number) =>
      "no sensor is known to have recorded moment {number}, so check its times"
  }
}

fn lists_no_sensor(file: Str, name: Str) -> Text {
  "{file} lists {name}, but there's no such sensor"
}
