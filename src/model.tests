// A slow and obvious version of SPEC.md, in whole seconds. It calls nothing of the program's.

type Second = Int where 0 <= it <= 12
type Length = Int where 0 <= it <= 3
type Offset = Int where -4 <= it <= 4

pub data Stretch { start: Second, length: Length }

// What a sensor does next. The numbers choose among the earlier chunks that would do.
pub data Step { time: Stretch, is_calibration: Bool, base: u8?, calibration: u8? }

// What the operators know when they run a trim: each sensor's offset, and at least one window.
pub data Round { offsets: [Offset?; 2], first: Stretch, more: List<Stretch> }

pub data Recorded { file: Text, kind: Text, time: Stretch, base: Text, calibration: Text }

pub fn choose(chunks: [Recorded], choice: u8?) -> Text {
  if choice is some(n) and chunks.size > 0 { chunks[Int(n) % chunks.size].file } else { "" }
}

pub fn record(steps: [Step]) -> List<Recorded> {
  var chunks = List<Recorded>()
  for at, step in steps {
    readings = chunks.filter(chunk => chunk.kind != "calibration")
    base = if step.is_calibration { "" } else { choose(readings, step.base) }
    calibration = choose(chunks.filter(chunk => chunk.kind == "calibration"), step.calibration)
    kind = if step.is_calibration {
      "calibration"
    } else if base == "" {
      "snapshot"
    } else {
      "delta"
    }

    chunks.push(Recorded { file: "c{at}", kind, time: step.time, base, calibration })
  }

  chunks
}

fn Stretch.cells(self) -> Text { "{@start},{@start + @length}" }

pub fn index_csv(chunks: [Recorded]) -> Text {
  rows = chunks.map(c => "{c.file},{c.kind},{c.time.cells()},{c.base},{c.calibration}\n")
  "file,kind,start,end,base,calibration\n" + rows.join("")
}

pub fn Round.windows(self) -> List<Stretch> { [@first] + @more }

pub fn Round.moments_csv(self) -> Text {
  "name,start,end\n" + @windows().map(window => "mark,{window.cells()}\n").join("")
}

pub fn Round.clocks_csv(self) -> Text {
  var text = "sensor,offset\n"
  for at, offset in @offsets {
    if offset is some(known) { text += "s{at},{known}\n" }
  }

  text
}

fn open_chunk(chunks: [Recorded], file: Str, edit opened: Set<Text>) {
  if file == "" or opened.has(file) { return }
  opened.add(file)
  chunk = chunks.first_where(each => each.file == file) else panic("it was recorded")
  open_chunk(chunks, chunk.base, edit opened)
  open_chunk(chunks, chunk.calibration, edit opened)
}

// Plays each second of each window, and returns the files that had to be opened.
pub fn replay_files(chunks: [Recorded], offset: Int?, windows: [Stretch]) -> Set<Text> {
  known = offset else return Set.of(chunks.map(chunk => chunk.file))
  var opened = Set<Text>()
  for window in windows {
    for second in window.start..=window.start + window.length {
      for chunk in chunks {
        if 0 <= second - known - chunk.time.start <= chunk.time.length {
          open_chunk(chunks, chunk.file, edit opened)
        }
      }
    }
  }

  opened
}

// Whether a snapshot or a delta is known to hold some second of the window.
fn has_recording(chunks: [Recorded], offset: Int?, window: Stretch) -> Bool {
  known = offset else return false
  for second in window.start..=window.start + window.length {
    for chunk in chunks {
      is_reading = chunk.kind == "snapshot" or chunk.kind == "delta"
      if is_reading and 0 <= second - known - chunk.time.start <= chunk.time.length { return true }
    }
  }

  false
}

// Returns the warnings about offsets that miss the recording, and about those of the first
// `moments` that do.
pub fn Round.warnings(self, sensors: [List<Recorded>], moments: Int) -> Text {
  var text = "", recorded_moments = Set<Int>()
  for at, chunks in sensors {
    var is_in_a_moment = false
    for number, window in @windows() {
      if not has_recording(chunks, @offsets[at], window) { continue }
      is_in_a_moment = true
      recorded_moments.add(number)
    }

    if @offsets[at] is not none and chunks.size > 0 and not is_in_a_moment {
      text += "trimmer: s{at} recorded nothing in any moment, so check its offset\n"
    }
  }

  for number in 0..moments {
    if @offsets.any(offset => offset is not none) and not recorded_moments.has(number) {
      text += "trimmer: no sensor is known to have recorded moment {number + 1}, so check its times\n"
    }
  }

  text
}
