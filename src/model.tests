// A slow and obvious version of SPEC.md, in whole seconds. It calls nothing of the program's.

type Second = Int where 0 <= it <= 12
type Length = Int where 0 <= it <= 3
type Offset = Int where -4 <= it <= 4
type Gap = Int where 1 <= it <= 7

// An open end is this far from zero, which is beyond every window.
const far = 1000

pub data Stretch { start: Second, length: Length }

// What a sensor does next. The numbers choose among the earlier chunks that would do.
pub data Step { time: Stretch, is_calibration: Bool, base: u8?, calibration: u8? }

// How far each clock has run since the last reading, and this one's error.
pub data Advance { sensor: Gap, trial: Gap, error: Length }

pub type Knowledge = unknown | offset(Offset) | readings(first: Advance, more: [Advance?; 3])

// What the operators know when they run a trim: each sensor's clock, and at least one window.
pub data Round { clocks: [Knowledge; 2], first: Stretch, more: List<Stretch> }

pub data Recorded { file: Text, kind: Text, time: Stretch, base: Text, calibration: Text }

pub fn choose(chunks: [Recorded], choice: u8?) -> Text {
  if choice is some(n) and chunks.size > 0 { chunks[Int(n) % chunks.size].file } else { "" }
}

pub fn record(steps: [Step]) -> List<Recorded> {
  var chunks = List<Recorded>()
  for at, step in steps {
    bases = chunks.filter(chunk => chunk.kind != "calibration")
    base = if step.is_calibration { "" } else { choose(bases, step.base) }
    calibration = choose(chunks.filter(chunk => chunk.kind == "calibration"), step.calibration)
    kind = if step.is_calibration {
      "calibration"
    } else if base == "" {
      "snapshot"
    } else {
      "delta"
    }

    chunks.push(Recorded { file: "c{at}", kind, time: step.time, base, calibration })
  }

  chunks
}

fn Stretch.cells(self) -> Text { "{@start},{@start + @length}" }

pub fn index_csv(chunks: [Recorded]) -> Text {
  rows = chunks.map(c => "{c.file},{c.kind},{c.time.cells()},{c.base},{c.calibration}\n")
  "file,kind,start,end,base,calibration\n" + rows.join("")
}

pub fn Round.windows(self) -> List<Stretch> { [@first] + @more }

pub fn Round.moments_csv(self) -> Text {
  "name,start,end\n" + @windows().map(window => "mark,{window.cells()}\n").join("")
}

pub fn Round.clocks_csv(self) -> Text {
  var text = "sensor,offset\n"
  for at, clock in @clocks {
    if clock is :offset(known) { text += "s{at},{known}\n" }
  }

  text
}

data Taken { sensor: Int, trial: Int, error: Int }

fn Knowledge.taken(self) -> List<Taken> {
  :readings(first, more) = self else return []
  var taken = List<Taken>(), sensor = -1, trial = -1
  for advance in [first] + more.filter_map(each => each) {
    sensor += advance.sensor
    trial += advance.trial
    taken.push(Taken { sensor, trial, error: advance.error })
  }

  taken
}

// Lists the readings by their errors, so that they're out of order. It's none if there aren't any.
pub fn Round.syncs_csv(self) -> Text? {
  var rows = List<(Int, Text)>()
  for at, clock in @clocks {
    for each in clock.taken() {
      rows.push((each.error, "s{at},{each.sensor},{each.trial},{each.error}\n"))
    }
  }

  if rows.is_empty() { return none }
  "sensor,sensor_time,trial_time,error\n" + rows.sorted().map(row => row.1).join("")
}

// Returns the first and the last second at which the sensor's clock may have read `time`.
fn Knowledge.when(self, time: Int) -> (Int, Int) {
  if self is :unknown { return (-far, far) }
  if self is :offset(known) { return (time + known, time + known) }

  taken = @taken()
  for at, a in taken {
    if time == a.sensor { return (a.trial - a.error, a.trial + a.error) }
    if time < a.sensor { return (-far, a.trial + a.error) }
    b = taken.get(at + 1) else return (a.trial - a.error, far)
    if time >= b.sensor { continue }

    offsets = [a, b].flat_map(r => [r.trial - r.error - r.sensor, r.trial + r.error - r.sensor])
    times = offsets.map(offset => time + offset).sorted()
    return (max(times[0], a.trial - a.error), min(times[3], b.trial + b.error))
  }

  panic("there's a last reading")
}

pub fn Knowledge.answer(self, time: Int) -> Text {
  (first, last) = @when(time)
  if first == -far {
    return if last == far { "unknown" } else { "up to {last} s" }
  }

  if last == far { "from {first} s" } else { "{first} to {last} s" }
}

fn Knowledge.may_hold(self, time: Stretch, second: Int) -> Bool {
  @when(time.start).0 <= second <= @when(time.start + time.length).1
}

fn open_chunk(chunks: [Recorded], file: Str, edit opened: Set<Text>) {
  if file == "" or opened.has(file) { return }
  opened.add(file)
  chunk = chunks.first_where(each => each.file == file) else panic("it was recorded")
  open_chunk(chunks, chunk.base, edit opened)
  open_chunk(chunks, chunk.calibration, edit opened)
}

// Plays each second of each window, and returns the files that had to be opened.
pub fn replay_files(chunks: [Recorded], clock: Knowledge, windows: [Stretch]) -> Set<Text> {
  if clock is :unknown { return Set.of(chunks.map(chunk => chunk.file)) }
  var opened = Set<Text>()
  for window in windows {
    for second in window.start..=window.start + window.length {
      for chunk in chunks {
        if clock.may_hold(chunk.time, second) { open_chunk(chunks, chunk.file, edit opened) }
      }
    }
  }

  opened
}

// Returns the warning about a sensor that isn't trimmed, and has these needed files discarded.
pub fn stranded_warning(sensor: Int, files: Set<Text>) -> Text {
  if files.is_empty() { return "" }
  count = files.size.with_noun("chunk", "chunks")
  "trimmer: discard/s{sensor} holds {count} to keep, so trim s{sensor} before you delete it\n"
}

// Whether a snapshot or a delta of a known clock may hold some second of the window.
fn has_recording(chunks: [Recorded], clock: Knowledge, window: Stretch) -> Bool {
  if clock is :unknown { return false }
  for second in window.start..=window.start + window.length {
    for chunk in chunks {
      is_recording = chunk.kind == "snapshot" or chunk.kind == "delta"
      if is_recording and clock.may_hold(chunk.time, second) { return true }
    }
  }

  false
}

// Like `when`, but a time outside the readings goes by the offsets that the nearest one allows.
fn Knowledge.likely(self, time: Int) -> (Int, Int) {
  taken = @taken()
  if taken.min_by(r => (r.sensor - time).abs()) is some(nearest)
      and (taken.all(r => time < r.sensor) or taken.all(r => time > r.sensor)) {
    middle = nearest.trial + time - nearest.sensor
    return (middle - nearest.error, middle + nearest.error)
  }

  @when(time)
}

fn is_likely_recorded(chunks: [Recorded], clock: Knowledge, window: Stretch) -> Bool {
  if clock is :unknown { return false }
  for chunk in chunks.filter(chunk => chunk.kind != "calibration") {
    (first, _) = clock.likely(chunk.time.start)
    (_, last) = clock.likely(chunk.time.start + chunk.time.length)
    for second in window.start..=window.start + window.length {
      if first <= second <= last { return true }
    }
  }

  false
}

fn is_between(taken: [Taken], window: Stretch) -> Bool {
  for second in window.start..=window.start + window.length {
    if taken.any(r => r.trial <= second) and taken.any(r => r.trial >= second) { return true }
  }

  false
}

// Returns the warnings about clocks that miss the recording, and about those of the first
// `moments` that do.
pub fn Round.warnings(self, sensors: [List<Recorded>], moments: Int) -> Text {
  var text = "", recorded_moments = Set<Int>()
  for at, chunks in sensors {
    var is_in_a_moment = false
    for number, window in @windows() {
      if has_recording(chunks, @clocks[at], window) { is_in_a_moment = true }
      if is_likely_recorded(chunks, @clocks[at], window) { recorded_moments.add(number) }
    }

    if @clocks[at] is not :unknown and chunks.size > 0 and not is_in_a_moment {
      text += "trimmer: s{at} recorded nothing in any moment, so check its offset\n"
    }

    taken = @clocks[at].taken()
    if taken.size > 0 and not @windows().any(window => is_between(taken, window)) {
      text += "trimmer: no moment lies between s{at}'s readings, so check them\n"
    }
  }

  for number in 0..moments {
    if @clocks.any(clock => clock is not :unknown) and not recorded_moments.has(number) {
      text += "trimmer: no sensor is known to have recorded moment {number + 1}, so check its times\n"
    }
  }

  text
}
