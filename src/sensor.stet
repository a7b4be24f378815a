// One sensor of a trial: its chunks, where each one is now, and where it should be.
import ./clock { Bounds, Span }
import ./index { Chunk, Index }
import ./retention { Fate }
import ./timing { Timing }

pub type Place =
  | sensor_folder
  | discard_folder
  | both_folders  // One file has both names, as a move that's cut short can leave it.
  | nowhere

// What's on the disk for a chunk.
pub data Stored { place: Place, bytes: Int }

// `bounds`, `stored` and `fates` have an item for each chunk of the index.
pub type Sensor {
  pub readonly name: Text,
  pub readonly index: Index,
  pub readonly timing: Timing,
  pub readonly bounds: List<Bounds>,  // These are found once, since every moment goes over them.
  pub readonly stored: List<Stored>,
  pub readonly fates: List<Fate>,
  pub readonly unlisted: List<Text>,  // The files in its folder that have no row in the index.
} where stored.size == index.chunks.size and fates.size == index.chunks.size
  claim @timing.gives(@index.chunks, @bounds)

  // A kept chunk only needs kept ones.
  claim every at, chunk in @index.chunks {
    if @fates[at] != :unneeded { retention.has_links_kept(chunk, @fates) }
  }

pub fn Sensor.new(
  name: Str,
  take index: Index,
  take timing: Timing,
  take stored: List<Stored>,
  take unlisted: List<Text>,
  windows: [Span],
) -> Sensor {
  require stored.size == index.chunks.size
  claim result.is_planned_for(windows)
  claim result.name == name and result.timing == timing and result.stored == stored
  claim result.index.chunks == index.chunks and result.unlisted == unlisted

  bounds = timing.bounds_of_all(index.chunks)
  fates = retention.decide(index, timing, bounds, windows)
  Sensor { name, index, timing, bounds, stored, fates, unlisted }
}

pub fn Sensor.is_planned_for(self, windows: [Span]) -> Bool {
  @fates == retention.decide(@index, @timing, @bounds, windows)
}

// Returns what the sensor would keep if this were the only window.
pub fn Sensor.fates_for(self, window: Span) -> List<Fate> {
  retention.decide(@index, @timing, @bounds, [window])
}

// Whether a snapshot or a delta that may have been recorded in the window passes the test.
fn Sensor.has_recording(self, window: Span, counts: fn(Chunk) -> Bool) -> Bool {
  for at, chunk in @index.chunks {
    if @bounds[at].touches(window) and chunk.kind != :calibration and counts(chunk) { return true }
  }

  false
}

// Whether the sensor is known to have recorded nothing in the window.
pub fn Sensor.is_silent_in(self, window: Span) -> Bool {
  @timing is not :unknown and not @has_recording(window, _ => true)
}

// Whether the sensor shows that the window was recorded. An open end isn't enough, since it touches
// any window on its side, however mistyped.
pub fn Sensor.vouches_for(self, window: Span) -> Bool {
  match @timing {
    :unknown => false
    :offset(_) => @has_recording(window, _ => true)
    :readings(drift) =>
      @has_recording(window, chunk => drift.likely_touches(chunk.start, chunk.end, window))
  }
}

// What a trim does about a chunk.
pub type Action =
  | keep
  | discard
  | bring_back  // An earlier trim discarded it, and it's needed now.
  | report_missing
  | leave_discarded
  | ignore  // It isn't needed, and it's gone already.

table action_for(is_kept: Bool, place: Place) -> Action {
  true  | :sensor_folder or :both_folders => :keep
  true  | :discard_folder                 => :bring_back
  true  | :nowhere                        => :report_missing
  false | :sensor_folder or :both_folders => :discard
  false | :discard_folder                 => :leave_discarded
  false | :nowhere                        => :ignore
}

pub fn Sensor.action(self, at: Size) -> Action {
  require at < @fates.size

  action_for(@fates[at].is_kept(), @stored[at].place)
}

pub fn Sensor.has_any(self, action: Action) -> Bool {
  for at in 0..@fates.size {
    if @action(at) == action { return true }
  }

  false
}

// Whether the index lists this file, and no chunk of that name is kept.
pub spec fn Sensor.may_discard(self, file: Str) -> Bool {
  (any chunk in @index.chunks { chunk.file == file }) and every at, chunk in @index.chunks {
    if chunk.file == file { @fates[at] == :unneeded }
  }
}

pub spec fn Sensor.keeps(self, file: Str) -> Bool {
  any at, chunk in @index.chunks { chunk.file == file and @fates[at] != :unneeded }
}

pub data Tally { chunks: Int = 0, bytes: Int = 0 }

// Adds up the chunks that get this action.
pub fn tally(sensors: [Sensor], action: Action) -> Tally {
  var total = Tally {}
  for sensor in sensors {
    for at, stored in sensor.stored {
      if sensor.action(at) != action { continue }
      total.chunks += 1
      total.bytes += stored.bytes
    }
  }

  total
}
