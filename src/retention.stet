// Decides which of a sensor's chunks to keep.
import ./clock { Bounds, InputSeconds, Seconds, Span }
import ./drift { Drift }
import ./index { Chunk, Index }
import ./timing { Timing }

pub type Fate =
  | marked         // It may have been recorded during a marked window.
  | supporting     // A kept chunk can't be read without it.
  | unknown_clock  // Nobody can tell when it was recorded.
  | unneeded

pub fn Fate.is_kept(self) -> Bool { self != :unneeded }

// Whether the chunk holds this instant of the trial's clock.
spec fn records(chunk: Chunk, offset: InputSeconds, instant: Seconds) -> Bool {
  chunk.start.units <= instant.units - offset.units <= chunk.end.units
}

// Whether a clock that runs forward, and keeps within the readings, could put the instant in the
// chunk.
spec fn may_record(chunk: Chunk, drift: Drift, instant: Seconds) -> Bool {
  (any began: Seconds { began <= instant and drift.allows(chunk.start, began) })
    and any ended: Seconds { instant <= ended and drift.allows(chunk.end, ended) }
}

spec fn touches(chunk: Chunk, timing: Timing, window: Span) -> Bool {
  match timing {
    :unknown => true
    :offset(offset) => chunk.start.units <= window.end.units - offset.units
      and window.start.units - offset.units <= chunk.end.units
    :readings(drift) =>
      drift.allows_by(chunk.start, window.end) and drift.allows_from(chunk.end, window.start)
  }
}

pub spec fn needs(chunk: Chunk, other: Int) -> Bool {
  (chunk.base is some(base) and base == other)
    or (chunk.calibration is some(used) and used == other)
}

// Whether a player that has only the kept chunks can read the one at `at`.
spec fn is_replayable(chunks: [Chunk], fates: [Fate], at: Int) -> Bool {
  decreases max(at, 0)

  if not (0 <= at < chunks.size and at < fates.size) or fates[at] == :unneeded { return false }
  chunk = chunks[at]
  has_base = chunk.kind != :delta
    or (chunk.base is some(base) and base < at and is_replayable(chunks, fates, base))
  has_calibration = if chunk.calibration is some(used) {
    used < at and is_replayable(chunks, fates, used)
  } else {
    true
  }

  has_base and has_calibration
}

// Returns a fate for each chunk of the index. The windows are on the trial's clock.
pub fn decide(index: Index, timing: Timing, bounds: [Bounds], windows: [Span]) -> List<Fate> {
  proved require timing.gives(index.chunks, bounds)
  claim result.size == index.chunks.size

  // Every recorded instant within a marked window is kept.
  claim if timing is :offset(known) {
    every at, chunk in index.chunks {
      every window in windows {
        every instant: Seconds {
          if window.start <= instant <= window.end and records(chunk, known, instant) {
            result[at] != :unneeded
          }
        }
      }
    }
  }

  claim if timing is :readings(drift) {
    every at, chunk in index.chunks {
      every window in windows {
        every instant: Seconds {
          if window.start <= instant <= window.end and may_record(chunk, drift, instant) {
            result[at] != :unneeded
          }
        }
      }
    }
  }

  // A kept chunk keeps its base and its calibration, and so on back to a snapshot.
  claim every at, fate in result {
    if fate != :unneeded { is_replayable(index.chunks, result, at) }
  }

  // A sensor with neither an offset nor readings loses nothing.
  claim if timing is :unknown {
    every fate in result { fate != :unneeded }
  }

  // Nothing else is kept.
  claim if timing is not :unknown {
    every at, fate in result {
      fate == :unneeded
        or (any window in windows { touches(index.chunks[at], timing, window) })
        or any later in at + 1..result.size {
          result[later] != :unneeded and needs(index.chunks[later], at)
        }
    }
  }

  var fates = bounds.map(recorded => own_fate(recorded, timing, windows))
  keep_chains(index, edit fates)
  fates
}

// Returns the fate that a chunk has if no other needs it.
fn own_fate(recorded: Bounds, timing: Timing, windows: [Span]) -> Fate {
  if timing is :unknown { return :unknown_clock }
  if windows.any(window => recorded.touches(window)) { :marked } else { :unneeded }
}

pub spec fn has_links_kept(chunk: Chunk, fates: [Fate]) -> Bool {
  (if chunk.base is some(base) { base < fates.size and fates[base] != :unneeded })
    and (if chunk.calibration is some(used) { used < fates.size and fates[used] != :unneeded })
}

// A chunk only needs earlier ones, so one pass from the last to the first finds every chain.
fn keep_chains(index: Index, edit fates: List<Fate>) {
  require fates.size == index.chunks.size
  claim fates.size == index.chunks.size
  claim every at, fate in fates {
    if fate != :unneeded { has_links_kept(index.chunks[at], fates) }
  }

  claim only_adds_support(index.chunks, old fates, fates)

  for at, chunk in reverse index.chunks {
    // A chunk's fate is final once the pass has reached it, so its links are only followed once.
    invariant every done in at..fates.size {
      if fates[done] != :unneeded { has_links_kept(index.chunks[done], fates) }
    }

    if not fates[at].is_kept() { continue }
    if chunk.base is some(base) and not fates[base].is_kept() { fates[base] = :supporting }
    if chunk.calibration is some(used) and not fates[used].is_kept() { fates[used] = :supporting }
  }
}

// Whether each fate that changed is that of a chunk which a later, kept one needs.
spec fn only_adds_support(chunks: [Chunk], before: [Fate], after: [Fate]) -> Bool {
  before.size == after.size == chunks.size and every at, fate in after {
    fate == before[at]
      or (before[at] == :unneeded and fate == :supporting and any later in at + 1..after.size {
        after[later] != :unneeded and needs(chunks[later], at)
      })
  }
}
