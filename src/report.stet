// The words and tables of the preview.
import printf
import unicode
import ./clock
import ./moments { Mark }
import ./replay
import ./sensor { Sensor, Tally, tally }
import ./timeline { Width }
import ./trial { Trial }
import ./warnings { Doubt }

fn amount(total: Tally) -> Text {
  "{total.chunks.with_noun("chunk", "chunks")} ({printf.format_size(total.bytes, :decimal)})"
}

// Counts the chunks that will be in the sensors' folders after a trim.
fn kept(sensors: [Sensor]) -> Tally {
  staying = tally(sensors, :keep)
  returning = tally(sensors, :bring_back)
  Tally { chunks: staying.chunks + returning.chunks, bytes: staying.bytes + returning.bytes }
}

fn totals_row(title: Str, offset: Str, sensors: [Sensor]) -> List<Text> {
  [title, offset, amount(kept(sensors)), amount(tally(sensors, :discard))]
}

fn totals(sensors: [Sensor]) -> Text {
  var rows: List<List<Text>> = [["Sensor", "Offset", "Keep", "Discard"]]
  for at, sensor in sensors {
    offset = match sensor.timing {
      :unknown => "unknown"
      :offset(known) => "{clock.show(known)} s"
      :readings(drift) => drift.offsets().show()
    }

    rows.push(totals_row(sensor.name, offset, sensors[at..at + 1]))
  }

  rows.push(totals_row("Total", "", sensors))
  var text = unicode.format_table(rows, [:left, :right])
  returning = tally(sensors, :bring_back)
  if returning.chunks > 0 {
    text += "Don't delete the discard folder before the trim: it holds {amount(returning)} to keep.\n"
  }

  text
}

fn moment_list(marks: [Mark], sensors: [Sensor]) -> Text {
  var rows: List<List<Text>> = [["Moment", "Window", "Needs"]]
  for at, mark in marks {
    found = replay.assess(sensors, mark.window)
    var row: List<Text> = ["{at + 1} {mark.name}", mark.window.show(), amount(found.needs)]
    if not found.gaps.is_empty() { row.push(found.gaps.join(", ")) }
    rows.push(row)
  }

  unicode.format_table(rows, [])
}

fn stretch_list(sensors: [Sensor]) -> Text {
  var rows: List<List<Text>> = [["Sensor", "Kept stretches"]]
  for sensor in sensors {
    stretches = timeline.kept_stretches(sensor)
    if stretches.is_empty() {
      rows.push([sensor.name, if sensor.timing is :unknown { "all" } else { "none" }])
    }

    suffix = if sensor.timing is :readings(_) { " on its own clock" } else { "" }
    for at, stretch in stretches {
      rows.push([if at == 0 { sensor.name } else { "" }, stretch.show() + suffix])
    }
  }

  unicode.format_table(rows, [])
}

pub fn preview(trial: Trial, width: Width) -> Text {
  sensors = trial.sensors_to_trim()
  [
    moment_list(trial.marks, sensors),
    timeline.draw(trial.marks, sensors, width),
    stretch_list(sensors),
    totals(sensors),
  ].join("\n")
}

// Says what a trim has done. Moving a file frees no space, so it also says how to do that.
pub fn outcome(trial: Trial, discard_path: Str, doubts: [Doubt]) -> Text {
  moved = tally(trial.sensors_to_trim(), :discard)
  earlier = tally(trial.sensors, :leave_discarded)
  returned = tally(trial.sensors_to_trim(), :bring_back)
  var text = "Discarded {amount(moved)}.\n"
  if returned.chunks > 0 { text += "Brought back {amount(returned)}.\n" }

  // There's no advice about a discard folder that holds nothing.
  if moved.chunks + earlier.chunks == 0
      and not doubts.any(doubt => doubt is :strays(_, _) | :stranded(_, _)) {
    return text
  }

  folder = printf.replace_control_chars(discard_path)
  if not doubts.is_empty() {
    return text + "Don't delete {folder} until you've checked the warnings.\n"
  }

  text + advise_deleting(folder, moved.bytes + earlier.bytes)
}

// A claim on main's `trim` says when this may be called.
fn advise_deleting(folder: Str, bytes: Int) -> Text {
  "To free {printf.format_size(bytes, :decimal)}, delete {folder}.\n"
}
