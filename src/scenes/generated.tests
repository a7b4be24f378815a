// Generated trials, compared with the slow model in src/model.tests.
import printf
import server/scenarios { CommandResult, read_file, remove_file, run_command, write_file }
import /src/model { Knowledge, Recorded, Round, Step, Stretch }
import ./samples { Sample, with_trial }
import ./steps { cut_short, expect_when }

with scenarios

fn sample_of(sensors: [List<Recorded>]) -> Sample {
  var indexes = List<(Text, Text)>()
  for at, chunks in sensors { indexes.push(("s{at}", model.index_csv(chunks))) }
  Sample { indexes, filling: :own_path }
}

fn write_round(round: Round) {
  write_file("t/moments.csv", round.moments_csv())
  write_file("t/clocks.csv", round.clocks_csv())
  if round.syncs_csv() is some(text) {
    write_file("t/syncs.csv", text)
  } else if read_file("t/syncs.csv") is not none {
    remove_file("t/syncs.csv")
  }
}

// Trims with the round's moments and clocks, and compares every file with the model.
fn check_round(sensors: [List<Recorded>], round: Round) {
  write_round(round)
  preview = run_command("preview t")
  trimmed = run_command("trim t")
  expect trimmed.stdout.starts_with(preview.stdout) and trimmed.stderr == preview.stderr
  expect trimmed.stderr == round.warnings(sensors, round.windows().size)
  expect trimmed.exit_code == if trimmed.stderr == "" { 0 } else { 1 }
  expect preview.exit_code == trimmed.exit_code

  var first_needs = ""
  for at, chunks in sensors {
    kept = model.replay_files(chunks, round.clocks[at], round.windows())
    for_first = model.replay_files(chunks, round.clocks[at], [round.first])
    for chunk in chunks {
      path = "s{at}/{chunk.file}"
      (here, not_here) = if kept.has(chunk.file) { ("t", "t/discard") } else { ("t/discard", "t") }

      expect read_file("{here}/{path}") == path and read_file("{not_here}/{path}") is none
      if for_first.has(chunk.file) { first_needs += "{path}\n" }
    }
  }

  warnings = round.warnings(sensors, 1)
  expect run_command("needs t 1") == CommandResult {
    exit_code: if warnings == "" { 0 } else { 1 },
    stdout: first_needs,
    stderr: warnings,
  }
}

test "after each of two trims, just what a replay opens is kept" (
  steps: [List<Step>; 2],
  rounds: [Round; 2],
) {
  sensors = steps.map(each => model.record(each))
  with_trial(sample_of(sensors), () => {
    for round in rounds { check_round(sensors, round) }
  })
}

// Returns those of a sensor's chunks that are in the discard folder. Each has to be in one place.
fn discarded_files(sensor: Int, chunks: [Recorded]) -> Set<Text> {
  var files = Set<Text>()
  for chunk in chunks {
    path = "s{sensor}/{chunk.file}"
    expect [read_file("t/{path}"), read_file("t/discard/{path}")].filter_map(text => text) == [path]
    if read_file("t/{path}") is none { files.add(chunk.file) }
  }

  files
}

// Trims one of the two sensors, and compares every file, warning and count with the model.
fn check_one_sensor(sensors: [List<Recorded>], round: Round, chosen: Int) {
  other = 1 - chosen
  before = [0, 1].map(at => discarded_files(at, sensors[at]))
  kept = [0, 1].map(at => model.replay_files(sensors[at], round.clocks[at], round.windows()))
  unneeded = Set.of(sensors[chosen].map(chunk => chunk.file)).difference(kept[chosen])

  preview = run_command("preview t --sensor s{chosen}")
  trimmed = run_command("trim t --sensor s{chosen}")
  expect discarded_files(chosen, sensors[chosen]) == unneeded
  expect discarded_files(other, sensors[other]) == before[other]

  warnings = round.warnings(sensors, round.windows().size)
    + model.stranded_warning(other, before[other].intersection(kept[other]))
  expect trimmed.stderr.lines().sorted() == warnings.lines().sorted()
  expect trimmed.exit_code == if warnings == "" { 0 } else { 1 }
  expect preview.stderr == trimmed.stderr and preview.exit_code == trimmed.exit_code

  var outcome = "\nDiscarded {amount_of(unneeded.difference(before[chosen]))}.\n"
  returned = before[chosen].difference(unneeded)
  if not returned.is_empty() { outcome += "Brought back {amount_of(returned)}.\n" }
  if not (unneeded.is_empty() and before[other].is_empty()) {
    outcome += if warnings == "" {
      "To free {size_of(unneeded.keys() + before[other].keys())}, delete t/discard.\n"
    } else {
      "Don't delete t/discard until you've checked the warnings.\n"
    }
  }

  expect trimmed.stdout == preview.stdout + outcome
}

// A chunk holds its own path, which starts with s0/ or s1/.
fn size_of(files: [Text]) -> Text {
  printf.format_size(files.sum(file => 3 + file.size), :decimal)
}

fn amount_of(files: Set<Text>) -> Text {
  "{files.size.with_noun("chunk", "chunks")} ({size_of(files.keys())})"
}

test "trimming each sensor in turn, in either order, leaves a whole trim nothing to move" (
  steps: [List<Step>; 2],
  earlier: Round?,
  round: Round,
  is_reversed: Bool,
) {
  sensors = steps.map(each => model.record(each))
  with_trial(sample_of(sensors), () => {
    if earlier is some(first) { check_round(sensors, first) }
    write_round(round)
    for chosen in if is_reversed { [1, 0] } else { [0, 1] } {
      check_one_sensor(sensors, round, chosen)
    }

    after = [0, 1].map(at => discarded_files(at, sensors[at]))
    check_round(sensors, round)
    expect [0, 1].map(at => discarded_files(at, sensors[at])) == after
  })
}

test "a preview of one sensor is that of a trial with no other" (
  steps: [List<Step>; 2],
  earlier: Round,
  round: Round,
  is_second: Bool,
) {
  sensors = steps.map(each => model.record(each))
  (chosen, other) = if is_second { ("s1", "s0") } else { ("s0", "s1") }
  with_trial(sample_of(sensors), () => {
    check_round(sensors, earlier)
    write_round(round)
    shown = run_command("preview t --sensor {chosen}").stdout
    remove_file("t/{other}/index.csv")
    expect shown.starts_with("Moment") and shown == run_command("preview t").stdout
  })
}

test "when answers as the model does, for each second" (round: Round) {
  with_trial(sample_of([[], []]), () => {
    write_round(round)
    for time in -1..=28 { expect_when("t s0 {time}", round.clocks[0].answer(time)) }
  })
}

test "whatever an index loses, the chunks that it no longer lists are counted" (
  steps: [List<Step>; 2],
  round: Round,
  rows_left: u8?,
) {
  sensors = steps.map(each => model.record(each))
  with_trial(sample_of(sensors), () => {
    check_round(sensors, round)

    chunks = sensors[0]
    listed = Int(rows_left else 0) % (chunks.size + 1)
    write_file("t/s0/index.csv", model.index_csv(chunks[..listed]))
    if rows_left is none { remove_file("t/s0/index.csv") }

    kept = model.replay_files(chunks, round.clocks[0], round.windows())
    lost = chunks[listed..].count(chunk => not kept.has(chunk.file))
    result = run_command("trim t")
    if lost == 0 {
      expect not result.stderr.contains("no index accounts for")
    } else {
      expect result.stderr.contains("discard/s0 holds {lost.with_noun("file", "files")} (")
      expect result.exit_code == 1 and not result.stdout.contains("To free")
    }

    // These stayed in the sensor's folder, and what they need may have just been discarded.
    stayed = if rows_left is none { 0 } else { chunks.size - listed - lost }
    if stayed == 0 {
      expect not result.stderr.contains("not in its index")
    } else {
      expect result.stderr.contains("s0 has {stayed.with_noun("file", "files")} not in its index")
      expect result.exit_code == 1 and not result.stdout.contains("To free")
    }
  })
}

test "wherever an index is cut, a trim that exits with 0 has kept what the whole one needs" (
  steps: [List<Step>; 2],
  round: Round,
  bytes_lost: u16,
  has_cr: Bool,
) {
  sensors = steps.map(each => model.record(each))
  with_trial(sample_of(sensors), () => {
    write_round(round)
    whole = model.index_csv(sensors[1]).replace("\n", if has_cr { "\r\n" } else { "\n" })
    left = whole[..whole.size - Int(bytes_lost) % (whole.size + 1)]
    write_file("t/s1/index.csv", left)

    result = run_command("trim t")
    if result.exit_code == 0 {
      for file in model.replay_files(sensors[1], round.clocks[1], round.windows()) {
        expect read_file("t/s1/{file}") is not none
      }
    }

    if left.ends_with("\n") {
      is_clean = left == whole and round.warnings(sensors, round.windows().size) == ""
      expect result.exit_code == if is_clean { 0 } else { 1 }
      return
    }

    stderr = "trimmer: t/s1/index.csv:{max(left.lines().size, 1)}: {cut_short}\n"
    expect result == CommandResult { exit_code: 2, stderr }
    for at, chunks in sensors {
      expect chunks.all(chunk => read_file("t/s{at}/{chunk.file}") is not none)
    }
  })
}

// Returns the warnings about those of the first sensor's `empty` chunks that the windows need.
fn empty_warnings(
  chunks: [Recorded],
  empty: Set<Text>,
  clock: Knowledge,
  windows: [Stretch],
) -> Text {
  needed = model.replay_files(chunks, clock, windows)
  chunks
    .filter(chunk => needed.has(chunk.file) and empty.has(chunk.file))
    .map(chunk => "trimmer: s0/{chunk.file} is needed, but it's empty\n")
    .join("")
}

test "whichever chunks are empty, in either folder, just the needed ones are reported" (
  steps: [List<Step>; 2],
  earlier: Round,
  round: Round,
  emptied: List<u8>,
) {
  sensors = steps.map(each => model.record(each))
  with_trial(sample_of(sensors), () => {
    check_round(sensors, earlier)

    chunks = sensors[0]
    empty = Set.of(emptied.map(choice => model.choose(chunks, choice)))
    for chunk in chunks.filter(chunk => empty.has(chunk.file)) {
      folder = if read_file("t/s0/{chunk.file}") is none { "t/discard" } else { "t" }
      write_file("{folder}/s0/{chunk.file}", "")
    }

    write_round(round)
    for (command, windows) in [
      ("needs t 1", round.windows().first_items(1)),
      ("preview t", round.windows()[..]),
      ("trim t", round.windows()[..]),
    ] {
      warnings = empty_warnings(chunks, empty, round.clocks[0], windows)
        + round.warnings(sensors, windows.size)
      result = run_command(command)
      expect result.stderr == warnings
      expect result.exit_code == if warnings == "" { 0 } else { 1 }
      expect warnings == "" or not result.stdout.contains("To free")
    }

    kept = model.replay_files(chunks, round.clocks[0], round.windows())
    for chunk in chunks {
      folder = if kept.has(chunk.file) { "t" } else { "t/discard" }
      expect read_file("{folder}/s0/{chunk.file}") is not none
    }
  })
}

test "whatever is gone or added, needs warns about a trial's one moment as a preview does" (
  steps: [List<Step>; 2],
  round: Round,
  gone: List<u8>,
  has_extra: [Bool; 4],
) {
  sensors = steps.map(each => model.record(each))
  with_trial(sample_of(sensors), () => {
    check_round(sensors, Round { ..round, more: [] })

    files = ["index.csv"] + sensors[0].map(chunk => chunk.file)
    for choice in gone {
      path = "t/s0/{files[Int(choice) % files.size]}"
      if read_file(path) is not none { remove_file(path) }
    }

    for at, folder in ["s1", "photos", "discard", "discard/s1"] {
      if has_extra[at] { write_file("t/{folder}/extra", "") }
    }

    preview = run_command("preview t")
    listing = run_command("needs t 1")
    expect listing.stderr == preview.stderr and listing.exit_code == preview.exit_code
  })
}
