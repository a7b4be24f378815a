import ./index
import ./moments
import ./sensor { Stored }
import ./offsets
import ./syncs
import ./timing { Timing }

// Plans a sensor with these rows in its index. A chunk whose name is "lost" isn't on the disk.
fn planned(rows: Str, timing: Timing, marks: [Mark]) -> Sensor {
  listed = index.parse("file,kind,start,end,base,calibration\n{rows}\n")
  stored = listed.chunks.map(chunk => {
    Stored { place: if chunk.file == "lost" { :nowhere } else { :sensor_folder }, bytes: 1 }
  })

  Sensor("imu", listed, timing, stored, [], marks.map(mark => mark.window))
}

// Returns the row of moments and the sensor's row.
fn drawn(rows: Str, windows: Str, width: Width, timing: Timing = :offset(0)) -> List<Text> {
  marks = moments.parse("name,start,end\n{windows}")
  lines = draw(marks, [planned(rows, timing, marks)], width)
  lines.lines()[1..3].map(line => Text(line["Moments  ".size..]))
}

fn stretches(rows: Str, windows: Str) -> List<Text> {
  marks = moments.parse("name,start,end\n{windows}")
  kept_stretches(planned(rows, :offset(0), marks)).map(span => span.show())
}

test "a pause is blank, a lost chunk stands out, and an old calibration isn't drawn" {
  rows = "c,calibration,-9999,-9999,,\nlost,snapshot,0,2,,c\na,delta,2,4,lost,\nb,snapshot,7,10,,"
  expect drawn(rows, ",3,3", 10) == ["|   1      |", "|!!##   ...|"]
}

test "a kept chunk shows, however short it is" {
  rows = "a,snapshot,0,50,,\nb,snapshot,50.1,50.1,,\nc,snapshot,50.2,100,,\nd,snapshot,101,101,,"
  expect drawn(rows, ",50.1,50.1\n,101,101", 5) == ["|  1 2|", "|..#.#|"]
}

test "the numbers of two moments don't run together" {
  expect drawn("a,snapshot,0,10,,", ",0,1\n,1,3\n,5,9", 10)[0] == "|1==  3=== |"
}

test "a trial may be one instant, or as long as times allow" {
  expect drawn("a,snapshot,5,5,,", ",5,5", 3) == ["|1==|", "|###|"]
  expect drawn("a,snapshot,1,4000000000,,", ",-4000000000,0", 3, :offset(4_000_000_000))
    == ["|1  |", "|  .|"]
}

fn by_readings(rows: Str) -> Timing {
  text = "sensor,sensor_time,trial_time,error\n{rows}"
  drift = syncs.parse(text, offsets.parse("sensor,offset\n")).of("imu") else panic("it has a row")
  :readings(drift)
}

test "an open end runs to the edge, and each other end counts toward the extent" {
  timing = by_readings("imu,100,9,1\nimu,200,20,0")
  expect drawn("a,snapshot,-999,0,,", ",0,1", 10, timing) == ["|1         |", "|##########|"]
  expect drawn("a,snapshot,-999,0,,", ",19,20", 10, timing) == ["|         1|", "|.         |"]
  expect drawn("a,snapshot,300,999,,", ",10,11", 10, timing) == ["|1         |", "|         .|"]
  expect drawn("a,snapshot,-999,999,,", ",3,4", 4, timing) == ["|1===|", "|####|"]
}

test "a stretch runs through a pause, and ends at a chunk that isn't kept" {
  rows = "a,snapshot,0,1,,\nb,delta,1.1,2,a,\nc,delta,2.1,3,b,\nd,snapshot,3.1,4,,"
  expect stretches(rows, ",1.5,1.5\n,3.5,9") == ["0 to 2 s", "3.1 to 4 s"]
}

test "stretches are in order and apart, even if the chunks aren't" {
  rows = "late,snapshot,20,30,,\nlong,snapshot,0,9,,\nshort,snapshot,1,2,,\nlast,snapshot,3,8,,"
  expect stretches(rows + "\nbetween,snapshot,10,11,,", ",5,5\n,25,25")
    == ["0 to 9 s", "20 to 30 s"]
}

test "a stretch ends at a chunk that's missing" {
  rows = "a,snapshot,0,1,,\nlost,snapshot,1,2,,\nb,snapshot,2,3,,"
  expect stretches(rows, ",0,3") == ["0 to 1 s", "2 to 3 s"]
}

test "a stretch doesn't run through a discarded chunk that began before a kept one" {
  rows = "s0,snapshot,0,0,,\nd0,delta,0,60,s0,\ns1,snapshot,30,30,,\nd1,delta,60,90,s1,"
  expect stretches(rows, ",70,75") == ["30 to 30 s", "60 to 90 s"]
}

test "after a pause, a dropped chunk only ends a stretch if it starts before the kept one" {
  (start, expected) = each(("12", "0 to 20 s"), ("11.999999999", "0 to 10 s, 12 to 20 s"))
  b = "b,snapshot,{start},15,,"
  c = "c,snapshot,12,20,,"
  rows = each("{b}\n{c}", "{c}\n{b}")
  expect stretches("a,snapshot,0,10,,\n{rows}", ",1,2\n,18,19").join(", ") == expected
}

type Second = Int where 0 <= it <= 6
type Outcome = kept | unneeded | lost
data Recorded { from: Second, to: Second, outcome: Outcome }

fn Recorded.span(self) -> Span {
  Span { start: Seconds(min(@from, @to)), end: Seconds(max(@from, @to)) }
}

// Returns the stretches of these snapshots. Each that's needed is the base of a delta in a much
// later moment, so that any of them can be kept without the others.
fn stretches_of(chunks: [Recorded]) -> List<Span> {
  var rows = "file,kind,start,end,base,calibration\n", stored = List<Stored>()
  for at, chunk in chunks {
    rows += "s{at},snapshot,{chunk.span().start},{chunk.span().end},,\n"
    stored.push(Stored {
      place: if chunk.outcome == :lost { :nowhere } else { :sensor_folder },
      bytes: 1,
    })

    if chunk.outcome == :unneeded { continue }
    rows += "d{at},delta,99,99,s{at},\n"
    stored.push(Stored { place: :nowhere, bytes: 0 })
  }

  kept_stretches(
    Sensor("imu", index.parse(rows), :offset(0), stored, [], [Span { start: 99, end: 99 }])
  )
}

fn is_within(spans: [Span], half_seconds: Int) -> Bool {
  spans.any(span => span.start.units <= half_seconds * 500_000_000 <= span.end.units)
}

fn check_stretches(chunks: [Recorded]) {
  found = stretches_of(chunks)
  kept = chunks.filter(chunk => chunk.outcome == :kept).map(chunk => chunk.span())
  dropped = chunks.filter(chunk => chunk.outcome != :kept).map(chunk => chunk.span())
  for instant in 0..=12 {
    if is_within(kept, instant) {
      expect is_within(found, instant)
    } else if is_within(dropped, instant) {
      expect not is_within(found, instant)
    }
  }

  // Each begins and ends with a kept chunk, and a dropped one recorded some time before the next.
  // That leaves just one right answer, whatever the order of the rows.
  for at, stretch in found {
    expect kept.any(span => span.start == stretch.start)
    expect kept.any(span => span.end == stretch.end)
    if found.get(at + 1) is some(next) {
      expect stretch.end < next.start
      expect dropped.any(span => stretch.end < span.end and span.start < next.start)
    }
  }
}

// A few chunks leave more gaps than many do, so this tries each short run of them.
test "stretches hold all that's kept, and beyond that only pauses" (chunks: [Recorded; 24]) {
  for count in 0..=6 {
    for first in 0..=chunks.size - count { check_stretches(chunks[first..first + count]) }
  }
}
