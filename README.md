# trimmer

Trimmer is a command that frees disk space after a rescue robot's practice run. The operators mark
the moments that they want to replay, and it keeps the recorded files that those moments need. It
moves the rest to a discard folder, which you delete when you're satisfied. It never deletes a file
itself.

## The words that it uses
- A **trial** is one run. It has a folder, with a folder inside for each sensor.
- A sensor records in files called **chunks**, and lists them in its **index**.
- A chunk is a **snapshot**, which is complete, a **delta**, which only has the changes since an
  earlier chunk, or a **calibration**, which other chunks may need in order to be read.
- A delta's **chain** is the chunks that it builds on, back to a snapshot.
- A **moment** is something that an operator marked. Its **window** is the time from its start to
  its end, on the trial's clock.
- Each sensor has a clock of its own, and its **offset** is what to add to get the trial's time.
- If a clock drifts, you give readings instead. A **reading** says what the sensor's clock and the
  trial's showed at the same instant.

A trim keeps each chunk that may have been recorded in a window, along with its chain and its
calibrations. A sensor that has neither an offset nor readings keeps everything.

## Try it
Run these from the project's folder. They build the program, make a small trial, and preview it.

    stet build -o tmp/trimmer
    sh demo.sh tmp/trial
    tmp/trimmer preview tmp/trial

A preview changes nothing. It lists the moments, draws a timeline (`--width` sets its columns), and
then gives the stretches of time and the sizes that each sensor would keep:

    Moment                Window          Needs
    1 víctima encontrada  72 to 95 s      26 chunks (1.1 MB)
    2 track stuck         210 to 224.5 s  24 chunks (930.0 kB)

              0 s                                                  302.5 s
    Moments  |              1====                      2===               |
    camera   |............+#######....................#####...............|
    lidar    |...........++#######...............++++#######..............|
    thermal  all kept, since its clock offset is unknown
    # in a moment  + needed to read those  . not needed  ! needed, but missing

    Sensor   Kept stretches
    camera   62.5 to 98.5 s
             202.5 to 226.5 s
    lidar    60 to 100 s
             180 to 230 s
    thermal  all

    Sensor    Offset  Keep                  Discard
    camera     2.5 s  16 chunks (1.2 MB)    60 chunks (4.8 MB)
    lidar    -1000 s  10 chunks (450.0 kB)  21 chunks (1.1 MB)
    thermal  unknown  11 chunks (200.0 kB)  0 chunks (0 B)
    Total             37 chunks (1.9 MB)    81 chunks (5.8 MB)

If that looks right, trim the trial:

    tmp/trimmer trim tmp/trial

That prints the same preview, moves the unneeded chunks, and ends with these lines:

    Discarded 81 chunks (5.8 MB).
    To free 5.8 MB, delete tmp/trial/discard.

**No space is freed until you delete that folder.** Until then, you can mark another moment or
correct an offset or a reading, and trim again to bring back what's needed. Do the same if a trim is
interrupted.

Two more commands answer questions, and change nothing:

    tmp/trimmer needs tmp/trial 1          # lists the files that replay moment 1
    tmp/trimmer when tmp/trial lidar 1080  # says what to mark for 1080 s on lidar's clock

## Exit codes and warnings
| Exit code | Meaning |
|-|-|
| 0 | The command finished. |
| 1 | It finished, but has doubts, so look before you delete anything. |
| 2 | It refused the trial or the command line, and nothing moved. |
| 3 | It stopped partway, as on a disk error. It's safe to run it again. |

`preview`, `trim` and `needs` give two kinds of warning. **A doubt makes the exit code 1,** and a
trim then says not to delete the discard folder. These are the doubts:
- A needed chunk is missing or empty.
- A sensor's folder or the discard folder has files that no index lists.
- `--sensor` leaves another sensor's needed chunk in the discard folder.
- No sensor is known to have recorded one of the moments.
- A sensor recorded nothing in any moment.
- No moment lies between a sensor's readings.
- syncs.csv, which has the readings, names a sensor that isn't there.

**A notice changes neither the exit code nor the advice.** These are the notices:
- The trial's folder holds a link, or a folder with no index, which is left alone.
- clocks.csv, which has the offsets, names a sensor that isn't there.
- The system can't tell whether a CSV file is still being written.

## A trial's folder
A trial's folder holds these files. Each CSV file is shown with its headings.

    moments.csv         name,start,end
    clocks.csv          sensor,offset
    syncs.csv           sensor,sensor_time,trial_time,error; this file is optional
    lidar/index.csv     file,kind,start,end,base,calibration
    lidar/0.bin …       the chunks; each folder that has an index.csv is a sensor
    discard/lidar/…     made by a trim

The CSV files are UTF-8, and start with those headings. Times are in seconds, with up to nine
decimals, and within 4,000,000,000 of zero, so Unix times work. A quoted cell may hold commas and
doubled quotes, but a cell that runs over several lines gets the trial refused, wherever it is. So
don't type `"` as a ditto mark.

- **moments.csv** has a window for each moment, on the trial's clock.
- **clocks.csv** has what to add to each sensor's clock: **sensor time + offset = trial time**. If
  the cell is empty, or the sensor has no row, its offset is unknown.
- **syncs.csv** has readings of both clocks, for a sensor that has no offset. See the next section.
- **index.csv** has a row for each chunk, on the sensor's own clock. Its `kind` is `snapshot`,
  `delta` or `calibration`. A delta names the snapshot or delta that it builds on as its `base`. Any
  chunk may name a `calibration`. Both have to be on earlier rows. The file has to end with a line
  break (LF or CRLF), or it's refused, since a full disk may have cut it short. The others
  needn't.

      file,kind,start,end,base,calibration
      cal.yaml,calibration,1000,1000,,
      0.bin,snapshot,1000,1010,,cal.yaml
      1.bin,delta,1010,1020,0.bin,

## Clocks that drift, or are roughly known
Give such a sensor readings in syncs.csv, in any order, in place of an offset:

    sensor,sensor_time,trial_time,error
    cam,100,0,1
    cam,200,103,0.5

When cam's clock read 100, the trial's read 0, give or take 1 s, so that reading allows offsets from
-101 to -99. All four cells are required, and an error is from 0 to 86,400. The trial is refused if
a sensor has an offset too, or if of two of its readings, neither is later in both times.

| A time on the sensor's clock | May have been | For cam |
|-|-|-|
| At a reading | Its trial time, give or take its error. | 100 is `-1 to 1 s` |
| Between two neighboring readings | The time plus any offset from the lowest to the highest that those two allow, but not before the first one's earliest or after the second one's latest. | 150 is `49 to 53.5 s` |
| Before the first | Any time up to that reading's latest. | 90 is `up to 1 s` |
| After the last | Any time from that reading's earliest. | 210 is `from 102.5 s` |

A chunk's span runs from the earliest for its start to the latest for its end, and a moment needs
the chunk if its window touches that. So take a reading as the recording starts and as it ends. If
no window touches the time from a sensor's first `trial_time` to its last, you're warned to check
them.

An open end doesn't count as recording a moment. For the warning that no sensor recorded one, and
for nothing else, a time before the first reading or after the last is placed by the offsets that
this one reading allows. So cam's 210 counts as 112.5 to 113.5 s.

The timeline draws each chunk over its span, and an open end runs to the edge. The sensor's kept
stretches are on its own clock, and its Offset is the lowest and highest that any reading allows.

**For a roughly known offset,** give two readings that have that offset and its error, one at or
before the recording's start and one at or after its end. If lidar recorded from 1000 to 1300 on its
own clock, and its offset is -1000, give or take 5 s:

    sensor,sensor_time,trial_time,error
    lidar,1000,0,5
    lidar,1300,300,5

**To mark something that you saw in footage,** run `trimmer when TRIAL SENSOR TIME`, with TIME on
that sensor's clock. It prints one line like those in the table, or `unknown` if the sensor has
neither an offset nor readings. It needs no moments, changes nothing and gives no warnings. It
refuses a mistake in clocks.csv or syncs.csv, a bad TIME, or a sensor that the trial doesn't have.

## One sensor at a time
If you're sure of lidar's clock and are still checking camera's, name lidar as its folder is spelled:

    tmp/trimmer preview tmp/trial --sensor lidar
    tmp/trimmer trim tmp/trial --sensor lidar     # camera's chunks stay where they are
    tmp/trimmer trim tmp/trial --sensor camera    # later

The preview shows that sensor as if there were no other, and only its chunks move. `Discarded` and
`Brought back` count this run's moves, and `To free` gives the size of the whole discard folder.
Each sensor takes a run of its own: `--sensor`, like `--width`, is refused if it's given twice.

The whole trial is still checked, so another sensor's mistake or warning counts as usual. If another
sensor needs chunks that an earlier trim discarded, they stay in the discard folder, and you're
warned not to delete it until you've trimmed that sensor too.

## Limits
### Those that can cost you a chunk
In each of these cases, a trim can put a chunk that you want in the discard folder, or leave it
there, and deleting the folder would lose it.

**Trim a trial only after its recording has ended,** since a later chunk could need a discarded one.
A CSV file that's known to be open for writing gets the trial refused, but that check has gaps:
- A recorder that closes its index between rows goes unnoticed.
- A chunk that's open for writing isn't noticed, and may be discarded like any other.
- Only Linux can tell that a file is being written, and only on a local disk, and if the file is
  yours or you're root. Otherwise you get one notice, and still the usual advice to delete.

**Check the clocks and the CSV files,** since the program trusts them:
- An offset holds for the whole trial. If a sensor's clock drifts, give readings instead.
- A clock that runs backward, or strays and returns between readings, can lose chunks unnoticed.
- If moments.csv, clocks.csv or syncs.csv was cut short, that can go unnoticed.
- Chunks are never opened. So a wrong row in an index, or a chunk that's damaged but not empty, can
  go unnoticed.
- A calibration that no row names may be discarded, even if it's the sensor's only one.

**Trim again before you delete anything,** if either of these happened during a trim:
- A moment was saved. That trim didn't see it.
- The power was cut. That loses no chunk, but can split a chain between the two folders until the
  next trim of that sensor.

### The others
- A trial is one folder on one disk, and a trim needs room there to make its folders.
- The discard folder doesn't take on a sensor folder's permissions, so others may be able to read a
  private sensor's chunks there.
- `To free` may overstate the space for sparse or hard-linked chunks.

## What's proved, and what's only tested
Stet's compiler checks a proof for every possible input, while a test only tries some.

The proofs follow a trim from the rows of the CSV files to the renames that it asks the system for.
They cover the sensors that the program finds. That it finds them all is only tested.

**These are proved of any trial that isn't refused:**
- Each row of an index is a chunk, with that row's times, base and calibration, and there are no
  other chunks. Each row of moments.csv is a window, and there are no others.
- A sensor has the index in its own folder, and either the offset in its own row of clocks.csv or
  the readings in its own rows of syncs.csv, never both. Only with neither is its clock unknown.
- Of any two readings of a sensor, one is later in both times.
- Each sensor's index ends with a line break, and no cell of any CSV file holds one.
- A chunk's size, and whether it's in its sensor's folder or the discard folder, are as the system
  lists them.

**These are proved of what's kept,** for any index, offset, readings and windows:
- Readings place a time just as the table for drifting clocks says, and never make a span run backward.
- Between two neighboring readings, the true time is within the table's range, if both readings are
  right and the clock runs forward and only gains or only loses.
- Every chunk that holds an instant of a marked window is kept, if its row and its sensor's offset
  are right. With readings, the clock has to run forward and keep within what they allow.
- A kept chunk keeps its whole chain back to a snapshot, and each calibration that the chain names.
- A sensor with neither an offset nor readings keeps every chunk. Any other keeps only the chunks
  whose spans touch a window, and those that they need.

**These are proved of the moves,** even if a trim stops partway:
- The only changes that the program can make are new folders, and renames that replace nothing.
  `preview`, `needs` and `when` can make neither.
- Nothing moves until the trial has been read without a refusal.
- Nothing moves before a warning, unless each CSV file was known not to be open for writing when it
  was about to be read.
- Only a listed chunk that the plan doesn't keep leaves its sensor's folder, for that sensor's part
  of the discard folder. Only a kept one comes back, and under its own name.
- With `--sensor`, the trial has a sensor of that name, and each move is between its two folders.
- A chunk doesn't leave before one that needs it, or come back before one that it needs.

**These are proved of the outcome:**
- A trim that finishes has brought back each kept chunk that was in the discard folder, and has
  discarded each unneeded one. With `--sensor`, that's for the named sensor, whose plan is the same
  as without it.
- A trim only exits with 0, or says to delete the discard folder, if it has finished and all of
  these hold. They're about every sensor, even with `--sensor`.
  - No kept chunk is missing, empty or left only in the discard folder.
  - Each sensor's index lists every other file in its folder.
  - Each row of syncs.csv names a sensor of the trial.
  - It found no file in the discard folder that no index accounts for. The search is only tested.

**The proofs have limits.** They'd all hold of a program that refused every trial. They start at the
rows that Stet's CSV library decodes, and assume that nothing else changes the folders during a
trim. They don't cover what a disk remembers after a power cut.

**These are only tested:**
- That a valid trial is accepted, and that each kind of mistake is refused.
- Turning a file's text into rows, and cells into names and times. That includes checking that each
  line of moments.csv after the headings is blank or is a moment of its own.
- The exit codes of `preview`, `needs` and `when`, and which of 1, 2 and 3 a trim gives.
- The warnings about a clock or a moment that misses the recording, and about readings with no
  moment between them. That includes their exit code, and that a trim then doesn't say to delete.
- The words and the order of every warning.
- That `preview` and `needs` also warn of a file that may still be being written, and that no
  command does so twice.
- The paths that `needs` lists, the line that `when` prints, and all else that's printed, including
  that the preview shows the plan correctly, and where a kept stretch breaks.
- That trimming each sensor in turn leaves every chunk where one whole trim would.
- That a power cut loses no chunk, that the next trim finishes an interrupted one, and that two
  commands take turns.

Trims of all the sensors or of one, their warnings and `when`'s answers are compared with a simple
model. Trims are also stopped at each change to the disk, and are run with simulated kills, power
cuts, disk errors and a second command at the same time.
