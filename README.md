# trimmer

Keeps the sensor chunks needed to replay the marked moments of a rescue robot trial, along with the
snapshots and calibrations that make them readable. It moves the rest to a discard folder, which you
delete when you're satisfied.

## Try it
    stet build -o tmp/trimmer
    sh demo.sh tmp/trial             # makes a small trial
    tmp/trimmer preview tmp/trial    # shows what would be kept, and changes nothing
    tmp/trimmer trim tmp/trial       # shows the same, and moves the rest to tmp/trial/discard
    tmp/trimmer needs tmp/trial 1    # lists the files that replay moment 1

The preview lists the moments, draws this timeline (`--width` sets its columns), and then gives each
sensor's kept stretches and sizes.

              0 s                                                  302.5 s
    Moments  |              1====                      2===               |
    camera   |............+#######....................#####...............|
    lidar    |...........++#######...............++++#######..............|
    thermal  all kept, since its clock offset is unknown
    # in a moment  + needed to read those  . not needed  ! needed, but missing

If you mark another moment or correct an offset, trim again: it brings back what's needed from the
discard folder. Do the same if a trim is interrupted. **No space is freed until you delete that
folder.**

| Exit code | Meaning |
|-|-|
| 0 | Done. |
| 1 | Done, but look before you delete: a needed chunk is missing or empty, a moment or an offset misses the recording, or a sensor's folder or the discard folder has files that no index lists. |
| 2 | Refused, and nothing moved. |
| 3 | Stopped partway, as on a disk error. It's safe to run again. |

## A trial's folder
    moments.csv         name,start,end
    clocks.csv          sensor,offset
    lidar/index.csv     file,kind,start,end,base,calibration
    lidar/0.bin …       the chunks; each folder that has an index.csv is a sensor
    discard/lidar/…     made by a trim

The CSV files are UTF-8, and start with those headings. Times are in seconds, with up to nine
decimals, and within 4,000,000,000 of zero, so Unix times work. A quoted cell may hold commas and
doubled quotes, but a cell that runs over several lines gets the trial refused, wherever it is. So
don't type `"` as a ditto mark.

- **moments.csv** has a window for each moment, on the trial's clock.
- **clocks.csv** has what to add to each sensor's clock: **sensor time + offset = trial time**. If
  the cell is empty, or the sensor has no row, its offset is unknown.
- **index.csv** has a row for each chunk, on the sensor's own clock. Its `kind` is `snapshot`,
  `delta` or `calibration`. A delta names the snapshot or delta that it builds on as its `base`. Any
  chunk may name a `calibration`. Both have to be on earlier rows. The file has to end with a line
  break (LF or CRLF), or it's refused, since a full disk may have cut it short. The other two
  needn't.

      file,kind,start,end,base,calibration
      cal.yaml,calibration,1000,1000,,
      0.bin,snapshot,1000,1010,,cal.yaml
      1.bin,delta,1010,1020,0.bin,

## Limits
- Trim a trial only after its recording has ended, since a later chunk could need a discarded one.
- A trial is one folder on one disk, and a trim needs room there to make its folders.
- A sensor has one offset for the whole trial. If its clock drifts, mark wider windows, or leave its
  offset unknown.
- A power cut during a trim loses no chunk, but can split a chain between the two folders. The next
  trim mends that, so run one before you delete anything.
- A cut in moments.csv or clocks.csv can go unnoticed.
- The index is trusted, and chunks are never opened. So a wrong row, or a chunk that's damaged but
  not empty, can go unnoticed.

## What's proved, and what's only tested
The proofs follow a trim from the rows of the CSV files to the renames that it asks the system for.

**Reading,** for any trial that isn't refused:
- Each row of an index is a chunk, with that row's times, base and calibration, and there are no
  other chunks. Each row of moments.csv is a window, and there are no others.
- A sensor has the index in its own folder, and the offset in its own row of clocks.csv. With no
  row, its offset is unknown.
- Each sensor's index ends with a line break, and no cell of any CSV file holds one.
- Each chunk is taken to have the place and the size that the listings of its two folders give.

**The plan,** for any index, offset and windows:
- Every chunk that holds an instant of a marked window is kept.
- A kept chunk keeps its whole chain back to a snapshot, and each calibration that the chain names.
- A sensor with an unknown offset keeps every chunk. Any other keeps only the chunks above.

**The moves,** even if a trim stops partway:
- The only changes that the program can make are new folders, and renames that replace nothing.
  `preview` and `needs` can make neither.
- Nothing moves until the trial has been read without a refusal.
- Only a listed chunk that the plan doesn't keep leaves its sensor's folder, for that sensor's part
  of the discard folder. Only a kept one comes back, and under its own name.
- A chunk doesn't leave before one that needs it, or come back before one that it needs.

**The outcome:**
- A trim that finishes has brought back each kept chunk that was in the discard folder, and has
  discarded each unneeded one.
- A trim only exits with 0, or says to delete the discard folder, if it has finished, no kept chunk
  is missing or empty, each sensor's index lists every file in its folder, and it found no file in
  the discard folder that it can't account for.

**Where the proofs stop.** They'd all hold of a program that refused every trial. They start at the
rows that Stet's CSV library decodes, and assume that nothing else changes the folders during a
trim. They don't cover what a disk remembers after a power cut.

**Only tested:**
- That a valid trial is accepted, and that each kind of mistake is refused.
- Turning a file's text into rows, and cells into names and times. That includes checking that each
  line of moments.csv after the headings is blank or is a moment of its own.
- Finding the sensors' folders.
- Finding the files in the discard folder that no index accounts for.
- The warnings about an offset or a moment that misses the recording, the paths that `needs` lists,
  and all else that's printed, including that the preview shows the plan correctly.
- That a power cut loses no chunk, that the next trim finishes an interrupted one, and that two
  commands take turns.

Whole trims and their warnings are compared with a simple model. Trims are also stopped at each
change to the disk, and are run with simulated kills, power cuts, disk errors and a second command
at the same time.
