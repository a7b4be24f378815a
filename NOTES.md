# Notes

## Open questions
None.

## Rules that must always hold
1. Every recorded instant within a marked window remains replayable, for every sensor. For one with
   readings, that's while its clock runs forward and keeps within what they allow.
2. A kept chunk keeps its whole chain back to a snapshot, and its calibration.
3. A sensor with neither an offset nor readings loses nothing.
4. No file is ever deleted or overwritten, even if a trim is cut short.
5. A preview changes nothing, and a trim moves just what the preview showed.
6. A chunk that no moment needs goes to the discard folder when its sensor is trimmed. With
   `--sensor`, no chunk of another sensor moves, and trimming each sensor in turn, in any order,
   leaves every chunk where one whole trim would.
7. If an index, an offset, a reading or a moment can't be understood, nothing moves. That includes
   an index that ends partway through a line, and a line of moments.csv, after the headings, that's
   neither blank nor a moment of its own.
8. A trim that's killed, or stopped by a disk error, doesn't part a chunk that's left in its sensor's
   folder from its chain. A power cut may, but it loses no chunk, and that sensor's next trim mends
   the split.
9. A trim only advises deleting the discard folder, or exits with 0, if all of these hold for every
   sensor, even with `--sensor`. One that finishes without them warns, and exits with 1.
   - Each file in the discard folder is a chunk that no moment needs, or a second name for a chunk.
     So while it holds a chunk that another sensor needs, `trim --sensor` says not to delete it.
   - Each sensor's index lists every other file in its folder.
   - No needed chunk is missing or empty.
   - Each row of syncs.csv names a sensor of the trial.
10. No trim moves a chunk without a warning, unless each CSV file was known not to be open for
    writing.
11. A kept stretch only breaks at a time that only an unneeded or missing chunk recorded, whatever
    the order of the rows. So it doesn't break at a pause in the recording.

## Other rules
### What's kept
- Windows and chunks include both of their ends, so a chunk that only touches a window is kept.
- A calibration whose own span touches a window is kept, even if no kept chunk names it.
- A chunk can only need chunks of its own sensor, and only those that its row names. Nothing is
  inferred from the order of the rows.
- A moment needs every chunk of a sensor that has neither an offset nor readings.
- Indexes are never rewritten, so they still list the discarded chunks.

### The CSV files
- Every heading is required. Extra columns, blank rows and spaces around a cell are ignored. But a
  row with commas needs a cell for each heading, and no space can be outside a cell's quotes.
- Several headings may be blank, but no two can have the same name or be the same run of spaces.
- Only LF or CRLF ends a line, so a quoted cell may hold a CR by itself.
- An index counts as cut short without a final line break, even if it has no bytes or its last line
  is blank.
- A mistake in clocks.csv or syncs.csv is refused even if its sensor isn't there. That includes
  having both an offset and readings.
- For readings that disagree, the refusal names both lines. For a sensor that has an offset too, it
  names the line of its first row in syncs.csv.

### The folders
- A trial with no moments or no sensors is refused.
- A folder that can't be read, such as lost+found, gets the trial refused. A sensor on a disk of its
  own stops a trim with exit code 3.
- A chunk, a CSV file or the discard folder can't be a link.
- No sensor can be named "discard", in capitals or not. A folder such as `Discard` that has no index
  is left alone, and gets no warning.
- If a chunk's name is in both its sensor's folder and the discard folder, the trial is refused,
  unless they're one file, as a power cut can leave it. If that isn't needed, it moves as `spare-N`.
- A file that no index lists, in a sensor's folder or the discard folder, is left alone, and nothing
  is kept for its sake. It makes `preview`, `trim` and `needs` exit with 1, but not `when`. No name
  is passed over, even a hidden one, apart from a discarded `spare-N` that's one file with a listed
  chunk.
- `when` looks in no folder but its sensor's, and only to see that it has an index. So it works
  while the index is being written, and whatever is wrong with the other folders.
- A command waits for a trim of the same trial to finish.

### What's printed
- A command that's refused gives its reason, and no warnings.
- A chunk that's gone or empty is only reported if it's needed. An empty one is reported in either
  folder.
- The warning that no moment lies between a sensor's readings goes by all the moments, even in
  `needs`.
- `needs` prints paths from the trial's folder, with `discard/` first if the chunk is there now. It
  gives the preview's warnings, apart from those that only affect other moments.
- What's printed has a stand-in for each control character or byte that isn't UTF-8, so `needs`
  can't give a usable path for a name that has one.
- The timeline and the stretches leave out calibrations.
- A trim that leaves nothing in the discard folder gives no advice about it, whatever it warns of.
- `To free` adds up the discarded chunks' sizes. It leaves out spares, and a chunk that's still in
  its sensor's folder under the same name.
