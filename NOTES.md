# Notes

## Open questions
None.

## Rules that must always hold
1. Every recorded instant within a marked window remains replayable, for every sensor. For one with
   readings, that's while its clock runs forward and keeps within what they allow.
2. A kept chunk keeps its whole chain back to a snapshot, and its calibration.
3. A sensor with neither an offset nor readings loses nothing.
4. No file is ever deleted or overwritten, even if a trim is cut short.
5. A preview changes nothing, and a trim moves just what the preview showed.
6. A chunk that no moment needs goes to the discard folder when its sensor is trimmed.
7. If an index, an offset, a reading or a moment can't be understood, nothing moves.
8. A trim that's killed, or stopped by a disk error, doesn't part a chunk that's left in its sensor's
   folder from its chain. A power cut may, but it loses no chunk, and that sensor's next trim mends
   the split.
9. A trim only advises deleting the discard folder if each file there is a chunk that no moment
   needs, or a second name for a chunk, and each sensor's index lists every file in its folder.
10. Nothing moves if an index ends partway through a line.
11. In a trial that's accepted, each line of moments.csv after the headings is blank or is a moment
    of its own.
12. A trim never exits with 0, or advises deleting, while a needed chunk is empty.
13. With `--sensor`, no chunk of another sensor moves.
14. Trimming each sensor in turn, in any order, leaves every chunk where one whole trim would.
15. No trim moves a chunk without a warning, unless each CSV file was known not to be open for
    writing.
16. A trim never exits with 0, or advises deleting, while a row of syncs.csv names no sensor of the
    trial.
17. A stretch only breaks at a time that only an unneeded or missing chunk recorded, whatever the
    order of the rows.
18. While the discard folder holds a chunk that another sensor needs, `trim --sensor` leaves it
    there, warns, says not to delete, and exits with 1.

## Other rules
- Windows and chunks include both of their ends, so a chunk that only touches a window is kept.
- A calibration whose own span touches a window is kept, even if no kept chunk names it.
- A chunk can only need chunks of its own sensor, and only those that its row names. Nothing is
  inferred from the order of the rows.
- A trial is refused if one of its CSV files is known to be open for writing. The warning that the
  system can't tell comes before any move, and a command that's refused doesn't give it.
- A folder that can't be read, such as lost+found, gets the trial refused. A sensor on a disk of its
  own stops a trim with exit code 3.
- A trial with no moments or no sensors is refused. So is one mistake in any of its CSV files.
- An index that doesn't end with a line break is refused as cut short, even if it has no bytes or
  its last line is blank. One that's cut inside a character is refused as not being UTF-8.
- Every heading is required. Extra columns, blank rows and spaces around a cell are ignored. But a
  row with commas needs a cell for each heading, no two headings can be the same, and no space can
  be outside a cell's quotes.
- Only LF or CRLF ends a line, so a quoted cell may hold a CR by itself. A row of several lines that
  also has a misplaced quote or the wrong number of cells is refused for that instead.
- A folder with no index and a link to a folder are left alone, with a warning that doesn't change
  the exit code. Nor does the warning that clocks.csv lists a sensor that isn't there.
- A file that no index lists, in a sensor's folder or the discard folder, is left alone too, and
  nothing is kept for its sake. But every command exits with 1. No name is passed over, even a
  hidden one, apart from a discarded `spare-N` that's one file with a listed chunk.
- A chunk, a CSV file or the discard folder can't be a link, and no sensor can be named "discard".
- Indexes are never rewritten, so they still list the discarded chunks. A chunk that's gone is only
  reported if it's needed.
- A needed chunk of 0 bytes gets a warning, in either folder, but is kept, counted, drawn and listed
  like any other. An empty one that isn't needed is discarded without a word.
- If a chunk's name is in both its sensor's folder and the discard folder, the trial is refused,
  unless they're one file, as a power cut can leave it. If that isn't needed, it moves as `spare-N`.
- A moment needs every chunk of a sensor that has neither an offset nor readings.
- A mistake in syncs.csv is refused even if its sensor isn't there, as in clocks.csv. That includes
  having an offset too. Two rows with the same times are refused, since neither is later.
- For readings that disagree, the refusal names both lines. For a sensor that has an offset too, it
  names the line of its first row in syncs.csv.
- The warning that no moment lies between a sensor's readings goes by all the moments, even in
  `needs`. A sensor with one reading gets it unless a window holds that reading's trial time.
- `when` looks in no folder but its sensor's, and only to see that it has an index. So it works
  while the index is being written, and whatever is wrong with the other folders.
- `needs` prints paths from the trial's folder, with `discard/` first if the chunk is there now. It
  gives the preview's warnings, apart from those that only affect other moments.
- What's printed has a stand-in for each control character or byte that isn't UTF-8, so `needs`
  can't give a usable path for a name that has one.
- The timeline and the stretches leave out calibrations. A stretch ends at a time that only an
  unneeded or missing chunk recorded, and not at a pause in the recording.
- A command waits for a trim of the same trial to finish.
- With `--sensor`, a preview warns of another sensor's needed chunks in the discard folder just as
  the trim does, with exit code 1. The line below the totals only counts the named sensor's.
- A trim that leaves nothing in the discard folder gives no advice about it, whatever it warns of.
- `To free` adds up the discarded chunks' sizes. It leaves out spares, and a chunk that's still in
  its sensor's folder under the same name, but allows for no other hard link and no sparse file.
- If a trial would be refused anyway, that's the reason given, even if `--sensor` names no sensor.
