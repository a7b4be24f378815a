# Reviews

## 2027-01-07, at 34540dd
There are two small bugs, both in what's printed. Outside the gaps below, no needed chunk was
discarded, and `--sensor` never moved another sensor's chunk.

### Bugs
Both trials have one sensor, cam, with an offset of 0.

**1. `To free` promises space that deleting doesn't free, if chunks are hard links to one file.** A
tool that merges identical files leaves them so.
- Input: snapshots `a` (0 to 10), `b` (10 to 20) and `c` (20 to 30), and a moment from 12 to 13.
  `b` has 1,000,000 bytes, and the others are made by `ln b a` and `ln b c`. Run `trim t`.
- Right answer: 0 B to free. NOTES.md says that `To free` "leaves out a discarded name whose file is
  still in its sensor's folder, since deleting that frees nothing". The ticket only says "the whole
  discard folder", so the owner may prefer to narrow that note.
- It did: `To free 2.0 MB, delete t/discard.` The whole trial took 1 MB, before and after deleting.

**2. The kept stretches depend on the order of the index's rows, if a kept chunk and an unneeded one
start together after a pause.**
- Input: moments from 1 to 2 and from 18 to 19, and these rows. Run `preview t`.

      a,snapshot,0,10,,
      b,snapshot,12,15,,
      c,snapshot,12,20,,

- Right answer: one stretch, `0 to 20 s`. By NOTES.md, a stretch ends "at a time that only an
  unneeded or missing chunk recorded, and not at a pause", and the kept `c` covers all of `b`.
- It did: `0 to 10 s` and `12 to 20 s`. With the last two rows swapped, it prints `0 to 20 s`.

### For the owner to decide
In each of the first five, a trim discarded a chunk that was wanted, said to delete the discard
folder, and exited with 0. `a`, `b` and `c` are the chunks of bug 1, as separate files. README.md
gives all but the first as a limit, or as something that the proofs assume.
- **Should an open end hide a mistyped moment?** The readings are `cam,0,0,0` and `cam,29,29,0`, and
  the moments are 1 to 2 and, in place of 12 to 13, 1200 to 1300. As `c` ends after the last reading,
  it counts as recording any later moment. With that reading at 30, there's a warning.
- **Should a trim notice a moment that's saved while it runs?** On the large trial, a row was added
  to moments.csv once the moves had begun, and its chunk went to the discard folder.
- **Should a last row with no line break get a warning?** It may be cut, as `m,1,25` to `m,1,2` in
  moments.csv, `cam,-10` to `cam,-1` in clocks.csv, or an error of 10 to 1 in syncs.csv.
- **Should an index whose times start over get a warning?** After a clock is reset, `c` is listed as
  0 to 10. With readings `cam,0,0,0` and `cam,15,15,0`, and moments at 12 to 13 and 22 to 23, it's
  discarded. A clock that strays and returns between readings leaves no such sign.
- **Should a chunk that's open for writing get the trial refused, as an index does?** `c` was
  discarded while open. Once the folder was deleted, a later delta on `c` couldn't be replayed.
- **Should `needs` exit with 0 when a sensor has lost its index?** It warns, but leaves out all of
  that sensor's files, even though clocks.csv lists it. A needed chunk that's cut to one byte gets
  no warning at all.
- **Should `--sensor` be refused if it's given twice?** `--sensor cam --sensor lidar` trims only
  lidar, says nothing of cam, and exits with 0. Nothing is lost.

### What was tried, on the built program
- 2,000 random trials, each trimmed four times with new moments and clocks, with and without
  `--sensor`, against a separate model. They had ties, nanoseconds, times at the limits, readings,
  missing and empty chunks, odd names, quotes, CRLF and byte-order marks. The files, exit codes,
  `To free`, `needs` and `when` all agreed, and each preview of one sensor matched a trial with no
  other. The stretches differed 41 times, always where a kept and a dropped chunk started together.
- Wrong and odd sensor names, malformed times and CSV files, cut indexes, links, named pipes, a
  renamed sensor, a full standard output, and a trial inside another's top, sensor or discard folder.
- A chunk with both names, and a split chain, set up by hand as a power cut would leave them.
- 400,000 chunks: two trims killed partway, then three at once, with no chunk lost or chain split.
  A preview took 2 s with 300 moments, and 12 s with 5,000.
