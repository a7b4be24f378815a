# Reviews

## 2027-01-07, second review, at 13aa28d
There's one new bug, which can lose a chunk. The code is as it was at 34540dd, so the two bugs and
the questions of the review below are still open.

Unless it says otherwise, each trial has one sensor, cam, with an offset of 0, snapshots `a` (0 to
10), `b` (10 to 20) and `c` (20 to 30), and a moment from 12 to 13.

### Bug
**On Linux, a trial that's still being recorded is trimmed without a warning, if its index belongs
to another user.** That's so when the recorder runs as a service, and an operator trims without sudo.
- Input: the trimmer may read and move the files, but doesn't own the open index. From a root shell,
  where `setpriv` takes away a power that an ordinary user doesn't have:

      chown 1234 t/cam/index.csv
      exec 3>> t/cam/index.csv
      setpriv --bounding-set=-lease,-dac_override,-dac_read_search,-fowner --inh-caps=-all \
        tmp/main trim t 3>&-

- Right answer: exit code 2, and nothing moved, as it is without the `chown`. NOTES.md says that "a
  trial is refused if one of its CSV files is open for writing". Its only exceptions are other
  systems, and a recorder that closes its index between rows. README.md does say to wait until the
  recording has ended, so the owner may settle for a warning, or for a narrower note.
- It did: discarded `a` and `c`, printed `To free 200 B, delete t/discard.`, and exited with 0. The
  folder was deleted, the open index got a delta on `c`, and a moment in that delta couldn't be
  replayed: `cam/c is needed, but it's missing`. An open moments.csv gets through in the same way.

### For the owner to decide
- **Should a reading for a sensor that isn't there hold back the advice to delete?** In place of the
  offset, the readings are `cam,0,0,0`, `cam,10,14,0` and `cam,30,30,0`, so the moment is in `a`. With
  the second mistyped as `Cam`, `a` is discarded. The trim says that there's no sensor `Cam`, but
  says to delete, and exits with 0. A typo in clocks.csv only keeps more, but one here can keep less.
- **Should a sensor that keeps chunks, but none of its calibrations, get a warning?** The index
  starts with `cal,calibration,0,0,,`, and no row names it, as if the recorder left that column
  empty. The only calibration is discarded, with advice to delete and exit code 0.
- **Should discarded chunks stay as private as they were?** With `chmod 700 t/cam` and a umask of
  022, discard/cam is made with mode 755. Someone who couldn't read `a` before the trim could after.
- **Should `needs` say that a sensor recorded nothing in its moment?** Add lidar, with the same
  chunks and an offset of -10, and a second moment from 22 to 23. The preview's list says `lidar
  recorded nothing`, but `needs t 2` prints just `cam/c`, with no warning, and exits with 0.
- **What should an operator do when the disk is completely full?** README.md gives this as a limit,
  but a full disk is why the group trims. With no room for the discard folder, nothing moves. If room
  runs out partway, the trim doesn't say whether the folder may be deleted. Both exit with 3, and
  only say to run it again.
- **Should a waiting command advise ending the trim?** After a while behind the lock, it prints the
  library's "end the run that has it", and advice about WASI. A trim with a very long preview (40,000
  moments) also holds the lock until its output is read, so `trim t | needs t 1` can wait forever.
- **Should `To free` count the holes in a sparse chunk?** With `truncate -s 1G t/cam/a`, it promises
  1.1 GB from a folder that takes 16 kB. This could be settled along with bug 1 below.

### What was tried, on the built program
- 3,000 random previews against a separate model of the parts that the last review doesn't list: the
  timeline's rows and axis at several widths, the list of moments, and the totals. All agreed, except
  that a two-digit number can be wider than its moment's window.
- 3,042 trims that both brought back and discarded chunks, each with one error or signal put into one
  system call by strace. Some also had renames act as they do on NFS, or on a disk with no links. No
  chunk was lost, exit code 2 never followed a move, and the next trim always finished. Only a false
  "no such file" split a chain or left an unneeded chunk. The full disk was imitated in this way too.
- Folders that can't be read or written, a lock held for two minutes, a listing that took as long, a
  slow reader, closed standard streams, and a copy of a trimmed trial.
- Each ASCII character in the names of sensors and chunks, names such as `NA`, `null` and `#1`,
  headings that resemble the required ones, odd options and times, paths through `..` and links,
  and links, files and 2,500 nested folders in the discard folder. Two harmless departures from
  NOTES.md: several headings may be blank, and a folder `Discard` with no index gets no warning.
- 2,000,000 rows, 1,000,000 shuffled readings, 5,000 sensors, 16,384 columns, 400,000 spares and a
  width of 65,535. None took over 4 s, on a disk in memory.

## 2027-01-07, at 34540dd
There are two small bugs, both in what's printed. Outside the gaps below, no needed chunk was
discarded, and `--sensor` never moved another sensor's chunk.

### Bugs
Both trials have one sensor, cam, with an offset of 0.

**1. `To free` promises space that deleting doesn't free, if chunks are hard links to one file.** A
tool that merges identical files leaves them so.
- Input: snapshots `a` (0 to 10), `b` (10 to 20) and `c` (20 to 30), and a moment from 12 to 13.
  `b` has 1,000,000 bytes, and the others are made by `ln b a` and `ln b c`. Run `trim t`.
- Right answer: 0 B to free. NOTES.md says that `To free` "leaves out a discarded name whose file is
  still in its sensor's folder, since deleting that frees nothing". The ticket only says "the whole
  discard folder", so the owner may prefer to narrow that note.
- It did: `To free 2.0 MB, delete t/discard.` The whole trial took 1 MB, before and after deleting.

**2. The kept stretches depend on the order of the index's rows, if a kept chunk and an unneeded one
start together after a pause.**
- Input: moments from 1 to 2 and from 18 to 19, and these rows. Run `preview t`.

      a,snapshot,0,10,,
      b,snapshot,12,15,,
      c,snapshot,12,20,,

- Right answer: one stretch, `0 to 20 s`. By NOTES.md, a stretch ends "at a time that only an
  unneeded or missing chunk recorded, and not at a pause", and the kept `c` covers all of `b`.
- It did: `0 to 10 s` and `12 to 20 s`. With the last two rows swapped, it prints `0 to 20 s`.

### For the owner to decide
In each of the first five, a trim discarded a chunk that was wanted, said to delete the discard
folder, and exited with 0. `a`, `b` and `c` are the chunks of bug 1, as separate files. README.md
gives all but the first as a limit, or as something that the proofs assume.
- **Should an open end hide a mistyped moment?** The readings are `cam,0,0,0` and `cam,29,29,0`, and
  the moments are 1 to 2 and, in place of 12 to 13, 1200 to 1300. As `c` ends after the last reading,
  it counts as recording any later moment. With that reading at 30, there's a warning.
- **Should a trim notice a moment that's saved while it runs?** On the large trial, a row was added
  to moments.csv once the moves had begun, and its chunk went to the discard folder.
- **Should a last row with no line break get a warning?** It may be cut, as `m,1,25` to `m,1,2` in
  moments.csv, `cam,-10` to `cam,-1` in clocks.csv, or an error of 10 to 1 in syncs.csv.
- **Should an index whose times start over get a warning?** After a clock is reset, `c` is listed as
  0 to 10. With readings `cam,0,0,0` and `cam,15,15,0`, and moments at 12 to 13 and 22 to 23, it's
  discarded. A clock that strays and returns between readings leaves no such sign.
- **Should a chunk that's open for writing get the trial refused, as an index does?** `c` was
  discarded while open. Once the folder was deleted, a later delta on `c` couldn't be replayed.
- **Should `needs` exit with 0 when a sensor has lost its index?** It warns, but leaves out all of
  that sensor's files, even though clocks.csv lists it. A needed chunk that's cut to one byte gets
  no warning at all.
- **Should `--sensor` be refused if it's given twice?** `--sensor cam --sensor lidar` trims only
  lidar, says nothing of cam, and exits with 0. Nothing is lost.

### What was tried, on the built program
- 2,000 random trials, each trimmed four times with new moments and clocks, with and without
  `--sensor`, against a separate model. They had ties, nanoseconds, times at the limits, readings,
  missing and empty chunks, odd names, quotes, CRLF and byte-order marks. The files, exit codes,
  `To free`, `needs` and `when` all agreed, and each preview of one sensor matched a trial with no
  other. The stretches differed 41 times, always where a kept and a dropped chunk started together.
- Wrong and odd sensor names, malformed times and CSV files, cut indexes, links, named pipes, a
  renamed sensor, a full standard output, and a trial inside another's top, sensor or discard folder.
- A chunk with both names, and a split chain, set up by hand as a power cut would leave them.
- 400,000 chunks: two trims killed partway, then three at once, with no chunk lost or chain split.
  A preview took 2 s with 300 moments, and 12 s with 5,000.
