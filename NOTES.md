# Notes

## Open questions
- **What do the group's indexes look like?** SPEC.md gives no format, so README.md defines one in
  CSV. Each chunk names what it builds on and its calibration, and nothing is inferred from order.
- **Which way does an offset point?** Here, sensor time + offset = trial time.
- **Do the clocks drift?** Each sensor has one offset for the whole trial. If that's only roughly
  right, the operators have to mark wider windows, or leave the offset unknown.
- **Is a trial ever trimmed while it's still recording?** It's assumed not, since a chunk that's
  written later could need one that was discarded. A trial is refused if one of its CSV files is open
  for writing, but only Linux can tell, and not if the recorder closes its index between rows.

## Rules that must always hold
1. Every recorded instant within a marked window remains replayable, for every sensor.
2. A kept chunk keeps its whole chain back to a snapshot, and its calibration.
3. A sensor with an unknown clock offset loses nothing.
4. No file is ever deleted or overwritten, even if a trim is cut short.
5. A preview changes nothing, and a trim moves just what the preview showed.
6. A chunk that no moment needs goes to the discard folder.
7. If an index, an offset or a moment can't be understood, nothing moves.
