# Notes

## Open questions about the spec
None.

## Rules that must always hold
1. Every copy is in exactly one output record, even if it's a resend.
2. Copies with different bodies are never reported as one event.
3. No two copies in a record, resends included, are further apart in time than the forwarding
   window, which is their sensor's own if `--window-for` gives it one.
4. Matches never cross a source's order: if one copy precedes another in one source, their matches
   in any other archive keep that order. A source is an archive, or with `--sensor`, one sensor in
   one archive. A resend shares its original's place in that order.
5. No event is split without cause: two records are never left apart if rules 2 to 4 would let them
   be one. The one exception is a record of late resends, which is never joined with another.
6. The same archives give the same records and warnings, whichever reader is faster and in whatever
   order they're named.
7. If an archive can't be read in full, the command fails and prints no records.
8. If copies that were read go missing before matching, the run never succeeds.
9. No sensor affects another. Apart from `"sensor"`, its records are just those of a run without
   `--sensor`, with its window, in which every other sensor's lines are blank.
10. A resend, late or not, is never matched, and never changes how the originals are matched.

## Other rules, which neither SPEC.md nor README.md gives
### The command line
- `--window` has no default. Every TIME is a whole number of microseconds, from 0 up.
- If `--window`, `--resend` or `--sensor` is repeated, the last one counts.
- A FIELD that's a number is just digits, may have leading zeros, and has no upper limit.
- A NAME is everything before the last `=`. Giving one twice is a wrong command line, even with the
  same TIME. So are an empty NAME, and `--window-for` without `--sensor`.
- Naming one file twice, by any path or link, is a wrong command line.

### Archives
- An archive's order is that of its lines. Its times may tie or go backward.
- Blank lines, a byte-order mark and the CR of a CR LF are ignored. An empty body is a bad line.
- Times count to the nanosecond. Further digits are ignored, and a leap second counts as the second
  after it.
- If the first word that begins with `--sensor`'s key has nothing after it, the copy has no sensor.
- Every pipe is opened at the start, and all are read at once. Plain files are read alongside them,
  up to 16 archives in all, or one at a time if there are 16 pipes or more.

### Matching
These rules, and README.md's on choosing matches, count only originals. With `--sensor`, they apply
to each sensor by itself, with its own window and its own count of records.
- Bodies are compared byte for byte, including their spaces. Two copies that are exactly the window
  apart can match.
- The limit above which a body is crowded is 4,000,000 divided by the number of records so far, and
  at least 32. The radius is 500,000,000 divided by that number, and at least 1,024.
- If a body is crowded and no time goes backward, the best matches win as usual, apart from lone
  alarms, in two cases. One is that the radius covers the window. The other, at any delay, is that
  every record or every copy can be matched, and their numbers differ by less than twice the radius.
  Closeness is then measured in steps that grow with the window and the square of the records: 2 µs
  for 5 s and a million.
- Otherwise each record of a crowded body weighs only the copies that are next in turn, around the
  closest in time, or lined up by the best matches within the radius, by a run of 24 bodies that the
  archive has just once, or by the best matches of the uncrowded bodies. If eight rounds don't
  finish that, each record takes the next copy that it can.
- With three or more archives, the records so far count as one archive, each at its earliest time,
  and the new archive is the other. So another record with an alarm's body nearby, from any archive,
  means that the alarm isn't lone.

### Output
- Times are printed as the archive spells them. In a relay's name, a byte that isn't UTF-8 is
  printed as a private-use character.
- `delay_ms` is a 64-bit float, so a delay of months may be rounded. The order uses the exact one.
- Among records with the same earliest time, one of late resends goes by the lowest of its lines.

### Warnings and failures
- Warnings come before the records, and not in a run that exits with 1 or 2. Those for cut-off lines
  are first, and then those for copies with no sensor, each in order of the archives' names. Those
  for each NAME that no copy has are last, in byte order.
- The warnings count resends too. A blank last line gets none.
- Every archive that can't be read or parsed is reported, with its first bad line. If both kinds of
  failure occur, the exit code is 2.
- If a pipe can't be opened, as when too many files are open, the exit code is 2. No pipe is then
  read, since their writer might never end them, so a bad line in one goes unreported.
