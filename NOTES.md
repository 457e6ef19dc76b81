# Notes

## Open questions about the spec
None.

## Rules that must always hold
1. Every copy is in exactly one output record, even if it's a resend.
2. Copies with different bodies are never reported as one event.
3. No two copies in a record, resends included, are further apart in time than the forwarding
   window, which is their sensor's own if `--window-for` gives it one.
4. Matches never cross a source's order: if one copy precedes another in one source, their matches
   in any other archive keep that order. A source is an archive, or with `--sensor`, one sensor in
   one archive. A resend shares its original's place in that order.
5. No event is split without cause: two records are never left apart if rules 2 to 4 would let them
   be one. The one exception is a record of late resends, which is never joined with another.
6. The same archives give the same records and warnings, whichever reader is faster and in whatever
   order they're named.
7. If an archive can't be read in full, the command fails and prints no records.
8. If copies that were read go missing before matching, the run never succeeds.
9. No sensor affects another. Apart from `"sensor"`, its records are just those of a run without
   `--sensor`, with its window, in which every other sensor's lines are blank.
10. A resend, late or not, is never matched, and never changes how the originals are matched.

## Other rules that a user would notice
- An archive has one copy on each line: an RFC 3339 relay time, and then the body.
- Without `--sensor`, two events that reach two relays in opposite orders can't both be matched
  there, even if different sensors sent them.
- With `--sensor`, each rule here on matching applies to each sensor by itself, with its own window
  and its own count of records, so its own limit for a crowded body. The rules on the order of
  records apply to all of them together.
- Only spaces and tabs separate a body's words. A key is looked for only at the start of a word, and
  if the first such word has nothing after the key, the copy has no sensor.
- A FIELD that's a number is just digits, may have leading zeros, and has no upper limit. If
  `--sensor` is repeated, the last one counts, as with `--window`.
- A NAME is everything before the last `=`. Giving one twice is a wrong command line, even with the
  same TIME. So are an empty NAME, and `--window-for` without `--sensor`.
- After the cut-off warnings come those for archives with copies that have no sensor, in order of
  name, and then those for each NAME that no copy has, in byte order. None changes the exit code,
  or is given in a run that exits with 1 or 2.
- With `--resend TIME`, a source's first copy is an *original*. Each later one is a *resend* of the
  latest original if it has the same body, and its time is from 0 to TIME after that one's, both
  ends included. Otherwise it's a new original. If `--resend` is repeated, the last one counts.
- Originals are matched as if the resends' lines were blank, so the rules here on matching, crowding
  and alarms count only originals. Each resend that isn't late is then listed in its original's
  record. A record is an `"event"` only if two or more relays carried it. The warnings count resends
  too.
- A TIME above a sensor's window acts as that window.
- A resend is *late* if it's more than the window after the earliest copy in its original's record.
  The late resends of one original make one `"unmatched"` record of their own. Each keeps
  `"resend":true`, and their delays count from the earliest of them. The record is sorted like any
  other, and in a tie it goes by the lowest of its lines.
- A delay counts from the event's earliest copy.
- When the rules allow several choices, the most matches win, and then the closest in time. If a
  body repeats within the window, that may not be what really happened.
- `--window` has no default, and is a whole number of microseconds. Two copies that are exactly the
  window apart can match.
- Two copies in one archive never match each other, even if they're identical. They share a record
  only as an original and its resends, or as the late resends of one original.
- An archive's order is that of its lines. Its times may tie or go backward.
- Bodies are compared byte for byte, including their spaces. An empty body is a bad line.
- Blank lines, a byte-order mark and the CR of a CR LF are ignored.
- A last line that doesn't end in LF is still a copy, and gets a warning, unless it's blank or bad.
  The warnings come before the records, in order of name, and not in a run that exits with 1 or 2.
  If that line is its archive's first bad one, the message adds that it may be cut off.
- Times count to the nanosecond, and are printed as the archive spells them. Further digits are
  ignored, and a leap second counts as the second after it.
- Archives are matched one at a time, in the order of their names, and a match is never undone. So
  with three or more, one late copy can split the events that overtook it, the result may not have
  the fewest records possible, and renaming an archive can change a close call.
- A body is *crowded* in an archive if it comes more than a limit of times within twice the window.
  The limit is 4,000,000 divided by the number of records so far, and at least 32.
- If a body is crowded, each record is compared with the copies that are within a *radius* of the
  closest in time. That's 500,000,000 copies divided by the number of records so far, and at least
  1,024. While no time goes backward, the best matches win as usual, apart from lone alarms, in two
  cases. One is that the radius covers the window. The other, at any delay, is that every record or
  every copy can be matched, and their numbers differ by less than twice the radius. Closeness is
  then measured in steps that grow with the window and the square of the records: 2 µs for 5 s and a
  million.
- Otherwise each record of a crowded body weighs only the copies that are next in turn, around the
  closest in time, or lined up by the best matches within the radius, by a run of 24 bodies that the
  archive has just once, or by the best matches of the uncrowded bodies. If eight rounds don't
  finish that, each record takes the next copy that it can. The ten rules still hold, but many more
  copies may be left unmatched if a relay's clock runs backward, or if its delay spans more copies
  than the radius.
- Being rare earns a body no precedence over a crowded one, with one exception. A *lone alarm* is
  two copies that could match, where neither has another copy of its body within twice the window in
  its own archive. It outranks any number of crowded matches, but not those of other bodies. So
  a sensor that's stuck for too few copies to be crowded in the later archive, by name, can hide one.
- With three or more archives, the records so far count as one archive, each at its earliest time,
  and the new archive is the other. So another record with an alarm's body nearby, from any archive,
  means that the alarm isn't lone.
- Records with the same earliest time are in the order of their first archive's name, and then its
  lines. A record's copies are in order of delay, then of name, and then of line.
- `delay_ms` is a 64-bit float, so a delay of months may be rounded. The order uses the exact one.
- Naming one file twice, by any path or link, is a wrong command line.
- Every archive that can't be read or parsed is reported, with its first bad line. If both kinds of
  failure occur, the exit code is 2.
- In a relay's name, a byte that isn't UTF-8 is printed as a private-use character.
- Every pipe is opened at the start, and all are read at once. Plain files are read alongside them,
  up to 16 archives in all, or one at a time if there are 16 pipes or more.
- If a pipe can't be opened, as when too many files are open, the exit code is 2. No pipe is then
  read, since their writer might never end them, so a bad line in one goes unreported.
