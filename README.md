# relay-dedup

Field sensors send each event through several relays, and every relay keeps its own *copy* in an
archive, stamped with the time that it arrived. So one event turns up many times. This command reads
the archives, and prints one record for each event, with the relays that carried it and their
delays. It also lists the copies that it couldn't match.

Two copies match only if they're in different archives, have the same text, or *body*, and are no
further apart in time than the *forwarding window*, which you choose. Matches never *cross*, which
means that two events can't be in one order in one archive and in the opposite order in another.

## Running it
Build the command in the project's top folder, and then give it the window and one archive for each
relay:

    stet release -o out/relay-dedup
    printf '%s\n' '2027-01-07T08:00:00Z gauge-7 level=3.1' '2027-01-07T08:00:02Z gate-2 open' > north.log
    printf '%s\n' '2027-01-07T08:00:00.25Z gauge-7 level=3.1' > south.log
    out/relay-dedup --window 5s north.log south.log

It prints a line of JSON for each record, earliest first:

    {"kind":"event","body":"gauge-7 level=3.1","copies":[{"relay":"north.log","line":1,"time":"2027-01-07T08:00:00Z","delay_ms":0},{"relay":"south.log","line":1,"time":"2027-01-07T08:00:00.25Z","delay_ms":250}]}
    {"kind":"unmatched","body":"gate-2 open","copies":[{"relay":"north.log","line":2,"time":"2027-01-07T08:00:02Z","delay_ms":0}]}

Both relays carried the gauge's reading, and south had it 250 ms after north. Only north carried the
gate's, so that copy is unmatched. A relay is named by its archive's path, and a delay counts from
the record's earliest copy.

An archive is a file or a pipe of UTF-8 text. Each line is one copy: an RFC 3339 relay time, one
space or tab, and the body.

Choose the narrowest window that covers your relays' delays, since a wide one lets a body that
repeats, such as a heartbeat, be matched with the wrong copy.

## Matching each sensor on its own
Two sensors' events often reach two relays in opposite orders. Their matches would cross, so one of
the events is *split* into two records. With `--sensor FIELD`, matches of different sensors may
cross, and only those of one sensor keep their order.

FIELD says where a body names its sensor, among words that are separated by spaces and tabs. It's
either a word's number, from 1, or a key such as `id=`, for the rest of the first word that begins
with it. `--window-for NAME=TIME` then gives one sensor its own window, and can be repeated:

    out/relay-dedup --window 5s --sensor 1 --window-for gauge-7=400ms north.log south.log

Each record then has its sensor's name:

    {"kind":"event","sensor":"gauge-7","body":"gauge-7 level=3.1","copies":[{"relay":"north.log","line":1,"time":"2027-01-07T08:00:00Z","delay_ms":0},{"relay":"south.log","line":1,"time":"2027-01-07T08:00:00.25Z","delay_ms":250}]}
    {"kind":"unmatched","sensor":"gate-2","body":"gate-2 open","copies":[{"relay":"north.log","line":2,"time":"2027-01-07T08:00:02Z","delay_ms":0}]}

Other sensors' events no longer help to line up a heartbeat, which may then need its own narrower
window.

Copies with no sensor are matched together, with `--window`, and their `"sensor"` is `null`. In case
a key or a name was mistyped, there's a warning for each archive that has such copies, and for each
NAME that no copy has. These don't change the exit code:

    relay-dedup: south.log:3: the body names no sensor (2 in this archive)
    relay-dedup: no archive has the sensor gauge-9

## Listing a resent copy with its original
A sensor that misses a relay's acknowledgement sends again, so that relay archives the event twice.
With `--resend TIME`, a copy is a *resend* if it has the body of the latest *original* in its
archive, and comes from 0 to TIME after it, both ends included. Any other copy is a new original, so
a different body in between ends the resends, unless `--sensor` shows that it's another sensor's.
Only originals are matched, and each resend is listed in its original's record:

    printf '%s\n' '2027-01-07T08:00:00Z gate-2 open' '2027-01-07T08:00:00.2Z gate-2 open' > east.log
    printf '%s\n' '2027-01-07T08:00:00.25Z gate-2 open' > west.log
    out/relay-dedup --window 5s --resend 500ms east.log west.log

That prints one record. It's an `"event"` only if two or more relays carried it:

    {"kind":"event","body":"gate-2 open","copies":[{"relay":"east.log","line":1,"time":"2027-01-07T08:00:00Z","delay_ms":0},{"relay":"east.log","line":2,"time":"2027-01-07T08:00:00.2Z","delay_ms":200,"resend":true},{"relay":"west.log","line":1,"time":"2027-01-07T08:00:00.25Z","delay_ms":250}]}

A real repeat within TIME is taken for a resend, so keep TIME below the period of your fastest
heartbeat.

No record spans more than the window, so a TIME above the window acts as the window. A resend is
*late* if it's more than the window after the earliest copy in its original's record. It's still a
resend, and is never matched. The late resends of one original get a record of their own:

    {"kind":"unmatched","body":"gate-2 open","copies":[{"relay":"west.log","line":2,"time":"2027-01-07T08:00:05.2Z","delay_ms":0,"resend":true}]}

**These records aren't events.** To count events, leave out each record whose first copy has
`"resend":true`. A window that's narrower than your relays' delays plus TIME can cause them. So can
a heartbeat that repeats within the window, however short the delays are, since a copy may then be
matched with an earlier beat. Give such a sensor a window that's well short of its period.

## Exit codes and cut-off archives
The exit code is 1 for a bad line, 2 for a wrong command line or an archive that can't be read, and
3 if output was lost, or 141 if that's because its reader closed the pipe. After 1 or 2, no records
are printed.

If a relay was still writing, its last line may be cut short. So a last line with no LF is kept as a
copy, with a warning on standard error that doesn't change the exit code:

    relay-dedup: south.log:2: the last line has no ending, and may be cut off

But if it ends inside its time, before its body begins, or inside a character, it's a bad line. The
run then fails with exit code 1, and gives the likely cause:

    relay-dedup: south.log:2: expected a body after the time (the last line has no ending, and may be cut off)

## How matches are chosen
The archives are matched one at a time, in the order of their names. When the rules allow several
choices, the most matches win, and then the closest in time.

A body is *crowded* in an archive if it repeats too often for the command to compare every possible
match, as when a fast sensor is stuck on one reading. In large archives, that's more than 32 times
within twice the window. The command then looks for each match mainly within a *radius*, which is a
number of copies on each side of the one that's closest in time. In large archives, that's 1,024.
Smaller archives are allowed more of both, and NOTES.md has the formulas.

A *lone alarm* is two copies that could match, where neither has another copy of its body within
twice the window in its own archive. It's the one exception to "the most matches win". It outranks
any number of crowded matches, so that a stuck sensor can't hide it, but not those of other bodies.

## Limits
### Matches that can be wrong
The archives don't say which copies belong together, so the command can guess wrong. Two relays with
outages or lost copies give no more records than there were events, even for a fast sensor that's
stuck or switches between states, but only within these limits. None of them gives a warning.
- Both relays have to keep the events' order, with clocks that don't go backward.
- If a body is crowded, fewer copies than the radius should reach a relay in the time between an
  event's two copies. A radius of 1,024 covers a delay of 10 s at one copy in 10 ms.
- If two relays each lose a different one of two nearby alarms, the two that are left look like a
  lone alarm, and the heartbeats between them are split.
- A sensor that's stuck for too few copies to be crowded in the later archive, by name, can hide a
  lone alarm.
- The count can be too low, and delays wrong, since the most matches win. If each relay misses
  different repeats of a body, those that are left may be paired up.
- With three or more relays, an early match is never undone, so some events may still be split. One
  delayed copy can split the events that overtook it, and renaming an archive can change a close
  call.

### Pipes
One writer, such as `tee`, can feed as many pipes as the system lets the command have open at once.
Beyond that the command fails. The number of plain files has no such limit.

### Time and memory
Every copy is held in memory. On four cores, two million copies in 8 archives take about 3 s and
500 MB.
- The time usually grows with copies times archives, so a million in 200 archives take about 15 s.
- Without `--sensor`, thousands of sensors whose paths to the relays differ take quadratic time. In
  ten archives, 5,000 sensors (49,372 copies) took 2 s, and 10,000 (98,516 copies) took 13 s. With
  `--sensor 1`, each took under half a second.
- Bodies that repeat often within the window cost more. Two million copies in 2 archives take about
  9 s and 600 MB if the window spans 500 copies, and about 20 s and 1.7 GB if it spans 5,000.
- With `--sensor`, a million copies with distinct readings in 4 archives take about 1 s from 200
  sensors, and 1.5 s from 100,000. A million heartbeats from 200 sensors take about 1.5 s if the
  window spans 2 repeats, 4 s if it spans 50, and 50 s if it spans all 1,250.
- With `--resend`, a million copies take about as long as without it, whether or not some are late.

## What's proved
`stet prove` shows that these hold for archives of any size, in a run that doesn't panic or run out
of memory:
- **Parsing.** Each line that isn't blank becomes one copy, in order, with that line's number, time
  and exact body. The parser refuses an archive if it has a bad line, and only then.
- **Reading.** A reader either reports a failure, or sends all that it parsed under its archive's
  number. The matcher keeps each archive that it receives whole, once, under that number, and has
  matched them all when the last one is in.
- **Sensors.** Each sensor is given just the copies that were found to be its own, in order, and its
  records are worked out from those, its window and `--resend` alone. Without `--sensor`, all copies
  are one sensor's. Finding a body's sensor is only tested.
- **Resends.** Without `--resend`, every copy is an original. With it, each resend has the body of
  its sensor's latest original in that archive, and comes from 0 to TIME after it. Every such copy
  within the window of that original is a resend. No resend is matched, late or not, and the
  originals are matched as if the resends weren't there.
- **Matching.** Every copy is in exactly one record, and no record is empty. A resend is in its
  original's, unless it's late, and then it's with just that original's other late resends. The
  copies in a record, resends included, have equal bodies and are all within the window of each
  other. Its originals come from different archives. The window is the one that was parsed from
  `--window`, to the nanosecond, unless the sensor has its own. Reading those from `--window-for` is
  only tested.
- **Order.** No two matches of one sensor cross: two of its events that share two archives have
  their originals in the same order in both.
- **No needless split.** Two of a sensor's records are left apart only if joining them would mix
  bodies, exceed the window, cross a match, or put two originals from one archive together. The one
  exception is a record of late resends, which is never joined with another.
- **Printing.** Unless writing fails, the output is one line for each record of each sensor,
  earliest first, and nothing else. A line has the record's body, its sensor if there's a
  `--sensor`, and each of its copies once, with the copy's own line number and time, and a mark if
  it's a resend. They're in order of delay, archive and line, and delays count from the first. The
  record is an `"event"` if they come from two or more archives, and otherwise it's `"unmatched"`.
- **Failing.** No record is printed if a reader failed. Once the command line is accepted, the exit
  code is 0 only if every record was printed.

The proofs rely on the standard library to read files, parse times and the command line, and write
JSON. They don't follow an archive on its way from its reader, which is the task that parses it, to
the matcher, which is the one task that groups the copies.

## What's checked on every run
The command panics, before it prints a record, if one of these fails:
- The matcher receives no archive twice, and ends with as many as were named.
- For each archive, the copies that were matched have just the line numbers of those that its reader
  parsed, so none went missing on the way. It's proved that no record is printed otherwise.
- Each round of the search that has a match to choose from makes at least one. The proof that no
  event is split relies on this.

## What's only tested
The rest is tried on examples and generated archives, by `stet test --scripts`.
- The choice of matches is only tested. For two archives without a crowded body, no other choice has
  more matches, or as many with less delay. The same goes for crowded bodies, if times go forward,
  there's no lone alarm and the radius covers the window.
- With crowded bodies, relays that carry every event in order give one record for each, and two
  relays with outages or lost copies give no more records than events, within the limits above. On
  generated streams of three heartbeats and 1% alarms, two or four relays that each lose 2% give
  within 1% of the true count. A stuck sensor that's crowded hides no lone alarm.
- An archive reaches the matcher unchanged, and is printed under its own name.
- Archives are taken in order of name, and records with the same earliest time are in the order of
  their first archive and line.
- The readers' speed and the order of the arguments don't change the output, and a failed read fails
  the command. A simulation varies the order of tasks, fails the disk, and checks at every step that
  no matches cross.
- Good archives are accepted, a file that's named twice is refused, and every archive that fails is
  reported, with the right message and exit code.
- Just the archives that may be cut off get a warning, in order of name, and a bad line is put down
  to a cut only if it's the last and has no LF.
- FIELD and NAME=TIME mean what's described above, each body's sensor is found, and the warnings
  about sensors are given. On generated archives, each sensor's printed records are compared with
  those of a run without `--sensor` in which the other sensors' lines are blank.
- With `--resend`, the records of generated archives are compared with those of a run in which the
  resends' lines are blank, and each resend is then listed as described above.
- The JSON is spelled as shown. The printed output is also checked against the rules above on
  generated archives, and at the window's last nanosecond.
- One writer can feed hundreds of pipes in any order, too many pipes fail with exit code 2, and
  hundreds of plain files work when fewer may be open.
- Large archives finish, even with a stuck sensor whose times run backward or miss the window.
- With `--sensor`, a million copies from 200 sensors or 100,000, whose paths differ, give one record
  per event.
- A million copies with 2% resent give one record per event, and resends that could set off a long
  chain of late ones don't slow the run.

## Finding your way in the code
A run goes through these modules in src/, starting from `main`:
1. `command_line` turns the options into settings, and `duplicates` finds a file that's named twice.
2. `readers` reads the archives at once, `archive` parses each, and `matcher` takes them in order.
3. `tracks` parts an archive's copies by sensor, and `resends` sets the resends aside.
4. `search` proposes matches for the originals, by the plan at its top, and `grouping` makes those
   that the rules allow.
5. `late_resends` and `output_records` decide which records exist, `ordering` sorts them, and
   `report` prints them.

Each module's tests are beside it. Those in src/end_to_end/ run the whole command on a simulated
machine, and the scripts in test/ run the built program on pipes and large archives.
