# relay-dedup

Field sensors send each event through several relays, and every relay archives its own copy. This
command reads the archives at once, and prints one record for each event, with the relays that
carried it and their delays. It also lists the copies that it couldn't match.

## Running it
Build it with `stet release -o out/relay-dedup`, and then give it the forwarding window and one
archive for each relay:

    printf '%s\n' '2027-01-07T08:00:00Z gauge-7 level=3.1' '2027-01-07T08:00:02Z gate-2 open' > north.log
    printf '%s\n' '2027-01-07T08:00:00.25Z gauge-7 level=3.1' > south.log
    out/relay-dedup --window 5s north.log south.log

It prints a line of JSON for each record, earliest first:

    {"kind":"event","body":"gauge-7 level=3.1","copies":[{"relay":"north.log","line":1,"time":"2027-01-07T08:00:00Z","delay_ms":0},{"relay":"south.log","line":1,"time":"2027-01-07T08:00:00.25Z","delay_ms":250}]}
    {"kind":"unmatched","body":"gate-2 open","copies":[{"relay":"north.log","line":2,"time":"2027-01-07T08:00:02Z","delay_ms":0}]}

An archive is a file or a pipe of UTF-8 text. Each line is an RFC 3339 relay time, one space or tab,
and the body. A relay is named by its archive's path, and a delay counts from the event's earliest
copy. Choose the narrowest window that covers your relays, since a wide one lets a body that repeats
be matched with the wrong copy.

The exit code is 1 for a bad line, 2 for a wrong command line or an archive that can't be read, and
3 if output was lost. After 1 or 2, no records are printed.

Every copy is held in memory. On four cores, two million copies in 8 archives take about 3 s and
500 MB. The time grows with copies times archives, so a million in 200 archives take about 15 s.

## What's proved
For any parsed archives, whatever matches the search proposes:
- Every copy that the matcher adds is kept, and is listed in exactly one record.
- The copies in a record have equal bodies, are all within the window of each other, and come from
  different archives.
- No two matches cross: two events that share two archives are in the same order in both.

## What's only tested
- That matches are found at all: no two records are left apart that could lawfully be one. And for
  two archives without a crowded body (see NOTES.md), no other choice has more matches, or as many
  with less delay.
- Parsing the archives and the window, handing each archive to the matcher, and printing the records
  with their delays. The printed output is checked against the rules above on generated archives.
- That the readers' speed and the order of the arguments don't change the output, and that a failed
  read fails the command. A simulation varies the order of tasks, fails the disk, and checks at every
  step that no matches cross.
