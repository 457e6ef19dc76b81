#!/bin/sh
# Runs the built program, $PROGRAM, on large archives whose true events are known.
set -eu
. "$(dirname "$0")/helpers.sh"

# archive COUNT DELAY_MS LOSS BODIES prints an archive of events that were sent 1 ms apart. Their
# bodies repeat after BODIES events. Unless LOSS is 0, the relay loses one event in every LOSS.
archive() {
  awk -v count="$1" -v delay="$2" -v loss="$3" -v bodies="$4" "$awk_helpers"'BEGIN {
    for (event = 0; event < count; event++) {
      if (loss > 0 && event % loss == 1) continue
      print stamp(event + delay), "reading", event % bodies
    }
  }'
}

# expect_events COUNT ARCHIVE... checks for that many records, which hold every copy between them.
expect_events() {
  expected="$1 records, $(shift && cat "$@" | wc -l | tr -d ' ') copies"
  shift
  timeout 50 "$PROGRAM" --window 5s "$@" > out
  got=$(awk '{ copies += gsub(/"relay":/, "") } END { print NR " records, " copies " copies" }' out)
  [ "$got" = "$expected" ] || { echo "$*: expected $expected, but got $got"; exit 1; }
}

# About two million copies. Every relay but the last loses some.
for relay in 1 2 3 4 5 6 7; do
  archive 250000 $((relay * 300)) $((relay + 10)) 250000 > "lossy$relay"
done
archive 250000 0 0 250000 > lossy8
expect_events 250000 lossy*

# One archive of more than a million copies, none of which may go missing.
archive 1000001 0 0 1000001 > long
expect_events 1000001 long

# A stuck sensor, each of whose copies has thousands of others in its window.
for relay in 0 1 2; do archive 200000 $((relay * 1500)) 0 1 > "stuck$relay"; done
expect_events 200000 stuck*

# More archives than there are readers, or files that the program may have open.
for relay in $(seq 300); do archive 100 "$relay" 0 100 > "small$relay"; done
(ulimit -n 128 && expect_events 100 small*)

# A stuck sensor and one other event. The relay's first run of copies is too early to match, and
# its second comes after that event, so matching it would cross.
repeat() { yes "2027-01-07T$2Z $3" | head -n "$1"; }
{ repeat 300000 08:01:00 stuck; repeat 1 08:01:00 open; } > fenced1
{ repeat 300000 08:00:00 stuck; repeat 1 08:00:58 open; repeat 300000 08:01:00 stuck; } > fenced2
expect_events 900001 fenced1 fenced2
