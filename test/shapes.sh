#!/bin/sh
# Runs the built program, $PROGRAM, on a stuck sensor whose times take many shapes. Each run takes a
# few seconds, and would take minutes if its time grew with the square of its copies.
set -eu
. "$(dirname "$0")/helpers.sh"

count=250000

# copies COUNT BODY TIME prints that many copies. TIME is in milliseconds, and may use the copy's
# index i and the count n.
copies() {
  awk -v n="$1" -v body="$2" "$awk_helpers BEGIN {
    for (i = 0; i < n; i++) print stamp(int($3)), body
  }"
}

# expect_records COUNT WHAT runs the program on the archives a and b.
expect_records() {
  timeout 25 "$PROGRAM" --window 5s a b > out || { echo "$2: exit code $?"; exit 1; }
  [ "$(wc -l < out)" -eq "$1" ] || { echo "$2: expected $1 records, got $(wc -l < out)"; exit 1; }
}

# One matched event parts b in two. The copies on the far side of it are in the window but would
# cross, and those on the near side are too early, too late or both by turns, apart from a few.
copies $count stuck 60000 > in_window
copies 1 open 60000 > marker
for near in 0 120000 'i % 2 * 120000' 'i % 50000 == 25000 ? 60000 : i % 2 * 120000'; do
  copies $count stuck "$near" > near
  records=$((3 * count + 1 - $(grep -c 'T08:01:00' near || true)))

  cat in_window marker > a
  cat near marker in_window > b
  expect_records $records "times of $near before an event"

  cat marker in_window > a
  cat in_window marker near > b
  expect_records $records "times of $near after an event"
done

# The first archive is two runs that are each newest first, and the second is steady.
count=100000
copies $((2 * count)) stuck "$count - i % $count" > a
copies $count stuck '2 * i' > b
timeout 25 "$PROGRAM" --window 50s a b > out || { echo "newest first: exit code $?"; exit 1; }
[ "$(grep -o '"relay":' out | wc -l)" -eq $((3 * count)) ] || { echo "a copy was lost"; exit 1; }
