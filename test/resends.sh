#!/bin/sh
# Runs the built program, $PROGRAM, with --resend on a million copies at a time.
set -eu
. "$(dirname "$0")/helpers.sh"

# expect_resends 'RECORDS COPIES RESENDS' ARGUMENT...
expect_resends() {
  expected=$1
  shift
  timeout 50 "$PROGRAM" "$@" > out
  got=$(echo $(wc -l < out) $(grep -oF '"relay":' out | wc -l) $(grep -oF '"resend":true' out | wc -l))
  [ "$got" = "$expected" ] || { echo "$*: expected $expected, but got $got"; exit 1; }
}

# Four relays, 30 ms apart, each have another 2% of their copies resent after 50 ms.
for relay in 0 1 2 3; do
  awk -v relay=$relay "$awk_helpers"'BEGIN {
    for (event = 0; event < 250000; event++) {
      body = "id=" event % 200 " level=" event
      print stamp(event * 100 + relay * 30), body
      if (event % 50 == relay) print stamp(event * 100 + relay * 30 + 50), body
    }
  }' > "relay$relay"
done
expect_resends '250000 1020000 20000' --window 5s --resend 500ms relay*
expect_resends '250000 1020000 20000' --window 5s --resend 500ms --sensor id= relay*

# In a narrow window, the resends of the two slower relays are late, and have records of their own.
expect_resends '260000 1020000 20000' --window 100ms --resend 50ms relay*

# One original has all the other copies.
yes '2027-01-07T08:00:00Z stuck' | head -n 1000000 > stuck
expect_resends '1 1000000 999999' --window 5s --resend 0s stuck

# A late resend is within the window of the other relay's next original, and so on 200,000 times.
for relay in 0 1; do
  awk -v relay=$relay "$awk_helpers"'BEGIN {
    if (relay == 0) print stamp(0), "a"
    for (pair = 2 - relay; pair <= 200000; pair += 2) {
      print stamp(11 * pair - 2), "a"
      print stamp(11 * pair), "a"
    }
  }' > "chain$relay"
done
expect_resends '200001 400001 200000' --window 10ms --resend 2ms chain*

# The same goes for bodies that differ. If the first resend, which is late, were matched, that would
# make the second one late, and so on.
awk "$awk_helpers"'BEGIN {
  for (k = 1; k <= 160000; k++) {
    print stamp(30 * k), "a" k
    print stamp(30 * k + 5), "x" k
    print stamp(30 * k + 20), "a" k
  }
}' > north
awk "$awk_helpers"'BEGIN {
  for (k = 1; k <= 160000; k++) {
    print stamp(30 * k + 10), "a" k
    print stamp(30 * k + 11), "a" k
    print stamp(30 * k - 25), "x" (k - 1)
  }
}' > south
expect_resends '640001 960000 160000' --window 10ms --resend 2ms north south
