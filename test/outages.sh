#!/bin/sh
# Runs the built program, $PROGRAM, on a pump that reports often and switches between states, while
# its two relays have outages.
set -eu
. "$(dirname "$0")/helpers.sh"

# pump STEP_MS SHORTEST LONGEST LAG_MS NORTH_OUT SOUTH_OUT writes the archives north and south, and
# prints the number of events in them. Of 130,000 events, each state lasts from SHORTEST to LONGEST.
# An outage such as 10-20 misses the events from 10 up to 20, and commas separate several.
pump() {
  awk -v step="$1" -v shortest="$2" -v longest="$3" -v lag="$4" -v north="$5" -v south="$6" \
    "$awk_helpers"'
    function put(relay, outages, ms,    ends, count, at) {
      count = split(outages, ends, /[-,]/)
      for (at = 1; at < count; at += 2) if (ends[at] <= event && event < ends[at + 1]) return 0
      print stamp(ms), "pump", (states % 2 ? "off" : "on") > relay
      return 1
    }
    BEGIN {
      seed = 1
      for (event = 0; event < 130000; event++) {
        if (left-- == 0) { states++; left = shortest + below(longest - shortest + 1) - 1 }
        events += put("north", north, event * step) + put("south", south, event * step + lag) > 0
      }
      print events
    }'
}

# expect_matches 'RECORDS UNMATCHED DELAYED' ARGUMENT... The last count is of delays of 250 ms.
expect_matches() {
  expected=$1
  shift
  timeout 50 "$PROGRAM" "$@" north south > out
  got=$(echo $(wc -l < out) $(grep -c '"unmatched"' out) $(grep -c '"delay_ms":250}' out))
  [ "$got" = "$expected" ] || { echo "$*: expected $expected, but got $got"; exit 1; }
}

pump 10 100 100 250 '' 0-150 > /dev/null
for options in '--window 5s' '--window 2s' '--window 60s' '--window 5s --sensor 1'; do
  expect_matches '130000 150 129850' $options
done

pump 10 90 110 250 '' 0-150 > /dev/null
expect_matches '130000 150 129850' --window 5s

# In these, the copies of one state beside the outage have other matches that are closer in time.
pump 10 100 100 250 0-150 '' > /dev/null
expect_matches '130000 150 129800' --window 5s
pump 10 100 100 250 '' 1000-1150 > /dev/null
expect_matches '130000 150 129750' --window 5s

# The true events keep every rule, so there's never a need for more records than events.
while read -r shape; do
  events=$(eval "pump $shape")
  timeout 50 "$PROGRAM" --window 5s north south > out
  records=$(wc -l < out)
  [ "$records" -le "$events" ] || { echo "pump $shape: $records records for $events events"; exit 1; }
done << END
10 100 100 250 '' 0-10
10 100 100 4900 '' 0-150,60000-70050
10 30 30 2250 5000-5710,70000-90000 1000-2000,100000-101050
10 1 700 2250 5000-5710,70000-90000 1000-2000,89000-101050
1 1000 1000 250 40000-60000 0-1500
1 900 1100 4900 '' 0-1500
END
