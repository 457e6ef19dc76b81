#!/bin/sh
# Runs the built program, $PROGRAM, on drawn streams of heartbeats and alarms. It has to print one
# record for each event, to within 1%.
set -eu
. "$(dirname "$0")/helpers.sh"

# draw SEED RELAYS LAG_MS ALARMS writes the archives relay1 and so on, and prints the number of
# events in them. There are 60,000 events, 10 ms apart. ALARMS percent are alarms, and the rest have
# three bodies. Each relay loses 2%, and is LAG_MS behind the one before it.
draw() {
  rm -f relay*
  awk -v seed="$1" -v relays="$2" -v lag="$3" -v alarms="$4" "$awk_helpers"'
    BEGIN {
      for (event = 0; event < 60000; event++) {
        body = below(100) < alarms ? "alarm" : "heartbeat " below(3)
        is_carried = 0
        for (relay = 1; relay <= relays; relay++) {
          if (below(100) < 2) continue
          is_carried = 1
          ms = 10000 + event * 10 + (relay - 1) * lag
          print stamp(ms), body > ("relay" relay)
        }
        events += is_carried
      }
      print events
    }'
}

for shape in '1 2 2000 0' '2 2 2000 1' '3 2 -2000 1' '4 4 1000 0' '5 4 1000 1' '6 4 -1000 1'; do
  events=$(draw $shape)
  timeout 50 "$PROGRAM" --window 5s relay* > out
  records=$(wc -l < out)
  if [ $((records * 100)) -lt $((events * 99)) ] || [ $((records * 100)) -gt $((events * 101)) ]; then
    echo "draw $shape: $records records for $events events"
    exit 1
  fi
done
