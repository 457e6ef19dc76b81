#!/bin/sh
# Runs the built program, $PROGRAM, on a million copies from sensors that each have their own path to
# each relay. It has to print one record for each event, with a copy from every relay.
set -eu
. "$(dirname "$0")/helpers.sh"

# archive RELAY SENSORS EVENTS prints an archive in which each sensor reports every 10 s. The paths
# differ by up to 200 ms, so each relay has the sensors in another order.
archive() {
  awk -v seed="$1" -v sensors="$2" -v events="$3" "$awk_helpers"'BEGIN {
    for (sensor = 0; sensor < sensors; sensor++) lag[sensor] = below(200)
    for (event = 0; event < events; event++) {
      ms = int(event * 10000 / sensors) + lag[event % sensors]
      printf "%s id=%d level=%d\n", stamp(ms), event % sensors, event
    }
  }' | LC_ALL=C sort
}

for sensors in 200 100000; do
  for relay in 1 2 3 4; do archive $relay $sensors 250000 > "relay$relay"; done
  timeout 30 "$PROGRAM" --window 5s --sensor id= relay* > out
  got=$(awk '{ whole += gsub(/"relay":/, "") == 4 } END { print NR, whole }' out)
  [ "$got" = '250000 250000' ] || { echo "$sensors sensors: records, and whole ones: $got"; exit 1; }
done

# Each of 200 relays has 5,000 sensors that no other has. This would take minutes and gigabytes if
# each sensor paid for the archives that it isn't in.
for relay in $(seq 200); do
  seq -f "2027-01-07T08:00:00Z id=$relay-%g" 5000 > "local$relay"
done
timeout 30 "$PROGRAM" --window 5s --sensor id= local* > out
[ "$(wc -l < out)" -eq 1000000 ] || { echo "local sensors: $(wc -l < out) records"; exit 1; }
