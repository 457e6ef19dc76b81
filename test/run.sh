#!/bin/sh
# Tests the output and exit codes of the built program, $PROGRAM. It runs in an empty folder.
set -eu

# Runs a command, saves what it prints in the files out and err, and checks its exit code.
expect_exit() {
  expected_code=$1
  shift
  code=0
  "$@" > out 2> err || code=$?
  if [ "$code" != "$expected_code" ]; then
    echo "$*: expected exit code $expected_code, but got $code: $(cat err)"
    exit 1
  fi
}

expect_text() {
  grep -qF -- "$2" "$1" || { echo "expected '$2' in $1, but got: $(cat "$1")"; exit 1; }
}

echo '2027-01-07T08:00:00Z gate-2 open' > north
echo '2027-01-07T08:00:01.5Z gate-2 open' > south
expect_exit 0 "$PROGRAM" --window 5s north south
expect_text out '{"relay":"south","line":1,"time":"2027-01-07T08:00:01.5Z","delay_ms":1500}'
cp out expected

# The second pipe is written first, so this ends only if the archives are read at once.
mkdir pipes
mkfifo pipes/north pipes/south
timeout 20 sh -c 'cat south > pipes/south && cat north > pipes/north' &
(cd pipes && expect_exit 0 timeout 20 "$PROGRAM" --window 5s north south)
wait
diff expected pipes/out

# One writer feeds 17 pipes, and doesn't write to any until all of them are open.
mkdir many
for relay in $(seq -w 17); do mkfifo "many/$relay"; done
timeout 20 tee many/* < north > /dev/null &
expect_exit 0 timeout 20 "$PROGRAM" --window 5s many/*
wait
[ "$(grep -o '"relay":' out | wc -l)" -eq 17 ] || { echo "expected 17 copies"; exit 1; }

# A key or a NAME is compared as the bytes that were typed. An argument that isn't UTF-8 is held with
# private-use characters, such as U+10FEFF for the byte FF, which a body can also have.
private=$(printf '\364\217\273\277')
echo "2027-01-07T08:00:00Z $private=$private" > early
echo "2027-01-07T08:00:01Z $private=$private" > late
expect_exit 0 "$PROGRAM" -w 0s --sensor "$private=" --window-for "$private=1s" early late
expect_text out '"kind":"event"'
[ ! -s err ] || { echo "expected no warning, but got: $(cat err)"; exit 1; }
expect_exit 0 "$PROGRAM" -w 0s --sensor "$private=" --window-for "$(printf '\377')=1s" early late
expect_text out '"kind":"unmatched"'
expect_text err 'no archive has the sensor \x{ff}'

ln north link
expect_exit 2 "$PROGRAM" --window 5s north link
expect_text err 'link and north are the same archive'

expect_exit 2 "$PROGRAM" --window 5s north pipes
expect_text err 'pipes: '

if [ -w /dev/full ]; then
  expect_exit 3 sh -c '"$PROGRAM" --window 5s north > /dev/full'
  expect_text err 'the output is incomplete'
fi

expect_exit 0 "$PROGRAM" --help
expect_text out usage
