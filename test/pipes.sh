#!/bin/sh
# Runs the built program, $PROGRAM, on pipes that have one writer. However many there are, and in
# whatever order they're written, it has to end: with every copy if it can open all of them, and
# otherwise with exit code 2.
set -eu

# This is more than a pipe holds, so a writer has to wait for each pipe to be read.
lines=70
awk -v lines=$lines 'BEGIN {
  for (line = 0; line < lines; line++) printf "2027-01-07T08:00:00Z %01000d\n", line
}' > archive

# The ways to write: to all of them at once, or to one at a time, last first or first first.
together='exec tee in/*.pipe < archive > /dev/null'
backward='for pipe in $(ls -r in/*.pipe); do cat archive > $pipe; done'
forward='for pipe in in/*.pipe; do cat archive > $pipe; done'

# try PIPES FILES LIMIT WRITER CODES runs the program on that many pipes and plain files, whose
# names are mixed, with a limit on open files. Its exit code has to be one of CODES.
try() {
  rm -rf in && mkdir in
  mkfifo $(seq -f in/%g.pipe "$1")
  [ "$2" -eq 0 ] || tee $(seq -f in/%g.log "$2") < archive > /dev/null
  timeout 30 sh -c "$4" 2> /dev/null &
  code=0
  (ulimit -n "$3" && exec timeout 20 "$PROGRAM" --window 0s in/*) > out 2> err || code=$?
  kill $! 2> /dev/null || true
  wait

  copies=$(grep -o '"relay":' out | wc -l)
  case " $5 :$code" in
    *" 0 "*:0) [ "$copies" -eq $((lines * ($1 + $2))) ] && [ ! -s err ] && return ;;
    *" 2 "*:2) [ ! -s out ] && grep -q 'too many' err && return ;;
  esac
  echo "$1 pipes, $2 files, a limit of $3, $4: exit code $code and $copies copies: $(head -3 err)"
  exit 1
}

for writer in "$together" "$backward" "$forward"; do
  for pipes in 1 16 17 200; do
    try $pipes 0 256 "$writer" 0
    try $pipes 40 256 "$writer" 0
  done

  try 44 200 64 "$writer" 0
  try 100 0 64 "$writer" 2
  try 100 40 64 "$writer" 2
done

# Just where the limit is met depends on how many files the runtime has open.
for pipes in $(seq 45 62); do
  try "$pipes" 0 64 "$together" '0 2'
  try "$pipes" 5 64 "$together" '0 2'
done

# Pipes that can't all be opened don't hide a plain file's bad line.
echo 'noon' > bad
code=0
(ulimit -n 32 && exec timeout 20 "$PROGRAM" --window 0s bad in/*) 2> err || code=$?
[ "$code" -eq 2 ] && grep -q 'bad:1: ' err || { echo "a bad line was hidden: $code"; exit 1; }
