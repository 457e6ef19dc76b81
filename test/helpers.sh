# What the scripts beside this file share.

# Functions to put in front of an awk program:
# - stamp(ms) returns the relay time that's this many milliseconds after 08:00.
# - below(n) returns a random number below n, and advances the variable seed. Each awk has its own
#   rand(), and this is the same in all of them.
awk_helpers='
  function stamp(ms) {
    return sprintf("2027-01-07T%02d:%02d:%02d.%03dZ",
      8 + int(ms / 3600000), int(ms / 60000) % 60, int(ms / 1000) % 60, ms % 1000)
  }
  function below(n) { seed = seed * 16807 % 2147483647; return seed % n }
'
