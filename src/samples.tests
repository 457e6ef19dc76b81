// Helpers that the tests of several modules share.
import ./archive { RelayCopy }

// Builds an archive from words such as "a@3", which is the body "a" at time 3.
pub fn copies_of(words: Str) -> List<RelayCopy> {
  var copies = List<RelayCopy>()
  for word in words.words() {
    (body, some(stamp)) = word.cut('@') else panic("a sample needs a time")
    time = stamp.to_int() else panic("a sample's time is a number")
    copies.push(RelayCopy { line: copies.size + 1, time, stamp, body })
  }

  copies
}
