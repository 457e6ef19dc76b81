// The format of a relay's archive. Each line is one copy: a relay time, a space or a tab, and the
// body.
import time

const nanos_per_second = 1_000_000_000

// Nanoseconds since 1970, for any time in the years 0 to 9999.
pub type RelayTime = i128 where -62_167_219_200_000_000_000 <= it < 253_402_300_800_000_000_000

// One relay's copy of an event. `stamp` is the relay time as the archive spells it.
pub data RelayCopy { line: Int, time: RelayTime, stamp: Text, body: Text }

pub table Problem | message: Str {
  not_utf8        | "the line isn't UTF-8"
  bad_time        | "expected an RFC 3339 time, such as 2027-01-07T08:00:00.250Z"
  no_body         | "expected a body after the time"
}

pub data BadLine { line: Int, problem: Problem }

const separators = ascii_set(" \t")
const byte_order_mark = "\u{feff}"

fn parse_time(stamp: Str) -> RelayTime {
  timestamp = time.Timestamp.parse(stamp) catch _ { fail Problem.bad_time }
  (seconds, nanos) = timestamp.to_parts()
  i128(seconds) * nanos_per_second + nanos
}

fn parse_copy(line: Int, bytes: [u8]) -> RelayCopy {
  text = bytes.utf8() else fail Problem.not_utf8
  stamp_end = text.find_in(separators) else text.size
  stamp = text[..stamp_end]
  relay_time = parse_time(stamp)
  if stamp_end + 1 >= text.size { fail Problem.no_body }
  RelayCopy { line, time: relay_time, stamp, body: text[stamp_end + 1..] }
}

// Parses a whole archive. Lines end with LF or CR LF, and blank ones are skipped.
pub fn parse(contents: [u8]) -> List<RelayCopy> {
  var copies = List<RelayCopy>(), line = 0
  for bytes in (contents.strip_prefix(byte_order_mark) else contents).split('\n') {
    line += 1
    if bytes.trim().is_empty() { continue }
    copies.push(parse_copy(line, bytes.strip_suffix("\r") else bytes) catch problem {
      fail BadLine { line, problem }
    })
  }

  copies
}
