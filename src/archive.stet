// The format of a relay's archive. Each line is one copy: a relay time, a space or a tab, and the
// body.
import time

const nanos_per_second = 1_000_000_000

// Nanoseconds since 1970, for any time in the years 0 to 9999.
pub type RelayTime = i128 where -62_167_219_200_000_000_000 <= it < 253_402_300_800_000_000_000

// One relay's copy of an event. `stamp` is the relay time as the archive spells it.
pub data RelayCopy { line: Int, time: RelayTime, stamp: Text, body: Text }

pub table Problem | message: Str {
  not_utf8        | "the line isn't UTF-8"
  bad_time        | "expected an RFC 3339 time, such as 2027-01-07T08:00:00.250Z"
  no_body         | "expected a body after the time"
}

pub data BadLine { line: Int, problem: Problem }

const separators = ascii_set(" \t")
const byte_order_mark = "\u{feff}"

spec fn means_time(stamp: [u8], relay_time: Int) -> Bool {
  time.parsed_timestamp(stamp) is some((seconds, nanos, _))
    and relay_time == seconds * 1_000_000_000 + nanos
}

// The text is the copy's time, one space or tab, and its body, with nothing trimmed or changed.
spec fn spells(text: [u8], parsed: RelayCopy) -> Bool {
  (text == parsed.stamp.bytes + [' '] + parsed.body.bytes
      or text == parsed.stamp.bytes + ['\t'] + parsed.body.bytes)
    and means_time(parsed.stamp, parsed.time)
    and not parsed.body.is_empty()
}

spec fn lines_in(contents: [u8]) -> List<List<u8>> {
  (contents.strip_prefix("\u{feff}") else contents).parts('\n')
}

spec fn is_blank(line: [u8]) -> Bool { line.trim().size == 0 }
spec fn without_cr(line: [u8]) -> [u8] { line.strip_suffix("\r") else line }

// Of the first `count` lines, each one that isn't blank has one copy, in order, which it spells.
spec fn are_copies_of(copies: [RelayCopy], lines: [List<u8>], count: Int) -> Bool {
  (every at, text in lines {
    if at < count and not is_blank(text) {
      any each in copies { each.line == at + 1 }
    }
  })
    and (every each in copies {
      each.line <= count
        and lines.get(each.line - 1) is some(text)
        and spells(without_cr(text), each)
    })
    and every j in 0..copies.size {
      every i in 0..j { copies[i].line < copies[j].line }
    }
}

spec fn is_well_formed(text: [u8]) -> Bool {
  is_utf8(text)
    and text.find_where(byte => byte == ' ' or byte == '\t') is some(gap)
    and time.is_valid_timestamp(text[..gap])
    and gap + 1 < text.size
}

spec fn is_readable(line: [u8]) -> Bool { is_blank(line) or is_well_formed(without_cr(line)) }

fn parse_time(stamp: Str) -> RelayTime {
  claim succeeds == time.is_valid_timestamp(stamp)
  claim if succeeds { means_time(stamp, result) }

  timestamp = time.Timestamp.parse(stamp) catch _ { fail Problem.bad_time }
  (seconds, nanos) = timestamp.to_parts()
  i128(seconds) * nanos_per_second + nanos
}

fn parse_copy(line: Int, bytes: [u8]) -> RelayCopy {
  claim succeeds == is_well_formed(bytes)
  claim if succeeds { result.line == line and spells(bytes, result) }

  text = bytes.utf8() else fail Problem.not_utf8
  stamp_end = text.find_in(separators) else text.size
  stamp = text[..stamp_end]
  relay_time = parse_time(stamp)
  if stamp_end + 1 >= text.size { fail Problem.no_body }
  RelayCopy { line, time: relay_time, stamp, body: text[stamp_end + 1..] }
}

// Parses a whole archive. Lines end with LF or CR LF, and blank ones are skipped.
pub fn parse(contents: [u8]) -> List<RelayCopy> {
  spec lines = lines_in(contents)
  claim succeeds == every text in lines { is_readable(text) }
  claim if succeeds { are_copies_of(result, lines, lines.size) }

  var copies = List<RelayCopy>(), line = 0
  for bytes in (contents.strip_prefix(byte_order_mark) else contents).split('\n') {
    invariant 0 <= line <= lines.size and _rest.remaining() == lines[line..]
    invariant are_copies_of(copies, lines, line)
    invariant every at in 0..line { is_readable(lines[at]) }

    line += 1
    if bytes.trim().is_empty() { continue }
    copies.push(parse_copy(line, bytes.strip_suffix("\r") else bytes) catch problem {
      fail BadLine { line, problem }
    })
  }

  copies
}

// Returns the last line's number if it isn't blank and has no LF, so that it may have been cut off.
pub fn unended_line(contents: [u8]) -> Int? {
  text = contents.strip_prefix(byte_order_mark) else contents
  last_line = if text.find_last('\n') is some(at) { text[at + 1..] } else { text }
  if last_line.trim().is_empty() { none } else { text.count(byte => byte == '\n') + 1 }
}
