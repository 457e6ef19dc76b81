// The spec's rules in a slow and obvious form, which shares no logic with the program.
import ./archive { RelayCopy }

// A copy, and which archive it's in.
pub data Sighting { archive: Int, line: Int, time: i128, body: Text }

pub fn is_one_event(copies: [Sighting], window: i128) -> Bool {
  copies.all(a => copies.all(b => {
    a.body == b.body and a.time - b.time <= window and (a.archive != b.archive or a.line == b.line)
  }))
}

fn precedes_somewhere(first: [Sighting], second: [Sighting]) -> Bool {
  first.any(a => second.any(b => a.archive == b.archive and a.line < b.line))
}

fn cross(a: [Sighting], b: [Sighting]) -> Bool {
  precedes_somewhere(a, b) and precedes_somewhere(b, a)
}

pub fn has_crossing(records: [List<Sighting>]) -> Bool {
  records.any(a => records.any(b => cross(a, b)))
}

// Returns true if some two records could be one without breaking a rule.
pub fn has_split_event(records: [List<Sighting>], window: i128) -> Bool {
  for j, second in records {
    for first in records[..j] {
      both = first + second
      if is_one_event(both, window) and not records.any(other => cross(both, other)) { return true }
    }
  }

  false
}

// Records go by their earliest time, and then by their first archive and its line. A record's
// copies go by time, and then by archive.
pub fn is_in_order(records: [List<Sighting>]) -> Bool {
  keys = records.map(record => {
    earliest = record.min_by(each => each.time) else panic("no record is empty")
    first = record.min_by(each => each.archive) else panic("no record is empty")
    (earliest.time, first.archive, first.line)
  })

  keys.is_sorted()
    and records.all(record => record.map(each => (each.time, each.archive)).is_sorted())
}

fn count_near(copies: [RelayCopy], near: RelayCopy, distance: i128) -> Int {
  copies.count(each => each.body == near.body and (each.time - near.time).abs() <= distance)
}

// Returns the positions of each two copies that could match, where neither archive has another
// with that body within twice the window.
pub fn lone_pairs(first: [RelayCopy], second: [RelayCopy], window: i128) -> List<(Size, Size)> {
  var pairs = List<(Size, Size)>()
  for i, a in first {
    for j, b in second {
      if count_near([b], a, window) == 1
          and count_near(first, a, 2 * window) == 1
          and count_near(second, b, 2 * window) == 1 {
        pairs.push((i, j))
      }
    }
  }

  pairs
}

// `field` is what follows `--sensor`.
pub fn sensor_of(field: Str, body: Str) -> Text? {
  spaced = body.replace("\t", " ")
  words = spaced.split(' ').filter(word => word != "")
  if field.to_int() is some(number) { return Text(try words.get(number - 1)) }

  name = (try words.first_where(word => word.starts_with(field))).trim_prefix(field)
  if name == "" { none } else { Text(name) }
}

// Returns the line of each copy's original, which for an original is its own.
pub fn original_lines(source: [RelayCopy], resend: i128) -> List<Int> {
  var lines = List<Int>()
  for each in source {
    latest = source.first_where(other => other.line == lines.last()) else each
    gap = each.time - latest.time
    lines.push(
      if latest.body == each.body and 0 <= gap <= resend { latest.line } else { each.line }
    )
  }

  lines
}

// Returns the best (matches, -total delay), by the textbook table for a common subsequence.
pub fn best_score(left: [RelayCopy], right: [RelayCopy], window: Int) -> (Int, Int) {
  var above = List.filled(right.size + 1, (0, 0))
  for a in left {
    var scores: List<(Int, Int)> = [(0, 0)]
    for at, b in right {
      var options: List<(Int, Int)> = [scores[at], above[at + 1]]
      delay = Int(a.time - b.time).abs()
      if a.body == b.body and delay <= window {
        options.push((above[at].0 + 1, above[at].1 - delay))
      }

      scores.push(options.max() else panic("there are at least two options"))
    }

    above = scores
  }

  above[right.size]
}
