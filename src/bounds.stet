// The two bounds on where a record's match can be: its window, and the matches already made.
import ./grouping { Joining }
import ./time_index { Span }

// The times that are within the window of all of the record's copies.
pub fn window_of(joining: Joining, id: Size) -> Span {
  record = joining.grouping.records[id]
  window = joining.grouping.window
  Span { earliest: record.latest - window, latest: record.earliest + window }
}

pub spec fn is_rising(positions: [Size], count: Int) -> Bool {
  (every at in positions { at < count }) and every j in 0..positions.size {
    every i in 0..j { positions[i] < positions[j] }
  }
}

// Returns the start and end of the part of `positions` where the record would cross no match.
pub fn uncrossed(joining: Joining, id: Size, positions: [Size]) -> (Size, Size) {
  claim result.0 <= result.1 <= positions.size
  claim if is_rising(positions, joining.originals.size) {
    every i, at in positions {
      if joining.allows(id, at) { result.0 <= i < result.1 }
    }
  }

  (floor, ceiling) = (joining.floors[id], joining.ceilings[id])
  start = positions.partition_point(at => at < floor)
  (start, max(start, positions.partition_point(at => at <= ceiling)))
}
