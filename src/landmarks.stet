// Lines a new archive up with the records, where single bodies repeat too often to do it. A
// landmark is a run of records whose bodies the new archive has in that order, just once, or else a
// proposed match. This only suggests copies to weigh, so a mistake here can't break a rule.
import ./grouping { Joining, Match }
import ./unmatched { Unmatched }

// Even with only two bodies, a run this long seldom comes twice in a million copies by chance. A
// longer one would more often be broken by a lost copy.
const run_length = 24

// Returns where each run starts, or none for one that comes more than once.
fn only_starts(codes: [Size]) -> Map<[Size], Size?> {
  var starts = Map<[Size], Size?>()
  for end in run_length..=codes.size {
    run = codes[end - run_length..end]
    starts[run] = if starts.has(run) { none } else { some(end - run_length) }
  }

  starts
}

// The position of the copy that each record lines up with, by the record's id.
pub type LineUp = Map<Size, Size>

// At each landmark, `shifts` has how far ahead of the records the copies are. This counts on from
// the latest landmark, or back from the first.
fn line_up(left: Unmatched, shifts: [Int?]) -> LineUp {
  var likely = Map<Size, Size>()
  var shift = shifts.filter_map(each => each).first() else return likely
  for at, id in left.ids {
    shift = shifts[at] else shift
    if left.positions.get(at + shift) is some(position) { likely[id] = position }
  }

  likely
}

// Lines the unmatched records up by runs of bodies.
pub fn by_runs(joining: Joining, order: [Size]) -> LineUp {
  left = Unmatched.new(joining, order)
  starts = only_starts(left.copy_codes)
  line_up(left, List.filled_by(left.ids.size, at => {
    start = try try starts.get(left.record_codes[at..].first_items(run_length))
    if joining.allows(left.ids[at], left.positions[start]) { some(start - at) } else { none }
  }))
}

// Lines them up by matches that were proposed and not made.
pub fn by_proposals(joining: Joining, order: [Size], proposals: [Match]) -> LineUp {
  left = Unmatched.new(joining, order)
  proposed = Map.of(proposals, each => (each.id, each.position))
  line_up(left, List.filled_by(left.ids.size, at => {
    position = try proposed.get(left.ids[at])
    left.positions.partition_point(each => each < position) - at
  }))
}
