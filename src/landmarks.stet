// Lines a new archive up with the records, where single bodies repeat too often to do it. A
// landmark is a run of records whose bodies the new archive has in that order, just once. This only
// suggests copies to weigh, so a mistake here can't break a rule.
import ./grouping { Joining }

// Even with only two bodies, a run this long seldom comes twice in a million copies by chance. A
// longer one would more often be broken by a lost copy.
const run_length = 24

// Returns where each run starts, or none for one that comes more than once.
fn only_starts(codes: [Size]) -> Map<[Size], Size?> {
  var starts = Map<[Size], Size?>()
  for end in run_length..=codes.size {
    run = codes[end - run_length..end]
    starts[run] = if starts.has(run) { none } else { some(end - run_length) }
  }

  starts
}

// Returns the position of the copy that each unmatched record lines up with, by the record's id. It
// counts on from the latest landmark, or back from the first.
pub fn likely_positions(joining: Joining, order: [Size]) -> Map<Size, Size> {
  // The copies and records that are still to be matched, and a code for the body of each.
  var codes = Map<Str, Size>(), positions = List<Size>(), copy_codes = List<Size>()
  for position, matched in joining.matched_records() {
    if matched is not none { continue }
    positions.push(position)
    copy_codes.push(codes.get_or_insert(joining.copies[position].body, position))
  }

  var ids = List<Size>(), record_codes = List<Size>()
  for id in order {
    if joining.places[id] is not none { continue }
    code = codes.get(joining.grouping.records[id].body) else continue
    ids.push(id)
    record_codes.push(code)
  }

  // At each landmark, this has how far ahead of the records the copies are.
  starts = only_starts(copy_codes)
  shifts: List<Int?> = List.filled_by(ids.size, at => {
    start = try try starts.get(record_codes[at..].first_items(run_length))
    if joining.allows(ids[at], positions[start]) { some(start - at) } else { none }
  })

  var likely = Map<Size, Size>()
  var shift = shifts.filter_map(each => each).first() else return likely
  for at, id in ids {
    shift = shifts[at] else shift
    if positions.get(at + shift) is some(position) { likely[id] = position }
  }

  likely
}
