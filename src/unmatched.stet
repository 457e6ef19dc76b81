// What's left to match, in the compact form that the alignment and the landmarks both work on.
import ./grouping { Joining }

// The records and copies that are still to be matched, and a code for the body of each.
pub data Unmatched {
  ids: List<Size> = [],
  record_codes: List<Size> = [],
  positions: List<Size> = [],
  copy_codes: List<Size> = [],
}

pub fn Unmatched.new(joining: Joining, order: [Size]) -> Unmatched {
  var left = Unmatched {}, codes = Map<Str, Size>()
  for position, matched in joining.matched_records() {
    if matched is not none { continue }
    left.positions.push(position)
    left.copy_codes.push(codes.get_or_insert(joining.originals[position].body, position))
  }

  for id in order {
    if joining.places[id] is not none { continue }
    code = codes.get(joining.grouping.records[id].body) else continue
    left.ids.push(id)
    left.record_codes.push(code)
  }

  left
}
