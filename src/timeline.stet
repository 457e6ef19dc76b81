// Puts a grouping's records in one order, for a new archive to be lined up against.
import ./grouping { Grouping, Record }

// `ids` has each record once, by earliest relay time and then by id.
spec fn is_timeline(ids: [Size], records: [Record]) -> Bool {
  ids.size == records.size
    and (every id in ids { id < records.size })
    and (every id in 0..records.size {
      any listed in ids { listed == id }
    })
    and every j in 0..ids.size {
      every i in 0..j {
        (records[ids[i]].earliest, ids[i]) < (records[ids[j]].earliest, ids[j])
      }
    }
}

// Returns every record's id, by earliest relay time. Ties keep the order of the ids.
fn by_time(grouping: Grouping) -> List<Size> {
  claim is_timeline(result, grouping.records)

  var ids = List<Size>.filled_by(grouping.records.size, id => id)
  ids.sort_by(id => grouping.records[id].earliest)
  ids
}

// Returns every record's id, in an order that follows each archive, and otherwise goes by time.
// Time alone would misplace an event that only a slow relay has. Three archives can order their
// events in a circle, with no two of them crossing, and then the circle is cut somewhere.
pub fn by_sequence(grouping: Grouping) -> List<Size> {
  claim every id in 0..grouping.records.size { result.has(id) }

  var predecessors = List.filled(grouping.records.size, List<Size>())
  for archive in grouping.archives {
    for at in 1..archive.records.size {
      edit known = predecessors[archive.records[at]]
      if known.last() != archive.records[at - 1] { known.push(archive.records[at - 1]) }
    }
  }

  var order = List<Size>(), waiting = List<Size>(), is_seen = List.filled(predecessors.size, false)
  starts = by_time(grouping)
  for done, next in starts {
    invariant every id in starts[..done] { is_seen[id] }

    if not replace(edit is_seen[next], true) { waiting.push(next) }
    while waiting.last() is some(id) {
      invariant every each in starts[..done + 1] { is_seen[each] }
      invariant every each, seen in is_seen {
        if seen { order.has(each) or waiting.has(each) }
      }

      if predecessors[id].pop() is some(before) {
        if not replace(edit is_seen[before], true) { waiting.push(before) }
      } else {
        order.push(id)
        _ = waiting.pop()
      }
    }
  }

  order
}
