// Finds the lone alarms. A copy is lone if its archive has no other with its body within twice the
// window, and likewise a record among the records. Neither can then be mistaken for another.
import ./archive { RelayTime }
import ./grouping { Joining, Window }

data Arrival { body: Str, time: RelayTime }

// Returns the indexes of those that are lone, in order of time.
fn lone_among(arrivals: [Arrival], window: Window) -> List<Size> {
  var by_time = List<Size>.filled_by(arrivals.size, at => at)
  by_time.sort_by(at => arrivals[at].time)

  var is_lone = List.filled(arrivals.size, true), latest = Map<Str, Size>()
  for at in by_time {
    before = replace(edit latest.get_or_insert(arrivals[at].body, at), at)
    if before != at and arrivals[at].time - arrivals[before].time <= 2 * window {
      is_lone[before] = false
      is_lone[at] = false
    }
  }

  by_time.filter(at => is_lone[at])
}

// Returns the position of the lone copy that each lone record could take, by the record's id.
pub fn partners(joining: Joining) -> Map<Size, Size> {
  window = joining.grouping.window
  records = joining.grouping.records.map(each => Arrival { body: each.body, time: each.earliest })
  copies = joining.originals.map(each => Arrival { body: each.body, time: each.time })
  by_body = lone_among(copies, window).group_by(at => copies[at].body)

  var found = Map<Size, Size>()
  for id in lone_among(records, window) {
    positions = by_body.get(records[id].body) else continue
    too_early = positions.partition_point(at => copies[at].time < records[id].time - window)
    if positions.get(too_early) is some(at) and joining.allows(id, at) { found[id] = at }
  }

  found
}
