// Lists a new archive's unmatched copies by body, and picks the ones that a record should weigh.
import ./archive { RelayCopy, RelayTime }
import ./bounds { is_rising, uncrossed, window_of }
import ./grouping { Joining }
import ./time_index { TimeIndex }

// The most copies that a record weighs in one round. Without a limit, a sensor that's stuck on one
// body would take quadratic time and memory.
pub type Limit = Int where it >= 4

// The positions of the unmatched copies that have one body.
pub data Repeats {
  by_position: List<Size> = [],
  by_time: List<Size> = [],  // This order differs only if the relay's clock stepped back.
  crowd: TimeIndex? = none,  // For a crowded body, this has the times in order of position.
  next_in_turn: Int = 0,     // This is how far pairing the copies off in order has got.
}

// Both lists have the same positions, each in the order that it's named for, and `crowd` has
// their times.
pub spec fn Repeats.is_sorted(self, copies: [RelayCopy]) -> Bool {
  is_rising(@by_position, copies.size)
    and (every at in @by_position { @by_time.has(at) })
    and (every at in @by_time { at < copies.size })
    and (if @crowd is some(crowd) {
      crowd.times.size == @by_position.size
        and every i, at in @by_position { crowd.times[i] == copies[at].time }
    })
    and every j in 0..@by_time.size {
      every i in 0..j { copies[@by_time[i]].time <= copies[@by_time[j]].time }
    }
}

// Each unmatched copy before `end` is listed under its body.
spec fn lists_unmatched(bodies: Map<Str, Repeats>, joining: Joining, end: Int) -> Bool {
  every position, each in joining.originals {
    if position < end and joining.is_unmatched(position) {
      bodies.get(each.body) is some(repeats) and repeats.by_position.has(position)
    }
  }
}

pub spec fn is_complete(bodies: Map<Str, Repeats>, joining: Joining) -> Bool {
  lists_unmatched(bodies, joining, joining.originals.size)
    and every _, repeats in bodies { repeats.is_sorted(joining.originals) }
}

// Returns true if some record could have more of these copies in its window than it can weigh.
fn Repeats.is_crowded(self, joining: Joining, limit: Limit) -> Bool {
  for last in limit..@by_time.size {
    span = joining.originals[@by_time[last]].time - joining.originals[@by_time[last - limit]].time
    if span <= 2 * joining.grouping.window { return true }
  }

  false
}

// Works out the other fields from `by_position`.
fn Repeats.sort(edit self, joining: Joining, limit: Limit) {
  claim @by_position == old @by_position
  claim if is_rising(@by_position, joining.originals.size) { @is_sorted(joining.originals) }

  @by_time = @by_position.sorted_by(at => joining.originals[at].time)
  @crowd = none
  if @is_crowded(joining, limit) {
    @crowd = TimeIndex.new(@by_position.map(at => joining.originals[at].time))
  }
}

pub fn unmatched_by_body(joining: Joining, limit: Limit) -> Map<Str, Repeats> {
  claim is_complete(result, joining)

  var bodies = Map<Str, Repeats>()
  for position, matched in joining.matched_records() {
    invariant lists_unmatched(bodies, joining, position)
    invariant every _, repeats in bodies { is_rising(repeats.by_position, position) }

    if matched is not none { continue }
    bodies.get_or_insert(joining.originals[position].body, Repeats {}).by_position.push(position)
  }

  for _, edit repeats in bodies { repeats.sort(joining, limit) }
  bodies
}

// Returns a run of positions that includes every copy that the record could take.
fn Repeats.shortlist(self, joining: Joining, id: Size) -> [Size] {
  claim if @is_sorted(joining.originals) {
    every at in @by_position {
      if joining.allows(id, at) { result.has(at) }
    }
  }

  (start, end) = uncrossed(joining, id, @by_position)
  in_order = @by_position[start..end]

  span = window_of(joining, id)
  recent = @by_time[@by_time.partition_point(at => joining.originals[at].time < span.earliest)..]
  in_time = recent[..recent.partition_point(at => joining.originals[at].time <= span.latest)]

  if in_order.size < in_time.size { in_order } else { in_time }
}

// Returns the index in `by_position` of the first copy at or after this position.
fn Repeats.index_of(self, position: Int) -> Size {
  @by_position.partition_point(at => at < position)
}

// Returns the first `reach` positions that the record could take from `position` on, and then the
// last ones before it, up to twice that many in all.
pub fn Repeats.around(self, joining: Joining, id: Size, position: Int, reach: Int) -> List<Size> {
  claim if reach > 0 and result.is_empty() and @is_sorted(joining.originals) {
    every at in @by_position { not joining.allows(id, at) }
  }

  crowd = @crowd else panic("only a crowded body has too many copies to weigh them all")
  span = window_of(joining, id)
  (start, end) = uncrossed(joining, id, @by_position)
  center = @index_of(position).clamp(start, end)
  var found = List<Size>(), next: Size = center, previous: Size = center
  while found.size < reach and crowd.first_in(span, next, end) is some(index) {
    invariant found.size > 0 or next == center

    found.push(@by_position[index])
    next = index + 1
  }

  while found.size < 2 * reach and crowd.last_in(span, start, previous) is some(index) {
    invariant found.size > 0 or previous == center

    found.push(@by_position[index])
    previous = index
  }

  found
}

// Returns the position of the earliest copy at or after this time, or else of the latest.
fn Repeats.closest_to(self, copies: [RelayCopy], time: RelayTime) -> Size {
  @by_time[min(@by_time.partition_point(at => copies[at].time < time), @by_time.size - 1)]
}

// Returns the positions that the record should weigh, which are empty only if it can take none.
pub fn Repeats.choices(
  edit self,
  joining: Joining,
  id: Size,
  likely: [Size],
  limit: Limit,
) -> List<Size> {
  claim @by_position == old @by_position and @by_time == old @by_time and @crowd == old @crowd
  claim if result.is_empty() and @is_sorted(joining.originals) {
    every at in @by_position { not joining.allows(id, at) }
  }

  // The turn moves on for each record of a crowded body, even one that can weigh all its choices.
  reach = limit / 4
  var choices = if @crowd is none { [] } else { @around(joining, id, @next_in_turn, reach) }
  if choices.first() is some(first) { @next_in_turn = first + 1 }

  shortlist = @shortlist(joining, id)
  if @crowd is none or shortlist.size <= limit {
    return shortlist.filter(at => joining.allows(id, at))
  }

  if choices.size < reach { return choices }  // There are no others.

  // The copies that are next in turn suit a burst that a relay held up, and those around the
  // closest in time suit a steady stream. The likely ones suit a slow relay that missed some.
  closest = @closest_to(joining.originals, joining.grouping.records[id].earliest)
  choices.append(@around(joining, id, closest, reach))
  for position in likely { choices.append(@around(joining, id, position, reach)) }
  choices
}
