// Finds the matches for a new archive. It only proposes them, so a mistake here can't break the
// rules in the grouping module. Its own claims say that it goes on until no match is left to make.
import ./archive { RelayCopy }
import ./chains { Candidate, Chains }
import ./grouping { Grouping, Joining, Match }
import ./splitting
import ./timeline

// The most copies that a record weighs in one round. Without a limit, a sensor that's stuck on one
// body would take quadratic time and memory.
type Limit = Int where it >= 4

// Few records can afford to weigh more copies each.
fn limit_for(record_count: Size) -> Limit { max(32, 4_000_000 / max(record_count, 1)) }

// The positions of the unmatched copies that have one body.
data Repeats {
  by_position: List<Size> = [],
  by_time: List<Size> = [],  // This order differs only if the relay's clock stepped back.
  next_in_turn: Int = 0,     // This is how far pairing the copies off in order has got.
}

spec fn is_rising(positions: [Size], count: Int) -> Bool {
  (every at in positions { at < count }) and every j in 0..positions.size {
    every i in 0..j { positions[i] < positions[j] }
  }
}

// Both lists have the same positions, each in the order that it's named for.
spec fn Repeats.is_sorted(self, copies: [RelayCopy]) -> Bool {
  is_rising(@by_position, copies.size)
    and (every at in @by_position { @by_time.has(at) })
    and (every at in @by_time { at < copies.size })
    and every j in 0..@by_time.size {
      every i in 0..j { copies[@by_time[i]].time <= copies[@by_time[j]].time }
    }
}

// Each unmatched copy before `end` is listed under its body.
spec fn lists_unmatched(bodies: Map<Str, Repeats>, joining: Joining, end: Int) -> Bool {
  every position, each in joining.copies {
    if position < end and joining.is_unmatched(position) {
      bodies.get(each.body) is some(repeats) and repeats.by_position.has(position)
    }
  }
}

spec fn is_complete(bodies: Map<Str, Repeats>, joining: Joining) -> Bool {
  lists_unmatched(bodies, joining, joining.copies.size)
    and every _, repeats in bodies { repeats.is_sorted(joining.copies) }
}

fn unmatched_by_body(joining: Joining) -> Map<Str, Repeats> {
  claim is_complete(result, joining)

  var bodies = Map<Str, Repeats>()
  for position, matched in joining.matched_records() {
    invariant lists_unmatched(bodies, joining, position)
    invariant every _, repeats in bodies { is_rising(repeats.by_position, position) }

    if matched is not none { continue }
    bodies.get_or_insert(joining.copies[position].body, Repeats {}).by_position.push(position)
  }

  for _, edit repeats in bodies {
    repeats.by_time = repeats.by_position.sorted_by(position => joining.copies[position].time)
  }

  bodies
}

// Returns a run of positions that includes every copy that the record could take.
fn Repeats.shortlist(self, joining: Joining, id: Size) -> [Size] {
  claim if @is_sorted(joining.copies) {
    every at in @by_position {
      if joining.allows(id, at) { result.has(at) }
    }
  }

  record = joining.grouping.records[id]
  window = joining.grouping.window
  from_floor = @by_position[@by_position.partition_point(at => at < joining.floors[id])..]
  in_order = from_floor[..from_floor.partition_point(at => at <= joining.ceilings[id])]

  too_early = @by_time.partition_point(at => joining.copies[at].time < record.latest - window)
  recent = @by_time[too_early..]
  in_time =
    recent[..recent.partition_point(at => joining.copies[at].time <= record.earliest + window)]

  if in_order.size < in_time.size { in_order } else { in_time }
}

// Returns true if some record could have more of these copies in its window than it can weigh.
fn Repeats.is_crowded(self, joining: Joining, limit: Limit) -> Bool {
  for last in limit..@by_time.size {
    span = joining.copies[@by_time[last]].time - joining.copies[@by_time[last - limit]].time
    if span <= 2 * joining.grouping.window { return true }
  }

  false
}

// Returns the first `reach` positions that the record could take from `center` on, and then the
// last ones before it, up to twice that many in all.
fn allowed_around(
  joining: Joining,
  id: Size,
  positions: [Size],
  center: Int,
  reach: Int,
) -> List<Size> {
  claim if reach > 0 and result.is_empty() {
    every at in positions { not joining.allows(id, at) }
  }

  var allowed = List<Size>()
  for at in positions[center..] {
    if allowed.size == reach { break }
    if joining.allows(id, at) { allowed.push(at) }
  }

  for at in reverse positions[..center] {
    if allowed.size == 2 * reach { break }
    if joining.allows(id, at) { allowed.push(at) }
  }

  allowed
}

// Returns the positions that the record should weigh, which are empty only if it can take none.
fn Repeats.choices(edit self, joining: Joining, id: Size, limit: Limit) -> List<Size> {
  claim @by_position == old @by_position and @by_time == old @by_time
  claim if result.is_empty() and @is_sorted(joining.copies) {
    every at in @by_position { not joining.allows(id, at) }
  }

  shortlist = @shortlist(joining, id)
  if shortlist.size <= limit { return shortlist.filter(at => joining.allows(id, at)) }

  // The copies that are closest in time suit a steady stream, and those that are next in turn suit
  // a burst that a relay held up. If the clock stepped back, these searches are only guesses.
  earliest = joining.grouping.records[id].earliest
  closest = shortlist.partition_point(at => joining.copies[at].time < earliest)
  in_turn = shortlist.partition_point(at => at < @next_in_turn)
  var choices = allowed_around(joining, id, shortlist, in_turn, limit / 4)
  first = choices.first() else return choices
  next_in_turn = first + 1
  choices.append(allowed_around(joining, id, shortlist, closest, limit / 4))
  @next_in_turn = next_in_turn
  choices
}

fn candidate(joining: Joining, id: Size, position: Size) -> Candidate {
  gap = joining.copies[position].time - joining.grouping.records[id].earliest
  Candidate { position, gap: gap.abs() }
}

// Returns the best chain of matches with these copies, taking the records in the given order.
// Returns none if no record can take any of them.
fn propose(
  joining: Joining,
  order: [Size],
  take bodies: Map<Str, Repeats>,
  limit: Limit,
) -> List<Match>? {
  spec is_thorough = is_complete(old bodies, joining)
    and every id in 0..joining.places.size { order.has(id) }
  claim if is_thorough and result is none { splitting.is_exhausted(joining) }

  var chains = Chains.new(joining.copies.size), has_choice = false
  for done, id in order {
    invariant if is_thorough { is_complete(bodies, joining) }
    invariant if is_thorough and not has_choice {
      every each in order[..done] { splitting.can_take_none(joining, each) }
    }

    if joining.places[id] is not none { continue }
    edit repeats = bodies.get(joining.grouping.records[id].body) else continue
    choices = repeats.choices(joining, id, limit)
    if not choices.is_empty() { has_choice = true }
    chains.extend(id, choices.map(at => candidate(joining, id, at)))
  }

  if has_choice { chains.best() } else { none }
}

fn add_with_limit(take grouping: Grouping, take copies: List<RelayCopy>, limit: Limit) -> Grouping {
  claim result.extends(old grouping, old copies)
  claim if splitting.has_no_split(old grouping) { splitting.has_no_split(result) }

  order = timeline.by_sequence(grouping)
  var joining = Joining.new(grouping, copies)

  // Crowded bodies sit out the first round. Its matches then narrow their choices.
  var uncrowded = unmatched_by_body(joining)
  uncrowded.retain((_, repeats) => not repeats.is_crowded(joining, limit))
  if propose(joining, order, uncrowded, limit) is some(chain) { _ = joining.accept(chain) }

  // A chain can also pass over a lawful match, since `order` ranks records that no archive does.
  while propose(joining, order, unmatched_by_body(joining), limit) is some(chain) {
    if not joining.accept(chain) { panic("a chain has at least one match that's allowed") }
  }

  spec exhausted = joining
  joined = joining.finish()
  prove if splitting.has_no_split(exhausted.grouping) { splitting.has_no_split(joined) } by {
    splitting.adds_no_split(exhausted, joined)
  }

  joined
}

// Returns the grouping with one more archive, whose copies are matched wherever they can be.
pub fn add_archive(take grouping: Grouping, take copies: List<RelayCopy>) -> Grouping {
  claim result.extends(old grouping, old copies)
  claim if splitting.has_no_split(old grouping) { splitting.has_no_split(result) }

  limit = limit_for(grouping.records.size)
  add_with_limit(grouping, copies, limit)
}
