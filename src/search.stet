// Finds the matches for a new archive. It only proposes them, so a mistake here can't break the
// rules in the grouping module. Its own claims say that it goes on until no match is left to make.
import ./alignment
import ./archive { RelayCopy, RelayTime }
import ./bounds { is_rising, uncrossed, window_of }
import ./chains { Candidate, Chains }
import ./grouping { Grouping, Joining, Match }
import ./landmarks
import ./lone
import ./splitting
import ./time_index { TimeIndex }
import ./timeline

// The most copies that a record weighs in one round. Without a limit, a sensor that's stuck on one
// body would take quadratic time and memory.
type Limit = Int where it >= 4

// Few records can afford to weigh more copies each.
fn limit_for(record_count: Size) -> Limit { max(32, 4_000_000 / max(record_count, 1)) }

// How far an alignment looks to each side. A copy costs it far less than one that's weighed.
fn radius_for(record_count: Size) -> Size { max(1024, 500_000_000 / max(record_count, 1)) }

// If a crowded body's times run backward, all its records may weigh the same few copies, and a
// round then matches only those. After this many rounds, such bodies are swept instead.
const patient_rounds = 8

// The positions of the unmatched copies that have one body.
data Repeats {
  by_position: List<Size> = [],
  by_time: List<Size> = [],  // This order differs only if the relay's clock stepped back.
  crowd: TimeIndex? = none,  // For a crowded body, this has the times in order of position.
  next_in_turn: Int = 0,     // This is how far pairing the copies off in order has got.
}

// Both lists have the same positions, each in the order that it's named for, and `crowd` has
// their times.
spec fn Repeats.is_sorted(self, copies: [RelayCopy]) -> Bool {
  is_rising(@by_position, copies.size)
    and (every at in @by_position { @by_time.has(at) })
    and (every at in @by_time { at < copies.size })
    and (if @crowd is some(crowd) {
      crowd.times.size == @by_position.size
        and every i, at in @by_position { crowd.times[i] == copies[at].time }
    })
    and every j in 0..@by_time.size {
      every i in 0..j { copies[@by_time[i]].time <= copies[@by_time[j]].time }
    }
}

// Each unmatched copy before `end` is listed under its body.
spec fn lists_unmatched(bodies: Map<Str, Repeats>, joining: Joining, end: Int) -> Bool {
  every position, each in joining.copies {
    if position < end and joining.is_unmatched(position) {
      bodies.get(each.body) is some(repeats) and repeats.by_position.has(position)
    }
  }
}

spec fn is_complete(bodies: Map<Str, Repeats>, joining: Joining) -> Bool {
  lists_unmatched(bodies, joining, joining.copies.size)
    and every _, repeats in bodies { repeats.is_sorted(joining.copies) }
}

// Works out the other fields from `by_position`.
fn Repeats.sort(edit self, joining: Joining, limit: Limit) {
  claim @by_position == old @by_position
  claim if is_rising(@by_position, joining.copies.size) { @is_sorted(joining.copies) }

  @by_time = @by_position.sorted_by(at => joining.copies[at].time)
  @crowd = none
  if @is_crowded(joining, limit) {
    @crowd = TimeIndex.new(@by_position.map(at => joining.copies[at].time))
  }
}

fn unmatched_by_body(joining: Joining, limit: Limit) -> Map<Str, Repeats> {
  claim is_complete(result, joining)

  var bodies = Map<Str, Repeats>()
  for position, matched in joining.matched_records() {
    invariant lists_unmatched(bodies, joining, position)
    invariant every _, repeats in bodies { is_rising(repeats.by_position, position) }

    if matched is not none { continue }
    bodies.get_or_insert(joining.copies[position].body, Repeats {}).by_position.push(position)
  }

  for _, edit repeats in bodies { repeats.sort(joining, limit) }
  bodies
}

// Returns the index in `by_position` of the first copy at or after this position.
fn Repeats.index_of(self, position: Int) -> Size {
  @by_position.partition_point(at => at < position)
}

// Returns a run of positions that includes every copy that the record could take.
fn Repeats.shortlist(self, joining: Joining, id: Size) -> [Size] {
  claim if @is_sorted(joining.copies) {
    every at in @by_position {
      if joining.allows(id, at) { result.has(at) }
    }
  }

  (start, end) = uncrossed(joining, id, @by_position)
  in_order = @by_position[start..end]

  span = window_of(joining, id)
  recent = @by_time[@by_time.partition_point(at => joining.copies[at].time < span.earliest)..]
  in_time = recent[..recent.partition_point(at => joining.copies[at].time <= span.latest)]

  if in_order.size < in_time.size { in_order } else { in_time }
}

// Returns true if some record could have more of these copies in its window than it can weigh.
fn Repeats.is_crowded(self, joining: Joining, limit: Limit) -> Bool {
  for last in limit..@by_time.size {
    span = joining.copies[@by_time[last]].time - joining.copies[@by_time[last - limit]].time
    if span <= 2 * joining.grouping.window { return true }
  }

  false
}

// Returns the first `reach` positions that the record could take from `position` on, and then the
// last ones before it, up to twice that many in all.
fn Repeats.around(self, joining: Joining, id: Size, position: Int, reach: Int) -> List<Size> {
  claim if reach > 0 and result.is_empty() and @is_sorted(joining.copies) {
    every at in @by_position { not joining.allows(id, at) }
  }

  crowd = @crowd else panic("only a crowded body has too many copies to weigh them all")
  span = window_of(joining, id)
  (start, end) = uncrossed(joining, id, @by_position)
  center = @index_of(position).clamp(start, end)
  var found = List<Size>(), next: Size = center, previous: Size = center
  while found.size < reach and crowd.first_in(span, next, end) is some(index) {
    invariant found.size > 0 or next == center

    found.push(@by_position[index])
    next = index + 1
  }

  while found.size < 2 * reach and crowd.last_in(span, start, previous) is some(index) {
    invariant found.size > 0 or previous == center

    found.push(@by_position[index])
    previous = index
  }

  found
}

// Returns the position of the earliest copy at or after this time, or else of the latest.
fn Repeats.closest_to(self, copies: [RelayCopy], time: RelayTime) -> Size {
  @by_time[min(@by_time.partition_point(at => copies[at].time < time), @by_time.size - 1)]
}

// Returns the positions that the record should weigh, which are empty only if it can take none.
fn Repeats.choices(
  edit self,
  joining: Joining,
  id: Size,
  likely: [Size],
  limit: Limit,
) -> List<Size> {
  claim @by_position == old @by_position and @by_time == old @by_time and @crowd == old @crowd
  claim if result.is_empty() and @is_sorted(joining.copies) {
    every at in @by_position { not joining.allows(id, at) }
  }

  // The turn moves on for each record of a crowded body, even one that can weigh all its choices.
  reach = limit / 4
  var choices = if @crowd is none { [] } else { @around(joining, id, @next_in_turn, reach) }
  if choices.first() is some(first) { @next_in_turn = first + 1 }

  shortlist = @shortlist(joining, id)
  if @crowd is none or shortlist.size <= limit {
    return shortlist.filter(at => joining.allows(id, at))
  }

  if choices.size < reach { return choices }  // There are no others.

  // The copies that are next in turn suit a burst that a relay held up, and those around the
  // closest in time suit a steady stream. The likely ones suit a slow relay that missed some.
  closest = @closest_to(joining.copies, joining.grouping.records[id].earliest)
  choices.append(@around(joining, id, closest, reach))
  for position in likely { choices.append(@around(joining, id, position, reach)) }
  choices
}

fn candidate(joining: Joining, id: Size, position: Size) -> Candidate {
  gap = joining.copies[position].time - joining.grouping.records[id].earliest
  Candidate { position, gap: gap.abs() }
}

// Returns the best chain of matches with these copies, taking the records in the given order.
// Returns none if no record can take any of them.
fn propose(
  joining: Joining,
  order: [Size],
  take bodies: Map<Str, Repeats>,
  line_ups: [Map<Size, Size>],
  limit: Limit,
) -> List<Match>? {
  spec is_thorough = is_complete(old bodies, joining)
    and every id in 0..joining.places.size { order.has(id) }
  claim if is_thorough and result is none { splitting.is_exhausted(joining) }

  var chains = Chains.new(joining.copies.size), has_choice = false
  for done, id in order {
    invariant if is_thorough { is_complete(bodies, joining) }
    invariant if is_thorough and not has_choice {
      every each in order[..done] { splitting.can_take_none(joining, each) }
    }

    if joining.places[id] is not none { continue }
    edit repeats = bodies.get(joining.grouping.records[id].body) else continue
    var likely = line_ups.filter_map(line_up => line_up.get(id))
    likely.dedup()
    choices = repeats.choices(joining, id, likely, limit)
    if not choices.is_empty() { has_choice = true }
    chains.extend(id, choices.map(at => candidate(joining, id, at)))
  }

  if has_choice { chains.best() } else { none }
}

// Returns a chain in which each record with a crowded body takes the next copy that it can. It may
// be short, but no match of theirs could be added to it.
fn sweep(joining: Joining, order: [Size], limit: Limit) -> List<Match> {
  bodies = unmatched_by_body(joining, limit)
  var chain = List<Match>(), next = 0
  for id in order {
    repeats = bodies.get(joining.grouping.records[id].body) else continue
    if joining.places[id] is not none or repeats.crowd is none { continue }
    if repeats.around(joining, id, next, 1).first() is some(position) and position >= next {
      chain.push(Match { id, position })
      next = position + 1
    }
  }

  chain
}

// Returns the best chain of the lone alarms that can still be matched.
fn propose_alarms(joining: Joining, order: [Size], alarms: Map<Size, Size>) -> List<Match> {
  var chains = Chains.new(joining.copies.size)
  for id in order {
    position = alarms.get(id) else continue
    if joining.allows(id, position) { chains.extend(id, [candidate(joining, id, position)]) }
  }

  chains.best()
}

// Returns the best chain that can be found for all the bodies together, when some are crowded.
fn propose_in_crowd(
  joining: Joining,
  order: [Size],
  line_ups: [Map<Size, Size>],
  limit: Limit,
  radius: Size,
) -> List<Match> {
  found = alignment.find(joining, order, radius)
  if found.is_best { return found.chain }

  aligned = Map.of(found.chain, each => (each.id, each.position))
  propose(joining, order, unmatched_by_body(joining, limit), [aligned] + line_ups, limit) else []
}

// Makes the matches that no crowded body may hinder, and then the best chain of the rest. Returns
// the ways to line up the records that are left.
fn match_first(
  edit joining: Joining,
  order: [Size],
  limit: Limit,
  radius: Size,
) -> List<Map<Size, Size>> {
  claim identical(joining.grouping, old joining.grouping) and joining.copies == old joining.copies

  var bodies = unmatched_by_body(joining, limit), crowded = Set<Text>()
  for body, repeats in bodies {
    if repeats.crowd is not none { crowded.add(body) }
  }

  bodies.retain((_, repeats) => repeats.crowd is none)
  rare = propose(joining, order, bodies, [], limit) else []
  if crowded.is_empty() {
    _ = joining.accept(rare)
    return []
  }

  // One wrong match of a rare body would split every crowded event between its two copies. So only
  // lone alarms are matched now, and the others just show where to look.
  alarms = lone.partners(joining)
  _ = joining.accept(rare.filter(each => alarms.get(each.id) == each.position))
  line_ups: List<Map<Size, Size>> = [
    landmarks.by_runs(joining, order),
    landmarks.by_proposals(joining, order, rare),
  ]

  // An alarm that lost to those others yields only to the ones that are still worth making when
  // all bodies are weighed together.
  if alarms.any((id, position) => joining.allows(id, position)) {
    best = propose_in_crowd(joining, order, line_ups, limit, radius)
    _ = joining.accept(best.filter(each => not crowded.has(joining.copies[each.position].body)))
    _ = joining.accept(propose_alarms(joining, order, alarms))
  }

  _ = joining.accept(propose_in_crowd(joining, order, line_ups, limit, radius))
  line_ups
}

// Makes matches until none is left to make. Returns the number of rounds, counting `match_first` as
// one. Each visits the whole grouping.
fn match_all(edit joining: Joining, limit: Limit, radius: Size) -> Int {
  claim identical(joining.grouping, old joining.grouping) and joining.copies == old joining.copies
  claim splitting.is_exhausted(joining)

  order = timeline.by_sequence(joining.grouping)
  line_ups = match_first(edit joining, order, limit, radius)

  // A chain can also pass over a lawful match, since `order` ranks records that no archive does.
  var rounds = 1
  while propose(joining, order, unmatched_by_body(joining, limit), line_ups, limit) is some(chain) {
    if not joining.accept(chain) { panic("a chain has at least one match that's allowed") }
    if rounds >= patient_rounds { _ = joining.accept(sweep(joining, order, limit)) }
    rounds += 1
  }

  rounds
}

fn add_with_limit(
  take grouping: Grouping,
  take copies: List<RelayCopy>,
  limit: Limit,
  radius: Size,
) -> Grouping {
  claim result.extends(old grouping, old copies)
  claim if splitting.has_no_split(old grouping) { splitting.has_no_split(result) }

  var joining = Joining.new(grouping, copies)
  _ = match_all(edit joining, limit, radius)

  spec exhausted = joining
  joined = joining.finish()
  prove if splitting.has_no_split(exhausted.grouping) { splitting.has_no_split(joined) } by {
    splitting.adds_no_split(exhausted, joined)
  }

  joined
}

// Returns the grouping with one more archive, whose copies are matched wherever they can be.
pub fn add_archive(take grouping: Grouping, take copies: List<RelayCopy>) -> Grouping {
  claim result.extends(old grouping, old copies)
  claim if splitting.has_no_split(old grouping) { splitting.has_no_split(result) }

  record_count = grouping.records.size
  add_with_limit(grouping, copies, limit_for(record_count), radius_for(record_count))
}
