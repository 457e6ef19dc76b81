// Finds the matches for a new archive. It only proposes them, so a mistake here can't break the
// rules in the grouping module. Its own claims say that it goes on until no match is left to make.
import ./alignment
import ./archive { RelayCopy }
import ./chains { Candidate, Chains }
import ./grouping { Grouping, Joining, Match }
import ./landmarks
import ./lone
import ./repeats { Limit, Repeats, is_complete, unmatched_by_body }
import ./splitting
import ./timeline

// Few records can afford to weigh more copies each.
fn limit_for(record_count: Size) -> Limit { max(32, 4_000_000 / max(record_count, 1)) }

// How far an alignment looks to each side. A copy costs it far less than one that's weighed.
fn radius_for(record_count: Size) -> Size { max(1024, 500_000_000 / max(record_count, 1)) }

// If a crowded body's times run backward, all its records may weigh the same few copies, and a
// round then matches only those. After this many rounds, such bodies are swept instead.
const patient_rounds = 8

fn candidate(joining: Joining, id: Size, position: Size) -> Candidate {
  gap = joining.copies[position].time - joining.grouping.records[id].earliest
  Candidate { position, gap: gap.abs() }
}

// Returns the best chain of matches with these copies, taking the records in the given order.
// Returns none if no record can take any of them.
fn propose(
  joining: Joining,
  order: [Size],
  take bodies: Map<Str, Repeats>,
  line_ups: [Map<Size, Size>],
  limit: Limit,
) -> List<Match>? {
  spec is_thorough = is_complete(old bodies, joining)
    and every id in 0..joining.places.size { order.has(id) }
  claim if is_thorough and result is none { splitting.is_exhausted(joining) }

  var chains = Chains.new(joining.copies.size), has_choice = false
  for done, id in order {
    invariant if is_thorough { is_complete(bodies, joining) }
    invariant if is_thorough and not has_choice {
      every each in order[..done] { splitting.can_take_none(joining, each) }
    }

    if joining.places[id] is not none { continue }
    edit repeats = bodies.get(joining.grouping.records[id].body) else continue
    var likely = line_ups.filter_map(line_up => line_up.get(id))
    likely.dedup()
    choices = repeats.choices(joining, id, likely, limit)
    if not choices.is_empty() { has_choice = true }
    chains.extend(id, choices.map(at => candidate(joining, id, at)))
  }

  if has_choice { chains.best() } else { none }
}

// Returns a chain in which each record with a crowded body takes the next copy that it can. It may
// be short, but no match of theirs could be added to it.
fn sweep(joining: Joining, order: [Size], limit: Limit) -> List<Match> {
  bodies = unmatched_by_body(joining, limit)
  var chain = List<Match>(), next = 0
  for id in order {
    repeats = bodies.get(joining.grouping.records[id].body) else continue
    if joining.places[id] is not none or repeats.crowd is none { continue }
    if repeats.around(joining, id, next, 1).first() is some(position) and position >= next {
      chain.push(Match { id, position })
      next = position + 1
    }
  }

  chain
}

// Returns the best chain of the lone alarms that can still be matched.
fn propose_alarms(joining: Joining, order: [Size], alarms: Map<Size, Size>) -> List<Match> {
  var chains = Chains.new(joining.copies.size)
  for id in order {
    position = alarms.get(id) else continue
    if joining.allows(id, position) { chains.extend(id, [candidate(joining, id, position)]) }
  }

  chains.best()
}

// Returns the best chain that can be found for all the bodies together, when some are crowded.
fn propose_in_crowd(
  joining: Joining,
  order: [Size],
  line_ups: [Map<Size, Size>],
  limit: Limit,
  radius: Size,
) -> List<Match> {
  found = alignment.find(joining, order, radius)
  if found.is_best { return found.chain }

  aligned = Map.of(found.chain, each => (each.id, each.position))
  propose(joining, order, unmatched_by_body(joining, limit), [aligned] + line_ups, limit) else []
}

// Makes the matches that no crowded body may hinder, and then the best chain of the rest. Returns
// the ways to line up the records that are left.
fn match_first(
  edit joining: Joining,
  order: [Size],
  limit: Limit,
  radius: Size,
) -> List<Map<Size, Size>> {
  claim identical(joining.grouping, old joining.grouping) and joining.copies == old joining.copies

  var bodies = unmatched_by_body(joining, limit), crowded = Set<Text>()
  for body, repeats in bodies {
    if repeats.crowd is not none { crowded.add(body) }
  }

  bodies.retain((_, repeats) => repeats.crowd is none)
  rare = propose(joining, order, bodies, [], limit) else []
  if crowded.is_empty() {
    _ = joining.accept(rare)
    return []
  }

  // One wrong match of a rare body would split every crowded event between its two copies. So only
  // lone alarms are matched now, and the others just show where to look.
  alarms = lone.partners(joining)
  _ = joining.accept(rare.filter(each => alarms.get(each.id) == each.position))
  line_ups: List<Map<Size, Size>> = [
    landmarks.by_runs(joining, order),
    landmarks.by_proposals(joining, order, rare),
  ]

  // An alarm that lost to those others yields only to the ones that are still worth making when
  // all bodies are weighed together.
  if alarms.any((id, position) => joining.allows(id, position)) {
    best = propose_in_crowd(joining, order, line_ups, limit, radius)
    _ = joining.accept(best.filter(each => not crowded.has(joining.copies[each.position].body)))
    _ = joining.accept(propose_alarms(joining, order, alarms))
  }

  _ = joining.accept(propose_in_crowd(joining, order, line_ups, limit, radius))
  line_ups
}

// Makes matches until none is left to make. Returns the number of rounds, counting `match_first` as
// one. Each visits the whole grouping.
fn match_all(edit joining: Joining, limit: Limit, radius: Size) -> Int {
  claim identical(joining.grouping, old joining.grouping) and joining.copies == old joining.copies
  claim splitting.is_exhausted(joining)

  order = timeline.by_sequence(joining.grouping)
  line_ups = match_first(edit joining, order, limit, radius)

  // A chain can also pass over a lawful match, since `order` ranks records that no archive does.
  var rounds = 1
  while propose(joining, order, unmatched_by_body(joining, limit), line_ups, limit) is some(chain) {
    if not joining.accept(chain) { panic("a chain has at least one match that's allowed") }
    if rounds >= patient_rounds { _ = joining.accept(sweep(joining, order, limit)) }
    rounds += 1
  }

  rounds
}

fn add_with_limit(
  take grouping: Grouping,
  take copies: List<RelayCopy>,
  limit: Limit,
  radius: Size,
) -> Grouping {
  claim result.extends(old grouping, old copies)
  claim if splitting.has_no_split(old grouping) { splitting.has_no_split(result) }

  var joining = Joining.new(grouping, copies)
  _ = match_all(edit joining, limit, radius)

  spec exhausted = joining
  joined = joining.finish()
  prove if splitting.has_no_split(exhausted.grouping) { splitting.has_no_split(joined) } by {
    splitting.adds_no_split(exhausted, joined)
  }

  joined
}

// Returns the grouping with one more archive, whose copies are matched wherever they can be.
pub fn add_archive(take grouping: Grouping, take copies: List<RelayCopy>) -> Grouping {
  claim result.extends(old grouping, old copies)
  claim if splitting.has_no_split(old grouping) { splitting.has_no_split(result) }

  record_count = grouping.records.size
  add_with_limit(grouping, copies, limit_for(record_count), radius_for(record_count))
}
