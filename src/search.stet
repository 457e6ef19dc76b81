// Finds the matches for a new archive. It only proposes them, so a mistake here can't break the
// rules in the grouping module. Its own claims say that it goes on until no match is left to make.
// Resends never get this far, so here and in the modules that it uses, every copy is an original.
//
// `match_all` follows this plan. A body is crowded if a record could have more of its copies to
// weigh than the limit, and otherwise it's rare.
// 1. Find the best chain of the rare bodies. If no body is crowded, make it, and go to step 6.
// 2. Make just the lone alarms in that chain, so that a stuck sensor can't hide them. One wrong
//    match of another rare body would split every crowded event between its two copies.
// 3. Line the records up with the copies in two ways, by runs of bodies and by the rare chain.
// 4. Settle the lone alarms that lost to other rare bodies in step 1.
// 5. Align all the bodies together, and make that chain if it's sure to be the best. Only the
//    alignment copes with an outage in a sensor that switches between states, since that leaves no
//    landmark. If it isn't sure, it's a third line-up, and the records weigh their choices.
// 6. Weigh what's left, in rounds, until no match can be made. After `patient_rounds`, also sweep
//    the crowded bodies, which could otherwise take very many rounds if their times run backward.
//
// In steps 5 and 6, a record of a crowded body weighs only a few copies (see `Repeats.choices`).
// Each kind is there for a case that the others miss:
// - those that are next in turn, for a burst that a relay held up
// - those that are closest in time, for a steady stream that a relay joined late
// - those lined up by runs, for a slow relay that had an outage or lost a few copies
// - those lined up by the rare chain, for one that lost so many that no run is whole
// - those lined up by the alignment, for a switching sensor whose window is wider than the radius
import ./alignment
import ./archive { RelayCopy }
import ./chains { Candidate, Chains }
import ./grouping { Grouping, Joining, Match }
import ./landmarks { LineUp }
import ./lone
import ./repeats { Limit, Repeats, is_complete, unmatched_by_body }
import ./splitting
import ./timeline

// How much the search spends on each record.
data Effort {
  limit: Limit,  // how many copies it weighs
  radius: Size,  // how many an alignment tries on each side, which cost far less each
}

// Few records can afford more each.
fn effort_for(record_count: Size) -> Effort {
  count = max(record_count, 1)
  Effort { limit: max(32, 4_000_000 / count), radius: max(1024, 500_000_000 / count) }
}

// If a crowded body's times run backward, all its records may weigh the same few copies, and a
// round then matches only those. After this many rounds, such bodies are swept instead.
const patient_rounds = 8

// Returns the grouping with one more archive, whose originals are matched wherever they can be.
pub fn add_archive(take grouping: Grouping, take originals: List<RelayCopy>) -> Grouping {
  claim result.extends(old grouping, old originals)
  claim if splitting.has_no_split(old grouping) { splitting.has_no_split(result) }

  effort = effort_for(grouping.records.size)
  add_with_effort(grouping, originals, effort)
}

fn add_with_effort(
  take grouping: Grouping,
  take originals: List<RelayCopy>,
  effort: Effort,
) -> Grouping {
  claim result.extends(old grouping, old originals)
  claim if splitting.has_no_split(old grouping) { splitting.has_no_split(result) }

  var joining = Joining.new(grouping, originals)
  _ = match_all(edit joining, effort)

  spec exhausted = joining
  joined = joining.finish()
  prove if splitting.has_no_split(exhausted.grouping) { splitting.has_no_split(joined) } by {
    splitting.adds_no_split(exhausted, joined)
  }

  joined
}

// Makes matches until none is left to make, by the plan above. Returns the number of rounds.
fn match_all(edit joining: Joining, effort: Effort) -> Int {
  claim identical(joining.grouping, old joining.grouping)
    and joining.originals == old joining.originals
  claim splitting.is_exhausted(joining)

  order = timeline.by_sequence(joining.grouping)
  bodies = unmatched_by_body(joining, effort.limit)
  crowded = crowded_among(bodies)
  rare = propose_rare(joining, order, bodies, effort.limit)
  if crowded.is_empty() {
    _ = joining.accept(rare)
    return match_rest(edit joining, order, [], effort.limit)
  }

  alarms = lone.partners(joining)
  _ = joining.accept(rare.filter(each => alarms.get(each.id) == each.position))
  line_ups: List<LineUp> = [
    landmarks.by_runs(joining, order),
    landmarks.by_proposals(joining, order, rare),
  ]

  settle_alarms(edit joining, order, alarms, crowded, line_ups, effort)
  _ = joining.accept(propose_in_crowd(joining, order, line_ups, effort))
  match_rest(edit joining, order, line_ups, effort.limit)
}

// A lone alarm that lost to other rare bodies yields only to those of their matches that are still
// worth making when all bodies are weighed together. This makes those, and then the alarms.
fn settle_alarms(
  edit joining: Joining,
  order: [Size],
  alarms: Map<Size, Size>,
  crowded: Set<Text>,
  line_ups: [LineUp],
  effort: Effort,
) {
  claim identical(joining.grouping, old joining.grouping)
    and joining.originals == old joining.originals

  if not alarms.any((id, position) => joining.allows(id, position)) { return }
  best = propose_in_crowd(joining, order, line_ups, effort)
  _ = joining.accept(best.filter(each => not crowded.has(joining.originals[each.position].body)))
  _ = joining.accept(propose_alarms(joining, order, alarms))
}

// Makes the matches that are left. Even the best chain can pass over a lawful match, since `order`
// ranks records that no archive does. Returns the number of rounds, counting the steps before it as
// one. Each visits the whole grouping.
fn match_rest(edit joining: Joining, order: [Size], line_ups: [LineUp], limit: Limit) -> Int {
  proved require every id in 0..joining.places.size { order.has(id) }
  claim identical(joining.grouping, old joining.grouping)
    and joining.originals == old joining.originals
  claim splitting.is_exhausted(joining)

  var rounds = 1
  while propose(joining, order, unmatched_by_body(joining, limit), line_ups, limit) is some(chain) {
    if not joining.accept(chain) { panic("a chain has at least one match that's allowed") }
    if rounds >= patient_rounds { _ = joining.accept(sweep(joining, order, limit)) }
    rounds += 1
  }

  rounds
}

fn crowded_among(bodies: Map<Str, Repeats>) -> Set<Text> {
  var crowded = Set<Text>()
  for body, repeats in bodies {
    if repeats.crowd is not none { crowded.add(body) }
  }

  crowded
}

// Returns the best chain of the bodies that aren't crowded.
fn propose_rare(
  joining: Joining,
  order: [Size],
  take bodies: Map<Str, Repeats>,
  limit: Limit,
) -> List<Match> {
  bodies.retain((_, repeats) => repeats.crowd is none)
  propose(joining, order, bodies, [], limit) else []
}

// Returns the best chain of the lone alarms that can still be matched.
fn propose_alarms(joining: Joining, order: [Size], alarms: Map<Size, Size>) -> List<Match> {
  var chains = Chains.new(joining.originals.size)
  for id in order {
    position = alarms.get(id) else continue
    if joining.allows(id, position) { chains.extend(id, [candidate(joining, id, position)]) }
  }

  chains.best()
}

// Returns the best chain that can be found for all the bodies together, when some are crowded.
fn propose_in_crowd(
  joining: Joining,
  order: [Size],
  line_ups: [LineUp],
  effort: Effort,
) -> List<Match> {
  found = alignment.find(joining, order, effort.radius)
  if found.is_best { return found.chain }

  aligned = Map.of(found.chain, each => (each.id, each.position))
  bodies = unmatched_by_body(joining, effort.limit)
  propose(joining, order, bodies, [aligned] + line_ups, effort.limit) else []
}

// Returns the best chain of matches with these copies, taking the records in the given order.
// Returns none if no record can take any of them.
fn propose(
  joining: Joining,
  order: [Size],
  take bodies: Map<Str, Repeats>,
  line_ups: [LineUp],
  limit: Limit,
) -> List<Match>? {
  spec is_thorough = is_complete(old bodies, joining)
    and every id in 0..joining.places.size { order.has(id) }
  claim if is_thorough and result is none { splitting.is_exhausted(joining) }

  var chains = Chains.new(joining.originals.size), has_choice = false
  for done, id in order {
    invariant if is_thorough { is_complete(bodies, joining) }
    invariant if is_thorough and not has_choice {
      every each in order[..done] { splitting.can_take_none(joining, each) }
    }

    if joining.places[id] is not none { continue }
    edit repeats = bodies.get(joining.grouping.records[id].body) else continue
    var likely = line_ups.filter_map(line_up => line_up.get(id))
    likely.dedup()
    choices = repeats.choices(joining, id, likely, limit)
    if not choices.is_empty() { has_choice = true }
    chains.extend(id, choices.map(at => candidate(joining, id, at)))
  }

  if has_choice { chains.best() } else { none }
}

fn candidate(joining: Joining, id: Size, position: Size) -> Candidate {
  gap = joining.originals[position].time - joining.grouping.records[id].earliest
  Candidate { position, gap: gap.abs() }
}

// Returns a chain in which each record with a crowded body takes the next copy that it can. It may
// be short, but no match of theirs could be added to it.
fn sweep(joining: Joining, order: [Size], limit: Limit) -> List<Match> {
  bodies = unmatched_by_body(joining, limit)
  var chain = List<Match>(), next = 0
  for id in order {
    repeats = bodies.get(joining.grouping.records[id].body) else continue
    if joining.places[id] is not none or repeats.crowd is none { continue }
    if repeats.around(joining, id, next, 1).first() is some(position) and position >= next {
      chain.push(Match { id, position })
      next = position + 1
    }
  }

  chain
}
