// Finds the matches for a new archive. It only proposes them, so a mistake here can miss a match,
// but can't break the rules in the grouping module.
import ./archive { RelayCopy }
import ./chains { Candidate, Chains }
import ./grouping { Grouping, Joining, Match }
import ./timeline

// The positions of the unmatched copies that have one body, in two orders. They differ if the
// relay's clock ever stepped back.
data Repeats { by_position: List<Size> = [], by_time: List<Size> = [] }

fn unmatched_by_body(joining: Joining) -> Map<Str, Repeats> {
  var bodies = Map<Str, Repeats>()
  for position, matched in joining.matched_records() {
    if matched is not none { continue }
    bodies.get_or_insert(joining.copies[position].body, Repeats {}).by_position.push(position)
  }

  for _, edit repeats in bodies {
    repeats.by_time = repeats.by_position.sorted_by(position => joining.copies[position].time)
  }

  bodies
}

// Returns a run of positions that includes every copy that the record could take.
fn Repeats.shortlist(self, joining: Joining, id: Size) -> [Size] {
  record = joining.grouping.records[id]
  window = joining.grouping.window
  from_floor = @by_position[@by_position.partition_point(at => at < joining.floors[id])..]
  in_order = from_floor[..from_floor.partition_point(at => at <= joining.ceilings[id])]

  too_early = @by_time.partition_point(at => joining.copies[at].time < record.latest - window)
  recent = @by_time[too_early..]
  in_time =
    recent[..recent.partition_point(at => joining.copies[at].time <= record.earliest + window)]

  if in_order.size < in_time.size { in_order } else { in_time }
}

fn candidate(joining: Joining, id: Size, position: Size) -> Candidate {
  gap = joining.copies[position].time - joining.grouping.records[id].earliest
  Candidate { position, gap: gap.abs() }
}

// Returns the best chain of matches that are still open, taking the records in the given order.
fn propose(joining: Joining, order: [Size]) -> List<Match> {
  bodies = unmatched_by_body(joining)
  var chains = Chains.new(joining.copies.size)
  for id in order {
    if joining.places[id] is not none { continue }
    repeats = bodies.get(joining.grouping.records[id].body) else continue
    positions = repeats.shortlist(joining, id).filter(at => joining.allows(id, at))
    chains.extend(id, positions.map(at => candidate(joining, id, at)))
  }

  chains.best()
}

// Returns the grouping with one more archive, whose copies are matched wherever they can be.
pub fn add_archive(take grouping: Grouping, take copies: List<RelayCopy>) -> Grouping {
  order = timeline.by_sequence(grouping)
  var joining = Joining.new(grouping, copies)

  // `order` also ranks records that no archive does, so a chain can pass over a lawful match.
  // Later rounds pick those up.
  while joining.accept(propose(joining, order)) {}
  joining.finish()
}
