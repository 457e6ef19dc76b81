// The matching state, which puts every original in a record. It never sees a resend, and without
// `--resend` every copy is an original. It takes one archive at a time. Other code only proposes
// matches, and this module takes those that the rules allow.
import ./archive { RelayCopy, RelayTime }
import ./crossing

// The forwarding window, in nanoseconds. It holds any Duration that isn't negative.
pub type Window = i128 where 0 <= it <= 1_152_921_504_606_846_976_000

// What the originals of one event have in common. A record with only one original is unmatched.
pub data Record { body: Text, earliest: RelayTime, latest: RelayTime }

// `records` has the id of each original's record.
pub data Archive { originals: List<RelayCopy>, records: List<Size> }

spec fn covers(record: Record, member: RelayCopy) -> Bool {
  record.body == member.body and record.earliest <= member.time <= record.latest
}

spec fn is_covered(archive: Archive, records: [Record]) -> Bool {
  archive.records.size == archive.originals.size and every at, id in archive.records {
    id < records.size and covers(records[id], archive.originals[at])
  }
}

// One of these originals is in the record with this id, and has this time. `ids` has their records.
pub spec fn has_original_at(originals: [RelayCopy], ids: [Size], id: Int, time: Int) -> Bool {
  any at in 0..min(originals.size, ids.size) { ids[at] == id and originals[at].time == time }
}

pub spec fn was_relayed_at(archives: [Archive], id: Int, time: Int) -> Bool {
  any archive in archives {
    has_original_at(archive.originals, archive.records, id, time)
  }
}

// Whenever two originals in `a` share records with two originals in `b`, they're in the same order.
// Of an archive and itself, this says that no record has two of its originals.
pub spec fn agree(a: [Size], b: [Size]) -> Bool {
  every a2 in 0..a.size {
    every a1 in 0..a2 {
      every b1 in 0..b.size {
        every b2 in 0..b.size {
          if a[a1] == b[b1] and a[a2] == b[b2] { b1 < b2 }
        }
      }
    }
  }
}

pub type Grouping {
  pub readonly window: Window,
  pub readonly archives: List<Archive> = [],
  pub readonly records: List<Record> = [],
}
  // Every original has a record, which has its body and spans its time.
  claim every archive in @archives { is_covered(archive, @records) }
  // Every record has an original at each end of its span, so none is empty.
  claim every id, record in @records {
    was_relayed_at(@archives, id, record.earliest) and was_relayed_at(@archives, id, record.latest)
  }
  // No record spans more than the window.
  claim every record in @records { record.latest - record.earliest <= @window }
  // No two matches cross.
  claim every a in @archives {
    every b in @archives { agree(a.records, b.records) }
  }

pub fn Grouping.new(window: Window) -> Grouping { Grouping { window } }

// This grouping has the other's window and archives, and then one with exactly these originals.
pub spec fn Grouping.extends(self, other: Grouping, originals: [RelayCopy]) -> Bool {
  @window == other.window
    and @archives.size == other.archives.size + 1
    and @archives[..other.archives.size] == other.archives
    and @archives[other.archives.size].originals == originals
}

// A proposal that the original at `position` in the new archive belongs in the record with this id.
pub data Match { id: Size, position: Size }

fn Record.admits(self, candidate: RelayCopy, window: Window) -> Bool {
  @latest - window <= candidate.time <= @earliest + window and @body == candidate.body
}

// No two records have the same original.
spec fn are_distinct(places: [Size?]) -> Bool {
  every a, first in places {
    every b, second in places { a == b or first is none or first != second }
  }
}

// A new archive, partway through being matched with a grouping. The lists after `originals` have an
// item for each record, as the crossing module describes.
pub type Joining {
  pub readonly grouping: Grouping,
  pub readonly originals: List<RelayCopy>,
  pub readonly places: List<Size?>,
  pub readonly floors: List<Int>,
  pub readonly ceilings: List<Int>,
}
  claim @places.size == @floors.size == @ceilings.size == @grouping.records.size
  claim are_distinct(@places)
  claim every id, place in @places {
    if place is some(at) {
      at < @originals.size and @grouping.records[id].admits(@originals[at], @grouping.window)
    }
  }
  claim every archive in @grouping.archives {
    crossing.keeps_order(archive.records, @places)
      and crossing.are_floors(archive.records, @places, @floors)
      and crossing.are_ceilings(archive.records, @places, @ceilings)
  }
  // Floors and ceilings only rule out positions that would cross a match.
  claim every id, floor in @floors {
    floor <= 0 or any archive in @grouping.archives {
      crossing.needs_floor(archive.records, @places, id, floor)
    }
  }
  claim every id, ceiling in @ceilings {
    ceiling >= @originals.size - 1 or any archive in @grouping.archives {
      crossing.needs_ceiling(archive.records, @places, id, ceiling)
    }
  }

pub fn Joining.new(take grouping: Grouping, take originals: List<RelayCopy>) -> Joining {
  record_count = grouping.records.size
  ceilings = List.filled(record_count, originals.size - 1)
  Joining {
    grouping,
    originals: originals,
    places: List<Size?>.filled(record_count, none),
    floors: List.filled(record_count, 0),
    ceilings,
  }
}

// No record has the original at this position yet.
pub spec fn Joining.is_unmatched(self, position: Int) -> Bool {
  every place in @places { not (place is some(at) and at == position) }
}

// Returns true if the record has nothing from this archive yet, and the rules let it have the
// original at this position.
pub fn Joining.allows(self, id: Size, position: Size) -> Bool {
  @places[id] is none
    and @floors[id] <= position <= @ceilings[id]
    and @grouping.records[id].admits(@originals[position], @grouping.window)
}

// Returns the places of the proposed matches that can all be made.
fn Joining.screen(self, proposals: [Match]) -> List<Size?> {
  claim result.size == @places.size and are_distinct(result)
  claim every id, place in result {
    if place is some(at) {
      at < @originals.size and @is_unmatched(at) and @allows(id, at)
    }
  }

  claim every archive in @grouping.archives { crossing.keeps_order(archive.records, result) }

  var fresh = List<Size?>.filled(@places.size, none), owners = @matched_records()
  for proposal in proposals {
    invariant every id, place in fresh {
      if place is some(at) {
        at < owners.size and owners[at] == some(id) and @is_unmatched(at)
      }
    }

    invariant every at, owner in owners {
      if owner is none { @is_unmatched(at) }
    }

    if @allows(proposal.id, proposal.position) and owners[proposal.position] is none {
      fresh[proposal.id] = proposal.position
      owners[proposal.position] = proposal.id
    }
  }

  // Floors and ceilings keep these matches from crossing earlier ones, but not each other.
  for archive in @grouping.archives { crossing.drop_crossing(archive.records, edit fresh) }
  fresh
}

// Makes the proposed matches that break no rule, and returns false if there are none.
pub fn Joining.accept(edit self, proposals: [Match]) -> Bool {
  claim identical(@grouping, old @grouping) and @originals == old @originals

  fresh = @screen(proposals)
  @places = List.filled_by(fresh.size, id => fresh[id] else @places[id])

  // The fresh matches keep their order among themselves, and lie between the floors and ceilings.
  prove every archive in @grouping.archives { crossing.keeps_order(archive.records, @places) }
  for archive in @grouping.archives {
    crossing.raise_floors(archive.records, @places, edit @floors)
    crossing.lower_ceilings(archive.records, @places, edit @ceilings)
  }

  fresh.any(place => place is not none)
}

// Returns the id of the record that each of the new archive's originals is matched with, if any.
pub fn Joining.matched_records(self) -> List<Size?> {
  claim result.size == @originals.size
  claim every at, matched in result {
    if matched is some(id) { id < @places.size and @places[id] == some(at) }
  }

  claim every id, place in @places {
    if place is some(at) { result[at] == some(id) }
  }

  var matched = List<Size?>.filled(@originals.size, none)
  for id, place in @places {
    if place is some(at) { matched[at] = id }
  }

  matched
}

// Each id is either that of an old record whose place is there, or a new one that's used only once.
spec fn follows(ids: [Size], places: [Size?]) -> Bool {
  (every at, id in ids {
    if id < places.size { places[id] == some(at) }
  })
    and every j in 0..ids.size {
      every i in 0..j { ids[i] != ids[j] }
    }
}

// This grouping has every match that the joining made, and none of its records has shrunk.
pub spec fn Grouping.completes(self, joining: Joining) -> Bool {
  @extends(joining.grouping, joining.originals)
    and (every id, place in joining.places {
      if place is some(at) {
        @archives[joining.grouping.archives.size].records.get(at) == some(id)
      }
    })
    and every id, before in joining.grouping.records {
      @records.get(id) is some(after)
        and after.body == before.body
        and after.earliest <= before.earliest
        and after.latest >= before.latest
    }
}

// Adds the archive to the grouping. Each original that wasn't matched gets a record of its own.
pub fn Joining.finish(take self) -> Grouping {
  claim result.completes(old self)

  matched = @matched_records()
  Joining { grouping, originals: originals, places, .. } = take self
  window = grouping.window
  var records = take grouping.records, archives = take grouping.archives, ids = List<Size>()
  spec before = records
  for at, member in originals {
    invariant ids.size == at and records.size >= before.size and follows(ids, places)
    invariant every i, id in ids { id < records.size and covers(records[id], originals[i]) }
    invariant every id, place in places {
      if place is some(position) and position < at { ids[position] == id }
    }

    invariant every id, record in before {
      records[id].body == record.body
        and records[id].earliest <= record.earliest
        and records[id].latest >= record.latest
        and if places[id] is some(place) and place >= at { records[id] == record }
    }

    invariant every id, record in records {
      was_relayed_at(archives, id, record.earliest)
        or has_original_at(originals, ids, id, record.earliest)
    }

    invariant every id, record in records {
      was_relayed_at(archives, id, record.latest)
        or has_original_at(originals, ids, id, record.latest)
    }

    if matched[at] is some(id) {
      records[id].earliest = min(records[id].earliest, member.time)
      records[id].latest = max(records[id].latest, member.time)
      ids.push(id)
    } else {
      ids.push(records.size)
      records.push(Record { body: member.body, earliest: member.time, latest: member.time })
    }
  }

  // The ids follow the places, and the places keep each earlier archive's order.
  prove every earlier in archives { agree(earlier.records, ids) and agree(ids, earlier.records) }

  archives.push(Archive { originals: originals, records: ids })
  Grouping { window, archives, records }
}

// Whatever was proposed, two originals in one record have equal bodies and times within the window,
// and come from different archives.
pub proof fn no_false_match(grouping: Grouping, a: Size, i: Size, b: Size, j: Size) {
  require a < grouping.archives.size, i < grouping.archives[a].originals.size
  require b < grouping.archives.size, j < grouping.archives[b].originals.size
  require grouping.archives[a].records[i] == grouping.archives[b].records[j]
  claim grouping.archives[a].originals[i].body == grouping.archives[b].originals[j].body
  claim grouping.archives[a].originals[i].time - grouping.archives[b].originals[j].time
    <= grouping.window
  claim a != b or i == j
}
