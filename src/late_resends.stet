// The rule on late resends. A resend is late if it's more than the window after the earliest copy
// in its original's record, so this can't be known until every archive is matched.
import ./items { Item, Member, all_before, copy_of, resends_of, with_resends }
import ./resends
import ./tracks { Track }

pub spec fn is_late_resend(item: Item, track: Track) -> Bool {
  item.resend is some(at)
    and track.resends.get(item.member.archive) is some(listed)
    and resends.of(listed, item.member.position).get(at) is some(resent)
    and track.grouping.archives.get(item.member.archive) is some(archive)
    and archive.records.get(item.member.position) is some(id)
    and track.grouping.records.get(id) is some(record)
    and resent.time - record.earliest > track.grouping.window
}

fn is_late(track: Track, item: Item) -> Bool {
  claim result == is_late_resend(item, track)

  if item.resend is none { return false }
  id = track.grouping.archives[item.member.archive].records[item.member.position]
  copy_of(track, item).time > track.grouping.records[id].earliest + track.grouping.window
}

// Returns the members, and those of their resends that aren't late.
pub fn on_time_items(track: Track, members: [Member]) -> List<Item> {
  var items = with_resends(track, members)
  items.retain(item => not is_late(track, item))
  items
}

// Returns the member's late resends.
pub fn late_items(track: Track, member: Member) -> List<Item> {
  var items = with_resends(track, [member])
  items.retain(item => is_late(track, item))
  items
}

fn has_late_resend(track: Track, member: Member) -> Bool {
  claim result == any at: Size { is_late_resend(Item { member, resend: at }, track) }

  for at in 0..resends_of(track, member).size {
    if is_late(track, Item { member, resend: at }) { return true }
  }

  false
}

// Returns the originals that have a late resend.
pub fn late_members(track: Track) -> List<Member> {
  // Each of them is listed, only once, and nothing else is.
  claim every item: Item {
    if is_late_resend(item, track) { result.has(item.member) }
  }

  claim every member in result {
    any at: Size { is_late_resend(Item { member, resend: at }, track) }
  }

  claim every j in 0..result.size { not result[..j].has(result[j]) }

  var members = List<Member>()
  for archive, source in track.resends {
    for position in 0..source.size {
      invariant all_before(members, archive, position)
      invariant every item: Item {
        if is_late_resend(item, track) and all_before([item.member], archive, position) {
          members.has(item.member)
        }
      }

      member = Member { archive, position }
      if has_late_resend(track, member) { members.push(member) }
    }
  }

  members
}
