// Ways to point at one of a track's copies, whether it's an original or a resend.
import ./archive { RelayCopy }
import ./grouping { Grouping }
import ./resends
import ./tracks { Track }

// Where to find an original: which of its grouping's archives it's in, and its position there.
pub data Member { archive: Size, position: Size }

// A copy to print: the member itself, or else the one of its resends with this index.
pub data Item { member: Member, resend: Size? }

// The members are in the order of their archives, and no archive has two.
pub spec fn is_by_archive(members: [Member]) -> Bool {
  every j in 0..members.size {
    every i in 0..j { members[i].archive < members[j].archive }
  }
}

pub spec fn all_before(members: [Member], archive: Int, position: Int) -> Bool {
  every member in members {
    member.archive < archive or (member.archive == archive and member.position < position)
  }
}

pub fn original_of(grouping: Grouping, member: Member) -> read RelayCopy {
  grouping.archives[member.archive].originals[member.position]
}

pub fn resends_of(track: Track, member: Member) -> [RelayCopy] {
  resends.of(track.resends[member.archive], member.position)
}

pub fn copy_of(track: Track, item: Item) -> read RelayCopy {
  at = item.resend else return original_of(track.grouping, item.member)
  resends_of(track, item.member)[at]
}

// The item stands for one of the members, or for one of their resends.
pub spec fn belongs(item: Item, track: Track, members: [Member]) -> Bool {
  members.has(item.member)
    and if item.resend is some(at) {
      track.resends.get(item.member.archive) is some(listed)
        and at < resends.of(listed, item.member.position).size
    }
}

pub spec fn has_no_repeat(items: [Item]) -> Bool {
  every j in 0..items.size {
    every i in 0..j { items[i] != items[j] }
  }
}

// Returns each member, and then its resends.
pub fn with_resends(track: Track, members: [Member]) -> List<Item> {
  claim every item: Item { result.has(item) == belongs(item, track, members) }
  claim if is_by_archive(members) { has_no_repeat(result) }

  var items = List<Item>()
  for done, member in members {
    invariant every item: Item { items.has(item) == belongs(item, track, members[..done]) }
    invariant if is_by_archive(members) { has_no_repeat(items) }

    items.push(Item { member, resend: none })
    for at in 0..resends_of(track, member).size {
      invariant every item: Item {
        items.has(item)
          == (belongs(item, track, members[..done])
            or (item.member == member and if item.resend is some(turn) { turn < at }))
      }

      invariant if is_by_archive(members) { has_no_repeat(items) }

      items.push(Item { member, resend: at })
    }
  }

  items
}

// Sorts the items by delay, then by archive, and then by line.
pub fn fastest_first(track: Track, take items: List<Item>) -> List<Item> {
  items.sort_by(item => {
    relayed = copy_of(track, item)
    (relayed.time, item.member.archive, relayed.line)
  })

  items
}
