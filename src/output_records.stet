// Decides which records the output has, and which copies are in each.
import ./grouping { Grouping }
import ./items {
  Item, Member, all_before, belongs, copy_of, has_no_repeat, is_by_archive, original_of,
  with_resends,
}
import ./late_resends { is_late, is_late_resend, late_members }
import ./tracks { Track, Tracks }

// Returns the originals in each record, in the order of their archives.
pub fn members_by_record(grouping: Grouping) -> List<List<Member>> {
  claim result.size == grouping.records.size

  // Every original is listed under its own record, only there, and only once.
  claim every index, archive in grouping.archives {
    every position, id in archive.records { result[id].has(Member { archive: index, position }) }
  }

  claim every id, members in result {
    every member in members {
      grouping.archives.get(member.archive) is some(archive)
        and archive.records.get(member.position) == some(id)
    }
  }

  claim every members in result { is_by_archive(members) }

  var records = List.filled(grouping.records.size, List<Member>())
  for index, archive in grouping.archives {
    for position, id in archive.records {
      invariant every members in records {
        is_by_archive(members) and all_before(members, index, position)
      }

      // An archive agrees with itself, so this is its first copy in the record.
      prove every earlier in 0..position { archive.records[earlier] != id }
      records[id].push(Member { archive: index, position })
    }
  }

  records
}

// Returns the members' late resends, or else the members and their other resends. They're in order
// of delay, then of archive, and then of line.
pub fn fastest_first(track: Track, members: [Member], late: Bool) -> List<Item> {
  // Each of them is listed, only once, and nothing else is.
  claim every item: Item {
    result.has(item) == (belongs(item, track, members) and is_late_resend(item, track) == late)
  }

  claim if is_by_archive(members) { has_no_repeat(result) }
  claim every j in 0..result.size {
    every i in 0..j {
      a = copy_of(track, result[i])
      b = copy_of(track, result[j])
      (a.time, result[i].member.archive, a.line) <= (b.time, result[j].member.archive, b.line)
    }
  }

  var items = with_resends(track, members)
  items.retain(item => is_late(track, item) == late)
  items.sort_by(item => {
    relayed = copy_of(track, item)
    (relayed.time, item.member.archive, relayed.line)
  })

  items
}

// A track's records. The grouping's keep their ids. After those, each original in `late` has one
// for its late resends.
pub data Records { members: List<List<Member>>, late: List<Member> }

pub fn Records.new(track: Track) -> Records {
  Records { members: members_by_record(track.grouping), late: late_members(track) }
}

pub fn Records.count(self) -> Int { @members.size + @late.size }

// Returns a record's copies, in the order that they're printed.
pub fn Records.items(self, track: Track, id: Size) -> List<Item> {
  if id < @members.size { return fastest_first(track, @members[id], late: false) }
  fastest_first(track, [@late[id - @members.size]], late: true)
}

pub fn records_by_track(tracks: Tracks) -> List<Records> {
  claim result.size == tracks.by_sensor.size
  claim every position, listed in result {
    listed == Records.new(tracks.by_sensor.value_at(position))
  }

  tracks.by_sensor.map((_, track) => Records.new(track))
}

// Every copy is printed in exactly one record. That's its original's, unless it's a late resend,
// and then it's with just that original's other late resends.
pub proof fn each_copy_has_one_record(track: Track, item: Item, own: Size) {
  require belongs(item, track, [item.member])
  require track.grouping.archives.get(item.member.archive) is some(archive)
    and archive.records.get(item.member.position) == own
  claim if Records.new(track) returns records {
    late = is_late_resend(item, track)
    (if late { records.late.has(item.member) }) and every id in 0..records.count() {
      if records.items(track, id) returns items {
        items.has(item)
          == if late {
            records.late.get(id - records.members.size) == item.member
          } else {
            id == own
          }
      }
    }
  }
}

// Resends or not, late or not, the copies that are printed together have one body, and are within
// their sensor's window of each other.
pub proof fn no_false_event(tracks: Tracks, sensor: Text?, track: Track, id: Size) {
  require identical(tracks.by_sensor.get(sensor), some(track))
  claim if Records.new(track) returns records and id < records.count() {
    if records.items(track, id) returns items {
      every a in items {
        every b in items {
          copy_of(track, a).body == copy_of(track, b).body
            and copy_of(track, a).time - copy_of(track, b).time <= tracks.settings.window_of(sensor)
        }
      }
    }
  }

  prove track.has_true_resends(tracks.settings.resend_limit(sensor))
  prove every item: Item {
    if item.member.archive < track.grouping.archives.size
        and item.member.position < track.grouping.archives[item.member.archive].copies.size
        and belongs(item, track, [item.member]) {
      copy_of(track, item).body == original_of(track.grouping, item.member).body
    }
  }
}
