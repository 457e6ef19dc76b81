// Decides which records the output has, and which copies are in each.
import ./grouping { Grouping }
import ./items {
  Item, Member, all_before, belongs, copy_of, fastest_first, has_no_repeat, is_by_archive,
  original_of,
}
import ./late_resends { is_late_resend, late_items, late_members, on_time_items }
import ./tracks { Track, Tracks }

// Each of the grouping's records is printed with its members' resends, apart from the late ones.
// Those get one more record for each original.
pub type OutputRecord = grouped(id: Size, members: List<Member>) | late_resends(original: Member)

// Returns the originals in each of the grouping's records, in the order of their archives.
fn members_by_record(grouping: Grouping) -> List<List<Member>> {
  claim result.size == grouping.records.size

  // Every original is listed under its own record, only there, and only once.
  claim every index, archive in grouping.archives {
    every position, id in archive.records { result[id].has(Member { archive: index, position }) }
  }

  claim every id, members in result {
    every member in members {
      grouping.archives.get(member.archive) is some(archive)
        and archive.records.get(member.position) == some(id)
    }
  }

  claim every members in result { is_by_archive(members) }

  var records = List.filled(grouping.records.size, List<Member>())
  for index, archive in grouping.archives {
    for position, id in archive.records {
      invariant every members in records {
        is_by_archive(members) and all_before(members, index, position)
      }

      // An archive agrees with itself, so this is its first copy in the record.
      prove every earlier in 0..position { archive.records[earlier] != id }
      records[id].push(Member { archive: index, position })
    }
  }

  records
}

pub fn records_of(track: Track) -> List<OutputRecord> {
  // There's one for each of the grouping's records, one for each original that has a late resend,
  // and no other.
  claim every id in 0..track.grouping.records.size {
    result.get(id) is some(:grouped(own, _)) and own == id
  }

  claim every item: Item {
    if is_late_resend(item, track) { result.has(:late_resends(item.member)) }
  }

  claim every record in result {
    match record {
      :grouped(id, members) => members_by_record(track.grouping).get(id) == some(members)
      :late_resends(original) => late_members(track).has(original)
    }
  }

  claim every j in 0..result.size {
    every i in 0..j { result[i] != result[j] }
  }

  var records = List<OutputRecord>()
  late = late_members(track)
  records.reserve(track.grouping.records.size + late.size)
  for id, members in take members_by_record(track.grouping) { records.push(:grouped(id, members)) }
  for original in late { records.push(:late_resends(original)) }
  records
}

pub fn records_by_track(tracks: Tracks) -> List<List<OutputRecord>> {
  claim result.size == tracks.by_sensor.size
  claim every track_index, listed in result {
    listed == records_of(tracks.by_sensor.value_at(track_index))
  }

  tracks.by_sensor.map((_, track) => records_of(track))
}

// Returns the record's copies, in the order that they're printed.
pub fn OutputRecord.items(self, track: Track) -> List<Item> {
  // Each of them is listed, only once, and nothing else is.
  claim every item: Item {
    result.has(item) == match self {
      :grouped(_, members) => belongs(item, track, members) and not is_late_resend(item, track)
      :late_resends(original) => belongs(item, track, [original]) and is_late_resend(item, track)
    }
  }

  claim match self {
    :grouped(_, members) => if is_by_archive(members) { has_no_repeat(result) }
    :late_resends(_) => has_no_repeat(result)
  }

  // They're in order of delay, then of archive, and then of line.
  claim every j in 0..result.size {
    every i in 0..j {
      a = copy_of(track, result[i])
      b = copy_of(track, result[j])
      (a.time, result[i].member.archive, a.line) <= (b.time, result[j].member.archive, b.line)
    }
  }

  match self {
    :grouped(_, members) => fastest_first(track, on_time_items(track, members))
    :late_resends(original) => fastest_first(track, late_items(track, original))
  }
}

// The record is the one for this copy. That's its original's, whose id is `own`, unless it's a late
// resend, and then it's the one for that original's late resends.
spec fn OutputRecord.is_for(self, item: Item, track: Track, own: Size) -> Bool {
  match self {
    :grouped(id, _) => id == own and not is_late_resend(item, track)
    :late_resends(original) => original == item.member and is_late_resend(item, track)
  }
}

// There's exactly one record for every copy, and it's printed there and nowhere else.
pub proof fn each_copy_has_one_record(track: Track, item: Item, own: Size) {
  require belongs(item, track, [item.member])
  require track.grouping.archives.get(item.member.archive) is some(archive)
    and archive.records.get(item.member.position) == own
  claim if records_of(track) returns records {
    (any record in records { record.is_for(item, track, own) }) and every j in 0..records.size {
      every i in 0..j {
        not (records[i].is_for(item, track, own) and records[j].is_for(item, track, own))
      }
    }
  }

  claim if records_of(track) returns records {
    every record in records {
      if record.items(track) returns items { items.has(item) == record.is_for(item, track, own) }
    }
  }
}

// Resends or not, late or not, the copies that are printed together have one body, and are within
// their sensor's window of each other.
pub proof fn no_false_event(tracks: Tracks, sensor: Text?, track: Track, record: OutputRecord) {
  require identical(tracks.by_sensor.get(sensor), some(track))
  claim if records_of(track) returns records and records.has(record) {
    if record.items(track) returns items {
      every a in items {
        every b in items {
          copy_of(track, a).body == copy_of(track, b).body
            and copy_of(track, a).time - copy_of(track, b).time <= tracks.settings.window_of(sensor)
        }
      }
    }
  }

  prove track.has_true_resends(tracks.settings.resend_limit(sensor))
  prove every item: Item {
    if item.member.archive < track.grouping.archives.size
        and item.member.position < track.grouping.archives[item.member.archive].originals.size
        and belongs(item, track, [item.member]) {
      copy_of(track, item).body == original_of(track.grouping, item.member).body
    }
  }
}
