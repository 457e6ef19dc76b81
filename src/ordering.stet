// Puts all the sensors' records in the order that they're printed.
import ./archive { RelayTime }
import ./grouping { Window }
import ./items { Item, Member, copy_of }
import ./output_records { Records, fastest_first, members_by_record }
import ./tracks { Track, Tracks }

// A record to print. `track` is a position in `by_sensor`, and the first three fields give the
// order.
pub data Entry { earliest: RelayTime, first_archive: Size, first_line: Int, track: Size, id: Size }

// Returns the entry for one of the records of the track at this position.
fn entry_for(records: Records, track: Track, position: Size, id: Size) -> Entry {
  claim result.track == position and result.id == id

  (earliest, first) = if id < records.members.size {
    (track.grouping.records[id].earliest, Item { member: records.members[id][0], resend: none })
  } else {
    late = records.items(track, id)
    topmost = late.min_by(item => copy_of(track, item).line) else panic("no record is empty")
    (copy_of(track, late[0]).time, topmost)
  }

  Entry {
    earliest,
    first_archive: track.indexes[first.member.archive],
    first_line: copy_of(track, first).line,
    track: position,
    id,
  }
}

spec fn are_distinct(entries: [Entry]) -> Bool {
  every j in 0..entries.size {
    every i in 0..j {
      entries[i].track != entries[j].track or entries[i].id != entries[j].id
    }
  }
}

// Returns all the sensors' records, by earliest time, and then by their first archive and its line.
pub fn in_order(tracks: Tracks, records: [Records]) -> List<Entry> {
  require records.size == tracks.by_sensor.size

  // Each record is listed, only once, and nothing else is.
  claim every position in 0..tracks.by_sensor.size {
    every id in 0..records[position].count() {
      any entry in result { entry.track == position and entry.id == id }
    }
  }

  claim are_distinct(result)
  claim every entry in result {
    records.get(entry.track) is some(listed)
      and entry.id < listed.count()
      and entry == entry_for(listed, tracks.by_sensor.value_at(entry.track), entry.track, entry.id)
  }

  claim every j in 0..result.size {
    every i in 0..j { result[i].earliest <= result[j].earliest }
  }

  var entries = List<Entry>()
  for position in 0..tracks.by_sensor.size {
    invariant are_distinct(entries) and every entry in entries { entry.track < position }

    track = tracks.by_sensor.value_at(position)
    listed = records[position]
    for id in 0..listed.count() { entries.push(entry_for(listed, track, position, id)) }
  }

  entries.sort_by(entry => (entry.earliest, entry.first_archive, entry.first_line))
  entries
}

// No record is printed without a copy, and it's sorted by the one that's printed first, which its
// delays count from.
pub proof fn delays_start_at_first_copy(track: Track, limit: Window?, position: Size, id: Size) {
  require track.has_true_resends(limit)
  claim if Records.new(track) returns records and id < records.count() {
    if records.items(track, id) returns items {
      items.size > 0
        and if entry_for(records, track, position, id) returns entry {
          copy_of(track, items[0]).time == entry.earliest
        }
    }
  }

  if members_by_record(track.grouping) returns listed and id < listed.size {
    if fastest_first(track, listed[id], false) returns items {
      earliest = track.grouping.records[id].earliest
      prove every index, archive in track.grouping.archives {
        every place, record in archive.records {
          if record == id and archive.copies[place].time == earliest {
            items.has(Item { member: Member { archive: index, position: place }, resend: none })
          }
        }
      }

      prove any item in items { copy_of(track, item).time == earliest }
      prove every item in items { copy_of(track, item).time >= earliest }
    }
  }
}
