// Puts all the sensors' records in the order that they're printed.
import ./archive { RelayTime }
import ./grouping { Window }
import ./items { Item, Member, copy_of }
import ./output_records { OutputRecord, records_of }
import ./tracks { Track, Tracks }

// What a record is sorted by: its earliest time, and then its first archive and its line there.
pub data SortKey { earliest: RelayTime, first_archive: Size, first_line: Int }

// A record to print, and where to find it: its track's index in `by_sensor`, and its own among that
// track's records.
pub data Entry { key: SortKey, track_index: Size, record_index: Size }

fn sort_key(track: Track, record: OutputRecord) -> SortKey {
  (earliest, first) = match record {
    :grouped(id, members) => {
      (track.grouping.records[id].earliest, Item { member: members[0], resend: none })
    }
    :late_resends(_) => {
      items = record.items(track)
      topmost = items.min_by(item => copy_of(track, item).line) else panic("no record is empty")
      (copy_of(track, items[0]).time, topmost)
    }
  }

  SortKey {
    earliest,
    first_archive: track.indexes[first.member.archive],
    first_line: copy_of(track, first).line,
  }
}

spec fn are_distinct(entries: [Entry]) -> Bool {
  every j in 0..entries.size {
    every i in 0..j {
      entries[i].track_index != entries[j].track_index
        or entries[i].record_index != entries[j].record_index
    }
  }
}

// Returns an entry for each record of each track, sorted by their keys.
pub fn in_order(tracks: Tracks, records: [List<OutputRecord>]) -> List<Entry> {
  require records.size == tracks.by_sensor.size

  // Each record is listed, only once, and nothing else is.
  claim every track_index in 0..tracks.by_sensor.size {
    every record_index in 0..records[track_index].size {
      any entry in result {
        entry.track_index == track_index and entry.record_index == record_index
      }
    }
  }

  claim are_distinct(result)
  claim every entry in result {
    records.get(entry.track_index) is some(listed)
      and listed.get(entry.record_index) is some(record)
      and entry.key == sort_key(tracks.by_sensor.value_at(entry.track_index), record)
  }

  claim every j in 0..result.size {
    every i in 0..j { result[i].key.earliest <= result[j].key.earliest }
  }

  var entries = List<Entry>()
  for track_index, listed in records {
    invariant are_distinct(entries) and every entry in entries { entry.track_index < track_index }

    track = tracks.by_sensor.value_at(track_index)
    for record_index, record in listed {
      entries.push(Entry { key: sort_key(track, record), track_index, record_index })
    }
  }

  entries.sort_by(entry => (entry.key.earliest, entry.key.first_archive, entry.key.first_line))
  entries
}

// No record is printed without a copy, and it's sorted by the one that's printed first, which its
// delays count from.
pub proof fn delays_start_at_first_copy(track: Track, limit: Window?, record: OutputRecord) {
  require track.has_true_resends(limit)
  claim if records_of(track) returns records and records.has(record) {
    if record.items(track) returns items {
      items.size > 0
        and if sort_key(track, record) returns key { copy_of(track, items[0]).time == key.earliest }
    }
  }

  if records_of(track) returns records and records.has(record) and record is :grouped(id, _) {
    if record.items(track) returns items {
      earliest = track.grouping.records[id].earliest
      prove every index, archive in track.grouping.archives {
        every position, own in archive.records {
          if own == id and archive.originals[position].time == earliest {
            items.has(Item { member: Member { archive: index, position }, resend: none })
          }
        }
      }

      prove any item in items { copy_of(track, item).time == earliest }
      prove every item in items { copy_of(track, item).time >= earliest }
    }
  }
}
