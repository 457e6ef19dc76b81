// The output, which is one line of JSON for each record.
import io
import json { Json }
import ./items { Item, copy_of }
import ./ordering { Entry, in_order }
import ./output_records { OutputRecord, records_by_track }
import ./tracks { Track, Tracks }

type Kind = event | unmatched
data Carrier { relay: Text, line: Int, time: Text, delay_ms: F64, resend: Bool? }

// `sensor` is left out unless sensors are told apart, and is null for the nameless one.
data Line is Json { kind: Kind, sensor: Text??, body: Text, copies: List<Carrier> }

const nanos_per_ms = 1e6

fn line_for(track: Track, take sensor: Text??, relays: [Text], items: [Item]) -> Line {
  claim result.sensor == old sensor
  claim result.body == copy_of(track, items[0]).body
  claim (result.kind == :event) == any a in items {
    any b in items { a.member.archive != b.member.archive }
  }

  claim result.copies.size == items.size
  claim every at, item in items {
    carrier = result.copies[at]
    (archive, position) = (item.member.archive, item.member.position)
    relayed = if item.resend is some(turn) {
      track.resends[archive][position][turn]
    } else {
      track.grouping.archives[archive].originals[position]
    }

    carrier.relay == relays[track.indexes[archive]]
      and carrier.line == relayed.line
      and carrier.time == relayed.stamp
      and identical(carrier.delay_ms, F64(relayed.time - copy_of(track, items[0]).time) / 1e6)
      and carrier.resend == if item.resend is none { none } else { some(true) }
  }

  first = copy_of(track, items[0])
  copies = items.map(item => {
    relayed = copy_of(track, item)
    Carrier {
      relay: relays[track.indexes[item.member.archive]],
      line: relayed.line,
      time: relayed.stamp,
      delay_ms: F64(relayed.time - first.time) / nanos_per_ms,
      resend: item.resend.map(_ => true),
    }
  })

  is_shared = items.any(item => item.member.archive != items[0].member.archive)
  kind: Kind = if is_shared { :event } else { :unmatched }
  Line { kind, sensor, body: first.body, copies }
}

fn text_for(tracks: Tracks, relays: [Text], records: [List<OutputRecord>], entry: Entry) -> Text {
  spec own = tracks.by_sensor.value_at(entry.track_index)
  spec listed = records[entry.track_index][entry.record_index].items(own)
  spec name = tracks.by_sensor.key_at(entry.track_index)
  claim result
    == if tracks.settings.field is none {
      "{json.encode(line_for(own, none, relays, listed))}\n"
    } else {
      "{json.encode(line_for(own, some(name), relays, listed))}\n"
    }

  track = tracks.by_sensor.value_at(entry.track_index)
  sensor: Text?? = if tracks.settings.field is none {
    none
  } else {
    some(tracks.by_sensor.key_at(entry.track_index))
  }

  items = records[entry.track_index][entry.record_index].items(track)
  "{json.encode(line_for(track, sensor, relays, items))}\n"
}

// Prints a line for each record, earliest first. `relays` has the name of each archive.
pub fn print(tracks: Tracks, relays: [Text]) {
  require relays.size == tracks.archive_count  // No archive was lost on its way to the matcher.

  // No record is skipped or repeated, and nothing else is printed.
  claim if succeeds {
    listed = records_by_track(tracks)
    io.printed()
      == in_order(tracks, listed).flat_map(entry => text_for(tracks, relays, listed, entry).bytes)
  }

  records = records_by_track(tracks)
  order = in_order(tracks, records)
  io.with_stdout(add => for entry in order { add(text_for(tracks, relays, records, entry)) })
}
