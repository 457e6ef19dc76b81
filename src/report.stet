// The output, which is one line of JSON for each record.
import io
import json { Json }
import ./archive { RelayCopy, RelayTime }
import ./grouping { Grouping, Window }
import ./resends
import ./tracks { Track, Tracks }

// Where to find an original in its grouping.
data Member { archive: Size, position: Size }

// A copy to print: the member itself, or else the one of its resends with this index.
data Item { member: Member, resend: Size? }

type Kind = event | unmatched
data Carrier { relay: Text, line: Int, time: Text, delay_ms: F64, resend: Bool? }

// `sensor` is left out unless sensors are told apart, and is null for the nameless one.
data Line is Json { kind: Kind, sensor: Text??, body: Text, copies: List<Carrier> }

const nanos_per_ms = 1e6

// The members are in the order of their archives, and no archive has two.
spec fn is_by_archive(members: [Member]) -> Bool {
  every j in 0..members.size {
    every i in 0..j { members[i].archive < members[j].archive }
  }
}

spec fn all_before(members: [Member], archive: Int, position: Int) -> Bool {
  every member in members {
    member.archive < archive or (member.archive == archive and member.position < position)
  }
}

// Returns the originals in each record, in the order of their archives.
fn members_by_record(grouping: Grouping) -> List<List<Member>> {
  claim result.size == grouping.records.size

  // Every original is listed under its own record, only there, and only once.
  claim every index, archive in grouping.archives {
    every position, id in archive.records { result[id].has(Member { archive: index, position }) }
  }

  claim every id, members in result {
    every member in members {
      grouping.archives.get(member.archive) is some(archive)
        and archive.records.get(member.position) == some(id)
    }
  }

  claim every members in result { is_by_archive(members) }

  var records = List.filled(grouping.records.size, List<Member>())
  for index, archive in grouping.archives {
    for position, id in archive.records {
      invariant every members in records {
        is_by_archive(members) and all_before(members, index, position)
      }

      // An archive agrees with itself, so this is its first copy in the record.
      prove every earlier in 0..position { archive.records[earlier] != id }
      records[id].push(Member { archive: index, position })
    }
  }

  records
}

fn original_of(grouping: Grouping, member: Member) -> read RelayCopy {
  grouping.archives[member.archive].copies[member.position]
}

fn resends_of(track: Track, member: Member) -> [RelayCopy] {
  resends.of(track.resends[member.archive], member.position)
}

fn copy_of(track: Track, item: Item) -> read RelayCopy {
  at = item.resend else return original_of(track.grouping, item.member)
  resends_of(track, item.member)[at]
}

// The item stands for one of the members, or for one of their resends.
spec fn belongs(item: Item, track: Track, members: [Member]) -> Bool {
  members.has(item.member)
    and if item.resend is some(at) {
      track.resends.get(item.member.archive) is some(listed)
        and at < resends.of(listed, item.member.position).size
    }
}

spec fn has_no_repeat(items: [Item]) -> Bool {
  every j in 0..items.size {
    every i in 0..j { items[i] != items[j] }
  }
}

fn with_resends(track: Track, members: [Member]) -> List<Item> {
  claim every item: Item { result.has(item) == belongs(item, track, members) }
  claim if is_by_archive(members) { has_no_repeat(result) }

  var items = List<Item>()
  for done, member in members {
    invariant every item: Item { items.has(item) == belongs(item, track, members[..done]) }
    invariant if is_by_archive(members) { has_no_repeat(items) }

    items.push(Item { member, resend: none })
    for at in 0..resends_of(track, member).size {
      invariant every item: Item {
        items.has(item)
          == (belongs(item, track, members[..done])
            or (item.member == member and if item.resend is some(turn) { turn < at }))
      }

      invariant if is_by_archive(members) { has_no_repeat(items) }

      items.push(Item { member, resend: at })
    }
  }

  items
}

// The item is a resend that's more than the window after the earliest copy in its original's
// record.
spec fn is_late_resend(item: Item, track: Track) -> Bool {
  item.resend is some(at)
    and track.resends.get(item.member.archive) is some(listed)
    and resends.of(listed, item.member.position).get(at) is some(resent)
    and track.grouping.archives.get(item.member.archive) is some(archive)
    and archive.records.get(item.member.position) is some(id)
    and track.grouping.records.get(id) is some(record)
    and resent.time - record.earliest > track.grouping.window
}

fn is_late(track: Track, item: Item) -> Bool {
  claim result == is_late_resend(item, track)

  if item.resend is none { return false }
  id = track.grouping.archives[item.member.archive].records[item.member.position]
  copy_of(track, item).time > track.grouping.records[id].earliest + track.grouping.window
}

// Returns the members' late resends, or else the members and their other resends. They're in order
// of delay, then of archive, and then of line.
fn fastest_first(track: Track, members: [Member], late: Bool) -> List<Item> {
  // Each of them is listed, only once, and nothing else is.
  claim every item: Item {
    result.has(item) == (belongs(item, track, members) and is_late_resend(item, track) == late)
  }

  claim if is_by_archive(members) { has_no_repeat(result) }
  claim every j in 0..result.size {
    every i in 0..j {
      a = copy_of(track, result[i])
      b = copy_of(track, result[j])
      (a.time, result[i].member.archive, a.line) <= (b.time, result[j].member.archive, b.line)
    }
  }

  var items = with_resends(track, members)
  items.retain(item => is_late(track, item) == late)
  items.sort_by(item => {
    relayed = copy_of(track, item)
    (relayed.time, item.member.archive, relayed.line)
  })

  items
}

fn has_late_resend(track: Track, member: Member) -> Bool {
  claim result == any at: Size { is_late_resend(Item { member, resend: at }, track) }

  for at in 0..resends_of(track, member).size {
    if is_late(track, Item { member, resend: at }) { return true }
  }

  false
}

// Returns the originals that have a late resend.
fn late_members(track: Track) -> List<Member> {
  // Each of them is listed, only once, and nothing else is.
  claim every item: Item {
    if is_late_resend(item, track) { result.has(item.member) }
  }

  claim every member in result {
    any at: Size { is_late_resend(Item { member, resend: at }, track) }
  }

  claim every j in 0..result.size { not result[..j].has(result[j]) }

  var members = List<Member>()
  for archive, source in track.resends {
    for position in 0..source.size {
      invariant all_before(members, archive, position)
      invariant every item: Item {
        if is_late_resend(item, track) and all_before([item.member], archive, position) {
          members.has(item.member)
        }
      }

      member = Member { archive, position }
      if has_late_resend(track, member) { members.push(member) }
    }
  }

  members
}

// A track's records. The grouping's keep their ids. After those, each original in `late` has one
// for its late resends.
data Records { members: List<List<Member>>, late: List<Member> }

fn Records.new(track: Track) -> Records {
  Records { members: members_by_record(track.grouping), late: late_members(track) }
}

fn Records.count(self) -> Int { @members.size + @late.size }

// Returns a record's copies, in the order that they're printed.
fn Records.items(self, track: Track, id: Size) -> List<Item> {
  if id < @members.size { return fastest_first(track, @members[id], late: false) }
  fastest_first(track, [@late[id - @members.size]], late: true)
}

fn line_for(track: Track, take sensor: Text??, relays: [Text], items: [Item]) -> Line {
  claim result.sensor == old sensor
  claim result.body == copy_of(track, items[0]).body
  claim (result.kind == :event) == any a in items {
    any b in items { a.member.archive != b.member.archive }
  }

  claim result.copies.size == items.size
  claim every at, item in items {
    carrier = result.copies[at]
    (archive, position) = (item.member.archive, item.member.position)
    relayed = if item.resend is some(turn) {
      track.resends[archive][position][turn]
    } else {
      track.grouping.archives[archive].copies[position]
    }

    carrier.relay == relays[track.indexes[archive]]
      and carrier.line == relayed.line
      and carrier.time == relayed.stamp
      and identical(carrier.delay_ms, F64(relayed.time - copy_of(track, items[0]).time) / 1e6)
      and carrier.resend == if item.resend is none { none } else { some(true) }
  }

  first = copy_of(track, items[0])
  copies = items.map(item => {
    relayed = copy_of(track, item)
    Carrier {
      relay: relays[track.indexes[item.member.archive]],
      line: relayed.line,
      time: relayed.stamp,
      delay_ms: F64(relayed.time - first.time) / nanos_per_ms,
      resend: item.resend.map(_ => true),
    }
  })

  is_shared = items.any(item => item.member.archive != items[0].member.archive)
  kind: Kind = if is_shared { :event } else { :unmatched }
  Line { kind, sensor, body: first.body, copies }
}

// A record to print. `track` is a position in `by_sensor`, and the first three fields give the
// order.
data Entry { earliest: RelayTime, first_archive: Size, first_line: Int, track: Size, id: Size }

// Returns the entry for one of the records of the track at this position.
fn Records.entry(self, track: Track, position: Size, id: Size) -> Entry {
  claim result.track == position and result.id == id

  (earliest, first) = if id < @members.size {
    (track.grouping.records[id].earliest, Item { member: @members[id][0], resend: none })
  } else {
    late = @items(track, id)
    topmost = late.min_by(item => copy_of(track, item).line) else panic("no record is empty")
    (copy_of(track, late[0]).time, topmost)
  }

  Entry {
    earliest,
    first_archive: track.indexes[first.member.archive],
    first_line: copy_of(track, first).line,
    track: position,
    id,
  }
}

spec fn are_distinct(entries: [Entry]) -> Bool {
  every j in 0..entries.size {
    every i in 0..j {
      entries[i].track != entries[j].track or entries[i].id != entries[j].id
    }
  }
}

fn records_by_track(tracks: Tracks) -> List<Records> {
  claim result.size == tracks.by_sensor.size
  claim every position, listed in result {
    listed == Records.new(tracks.by_sensor.value_at(position))
  }

  tracks.by_sensor.map((_, track) => Records.new(track))
}

// Returns all the sensors' records, by earliest time, and then by their first archive and its line.
fn in_order(tracks: Tracks, records: [Records]) -> List<Entry> {
  require records.size == tracks.by_sensor.size

  // Each record is listed, only once, and nothing else is.
  claim every position in 0..tracks.by_sensor.size {
    every id in 0..records[position].count() {
      any entry in result { entry.track == position and entry.id == id }
    }
  }

  claim are_distinct(result)
  claim every entry in result {
    records.get(entry.track) is some(listed)
      and entry.id < listed.count()
      and entry == listed.entry(tracks.by_sensor.value_at(entry.track), entry.track, entry.id)
  }

  claim every j in 0..result.size {
    every i in 0..j { result[i].earliest <= result[j].earliest }
  }

  var entries = List<Entry>()
  for position in 0..tracks.by_sensor.size {
    invariant are_distinct(entries) and every entry in entries { entry.track < position }

    track = tracks.by_sensor.value_at(position)
    listed = records[position]
    for id in 0..listed.count() { entries.push(listed.entry(track, position, id)) }
  }

  entries.sort_by(entry => (entry.earliest, entry.first_archive, entry.first_line))
  entries
}

fn text_for(tracks: Tracks, relays: [Text], records: [Records], entry: Entry) -> Text {
  spec own = tracks.by_sensor.value_at(entry.track)
  spec listed = records[entry.track].items(own, entry.id)
  spec name = tracks.by_sensor.key_at(entry.track)
  claim result
    == if tracks.settings.field is none {
      "{json.encode(line_for(own, none, relays, listed))}\n"
    } else {
      "{json.encode(line_for(own, some(name), relays, listed))}\n"
    }

  track = tracks.by_sensor.value_at(entry.track)
  sensor: Text?? = if tracks.settings.field is none {
    none
  } else {
    some(tracks.by_sensor.key_at(entry.track))
  }

  carriers = records[entry.track].items(track, entry.id)
  "{json.encode(line_for(track, sensor, relays, carriers))}\n"
}

// Prints a line for each record, earliest first. `relays` has the name of each archive.
pub fn print(tracks: Tracks, relays: [Text]) {
  require relays.size == tracks.archive_count  // No archive was lost on its way to the matcher.

  // No record is skipped or repeated, and nothing else is printed.
  claim if succeeds {
    listed = records_by_track(tracks)
    io.printed()
      == in_order(tracks, listed).flat_map(entry => text_for(tracks, relays, listed, entry).bytes)
  }

  records = records_by_track(tracks)
  order = in_order(tracks, records)
  io.with_stdout(add => for entry in order { add(text_for(tracks, relays, records, entry)) })
}

// Every copy is printed in exactly one record. That's its original's, unless it's a late resend,
// and then it's with just that original's other late resends.
pub proof fn each_copy_has_one_record(track: Track, item: Item, own: Size) {
  require belongs(item, track, [item.member])
  require track.grouping.archives.get(item.member.archive) is some(archive)
    and archive.records.get(item.member.position) == own
  claim if Records.new(track) returns records {
    late = is_late_resend(item, track)
    (if late { records.late.has(item.member) }) and every id in 0..records.count() {
      if records.items(track, id) returns items {
        items.has(item)
          == if late {
            records.late.get(id - records.members.size) == item.member
          } else {
            id == own
          }
      }
    }
  }
}

// No record is printed without a copy, and it's sorted by the one that's printed first, which its
// delays count from.
pub proof fn delays_start_at_first_copy(track: Track, limit: Window?, position: Size, id: Size) {
  require track.has_true_resends(limit)
  claim if Records.new(track) returns records and id < records.count() {
    if records.items(track, id) returns items {
      items.size > 0
        and if records.entry(track, position, id) returns entry {
          copy_of(track, items[0]).time == entry.earliest
        }
    }
  }

  if members_by_record(track.grouping) returns listed and id < listed.size {
    if fastest_first(track, listed[id], false) returns items {
      earliest = track.grouping.records[id].earliest
      prove every index, archive in track.grouping.archives {
        every place, record in archive.records {
          if record == id and archive.copies[place].time == earliest {
            items.has(Item { member: Member { archive: index, position: place }, resend: none })
          }
        }
      }

      prove any item in items { copy_of(track, item).time == earliest }
      prove every item in items { copy_of(track, item).time >= earliest }
    }
  }
}

// Resends or not, late or not, the copies that are printed together have one body, and are within
// their sensor's window of each other.
pub proof fn no_false_event(tracks: Tracks, sensor: Text?, track: Track, id: Size) {
  require identical(tracks.by_sensor.get(sensor), some(track))
  claim if Records.new(track) returns records and id < records.count() {
    if records.items(track, id) returns items {
      every a in items {
        every b in items {
          copy_of(track, a).body == copy_of(track, b).body
            and copy_of(track, a).time - copy_of(track, b).time <= tracks.settings.window_of(sensor)
        }
      }
    }
  }

  prove track.has_true_resends(tracks.settings.resend_limit(sensor))
  prove every item: Item {
    if item.member.archive < track.grouping.archives.size
        and item.member.position < track.grouping.archives[item.member.archive].copies.size
        and belongs(item, track, [item.member]) {
      copy_of(track, item).body == original_of(track.grouping, item.member).body
    }
  }
}
