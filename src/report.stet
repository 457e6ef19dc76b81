// The output, which is one line of JSON for each record.
import io
import json { Json }
import ./archive { RelayCopy }
import ./grouping { Grouping }
import ./timeline

// Where to find a copy.
data Member { archive: Size, position: Size }

type Kind = event | unmatched
data Carrier { relay: Text, line: Int, time: Text, delay_ms: F64 }
data Line is Json { kind: Kind, body: Text, copies: List<Carrier> }

const nanos_per_ms = 1e6

// The members are in the order of their archives, and no archive has two.
spec fn is_by_archive(members: [Member]) -> Bool {
  every j in 0..members.size {
    every i in 0..j { members[i].archive < members[j].archive }
  }
}

spec fn all_before(members: [Member], archive: Int, position: Int) -> Bool {
  every member in members {
    member.archive < archive or (member.archive == archive and member.position < position)
  }
}

// Returns the copies in each record, in the order of their archives.
fn members_by_record(grouping: Grouping) -> List<List<Member>> {
  claim result.size == grouping.records.size

  // Every copy is listed under its own record, only there, and only once.
  claim every index, archive in grouping.archives {
    every position, id in archive.records { result[id].has(Member { archive: index, position }) }
  }

  claim every id, members in result {
    every member in members {
      grouping.archives.get(member.archive) is some(archive)
        and archive.records.get(member.position) == some(id)
    }
  }

  claim every members in result { is_by_archive(members) }

  var records = List.filled(grouping.records.size, List<Member>())
  for index, archive in grouping.archives {
    for position, id in archive.records {
      invariant every members in records {
        is_by_archive(members) and all_before(members, index, position)
      }

      // An archive agrees with itself, so this is its first copy in the record.
      prove every earlier in 0..position { archive.records[earlier] != id }
      records[id].push(Member { archive: index, position })
    }
  }

  records
}

fn copy_of(grouping: Grouping, member: Member) -> read RelayCopy {
  grouping.archives[member.archive].copies[member.position]
}

spec fn time_of(member: Member, grouping: Grouping) -> Int {
  archive = grouping.archives.get(member.archive) else return 0
  archive.copies.get(member.position)?.time else 0
}

// Returns the members in order of delay, and then of archive.
fn fastest_first(grouping: Grouping, members: [Member]) -> List<Member> {
  claim is_permutation(result, members)
  claim if is_by_archive(members) {
    every j in 0..result.size {
      every i in 0..j {
        (time_of(result[i], grouping), result[i].archive)
          < (time_of(result[j], grouping), result[j].archive)
      }
    }
  }

  members.sorted_by(member => copy_of(grouping, member).time)
}

fn line_for(grouping: Grouping, relays: [Text], id: Size, members: [Member]) -> Line {
  claim result.body == grouping.records[id].body
  claim (result.kind == :event) == (members.size >= 2)
  claim result.copies.size == members.size
  claim every at, member in members {
    carrier = result.copies[at]
    original = grouping.archives[member.archive].copies[member.position]
    carrier.relay == relays[member.archive]
      and carrier.line == original.line
      and carrier.time == original.stamp
      and identical(carrier.delay_ms, F64(original.time - grouping.records[id].earliest) / 1e6)
  }

  record = grouping.records[id]
  copies = members.map(member => {
    relayed = copy_of(grouping, member)
    Carrier {
      relay: relays[member.archive],
      line: relayed.line,
      time: relayed.stamp,
      delay_ms: F64(relayed.time - record.earliest) / nanos_per_ms,
    }
  })

  Line { kind: if members.size > 1 { :event } else { :unmatched }, body: record.body, copies }
}

// Prints a line for each record, earliest first. `relays` has the name of each archive.
pub fn print(grouping: Grouping, relays: [Text]) {
  require relays.size == grouping.archives.size  // No archive was lost on its way to the matcher.

  // No record is skipped or repeated, and nothing else is printed.
  claim if succeeds {
    listed = members_by_record(grouping)
    io.printed() == timeline.by_time(grouping).flat_map(id => {
      "{json.encode(line_for(grouping, relays, id, fastest_first(grouping, listed[id])))}\n".bytes
    })
  }

  members = members_by_record(grouping)
  order = timeline.by_time(grouping)
  io.with_stdout(
    add => for id in order {
      add("{json.encode(line_for(grouping, relays, id, fastest_first(grouping, members[id])))}\n")
    }
  )
}

// No record is printed without a copy, and its delays count from the one that's printed first.
pub proof fn delays_start_at_first_copy(grouping: Grouping, id: Size) {
  require id < grouping.records.size
  claim if members_by_record(grouping) returns listed {
    if fastest_first(grouping, listed[id]) returns members {
      members.size > 0 and time_of(members[0], grouping) == grouping.records[id].earliest
    }
  }

  if members_by_record(grouping) returns listed {
    earliest = grouping.records[id].earliest
    prove every index, archive in grouping.archives {
      every position, record in archive.records {
        if record == id and archive.copies[position].time == earliest {
          any member in listed[id] { time_of(member, grouping) == earliest }
        }
      }
    }

    prove every member in listed[id] { time_of(member, grouping) >= earliest }
  }
}
