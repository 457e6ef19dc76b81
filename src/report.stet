// The output, which is one line of JSON for each record.
import json { Json }
import ./grouping { Grouping }
import ./timeline

// Where to find a copy.
data Member { archive: Size, position: Size }

type Kind = event | unmatched
data Carrier { relay: Text, line: Int, time: Text, delay_ms: F64 }
data Line is Json { kind: Kind, body: Text, copies: List<Carrier> }

const nanos_per_ms = 1e6

spec fn is_distinct(members: [Member]) -> Bool {
  every j in 0..members.size {
    every i in 0..j { members[i] != members[j] }
  }
}

spec fn all_before(members: [Member], archive: Int, position: Int) -> Bool {
  every member in members {
    member.archive < archive or (member.archive == archive and member.position < position)
  }
}

// Returns the copies in each record, in the order of their archives.
fn members_by_record(grouping: Grouping) -> List<List<Member>> {
  claim result.size == grouping.records.size

  // Every copy is listed under its own record, only there, and only once.
  claim every index, archive in grouping.archives {
    every position, id in archive.records { result[id].has(Member { archive: index, position }) }
  }

  claim every id, members in result {
    every member in members {
      grouping.archives.get(member.archive) is some(archive)
        and archive.records.get(member.position) == some(id)
    }
  }

  claim every members in result { is_distinct(members) }

  var records = List.filled(grouping.records.size, List<Member>())
  for index, archive in grouping.archives {
    for position, id in archive.records {
      invariant every members in records {
        is_distinct(members) and all_before(members, index, position)
      }

      records[id].push(Member { archive: index, position })
    }
  }

  records
}

fn line_for(grouping: Grouping, relays: [Text], id: Size, members: [Member]) -> Line {
  record = grouping.records[id]
  var copies = members.map(member => {
    relayed = grouping.archives[member.archive].copies[member.position]
    Carrier {
      relay: relays[member.archive],
      line: relayed.line,
      time: relayed.stamp,
      delay_ms: F64(relayed.time - record.earliest) / nanos_per_ms,
    }
  })

  copies.sort_by(carrier => carrier.delay_ms)
  Line { kind: if members.size > 1 { :event } else { :unmatched }, body: record.body, copies }
}

// Passes each line to `print`, earliest record first. `relays` has the name of each archive.
pub fn each_line<E>(grouping: Grouping, relays: [Text], print: fn(Str) fails E) {
  members = members_by_record(grouping)
  for id in timeline.by_time(grouping) {
    print(json.encode(line_for(grouping, relays, id, members[id])))
  }
}
