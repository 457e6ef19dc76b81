// The rule that no event is split without cause, and why adding an archive keeps it. This module
// has no code that runs.
import ./grouping { Archive, Grouping, Joining }

spec fn precedes_in(records: [Size], first: Int, second: Int) -> Bool {
  any j in 0..records.size {
    any i in 0..j { records[i] == first and records[j] == second }
  }
}

// Some archive has a copy from the first record, and later one from the second.
spec fn precedes(archives: [Archive], first: Int, second: Int) -> Bool {
  any archive in archives { precedes_in(archive.records, first, second) }
}

// If the two were one record, it would have two copies from one archive, or cross a third record.
spec fn order_parts(archives: [Archive], first: Int, second: Int) -> Bool {
  precedes(archives, first, second) or any third: Size {
    precedes(archives, first, third) and precedes(archives, third, second)
  }
}

// Making the two records one would break a rule.
spec fn must_stay_apart(grouping: Grouping, a: Int, b: Int) -> Bool {
  grouping.records.get(a) is some(x)
    and grouping.records.get(b) is some(y)
    and (x.body != y.body
      or x.latest - y.earliest > grouping.window
      or y.latest - x.earliest > grouping.window
      or order_parts(grouping.archives, a, b)
      or order_parts(grouping.archives, b, a))
}

pub spec fn has_no_split(grouping: Grouping) -> Bool {
  every b in 0..grouping.records.size {
    every a in 0..b { must_stay_apart(grouping, a, b) }
  }
}

// The record couldn't take any copy that's still unmatched.
pub spec fn can_take_none(joining: Joining, id: Size) -> Bool {
  id >= joining.places.size or every position in 0..joining.originals.size {
    not (joining.is_unmatched(position) and joining.allows(id, position))
  }
}

pub spec fn is_exhausted(joining: Joining) -> Bool {
  every id in 0..joining.places.size { can_take_none(joining, id) }
}

// Once the matches are exhausted, adding the archive splits no event.
pub proof fn adds_no_split(joining: Joining, after: Grouping) {
  require has_no_split(joining.grouping), is_exhausted(joining), after.completes(joining)
  claim has_no_split(after)

  old_count = joining.grouping.records.size
  prove every b in 0..after.records.size {
    every a in 0..b { must_stay_apart(after, a, b) }
  } by {
    if b < old_count {
      stay_apart(joining, after, a, b)
    } else {
      ids = after.archives[joining.grouping.archives.size].records
      if a < old_count {
        prove every position, id in ids {
          if id == b { must_stay_apart(after, a, b) }
        } by {
          refused_for_cause(joining, after, a, position)
        }
      } else {
        // Two new records each have a copy in the new archive.
        prove precedes_in(ids, a, b) or precedes_in(ids, b, a)
      }
    }
  }
}

proof fn order_is_kept(joining: Joining, after: Grouping, first: Int, second: Int) {
  require after.completes(joining)
  claim if precedes(joining.grouping.archives, first, second) {
    precedes(after.archives, first, second)
  }
}

// Records only gain copies, so a reason to keep two apart never goes away.
proof fn stay_apart(joining: Joining, after: Grouping, a: Int, b: Int) {
  require after.completes(joining), must_stay_apart(joining.grouping, a, b)
  claim must_stay_apart(after, a, b)

  order_is_kept(joining, after, a, b)
}

// A copy that got a record of its own couldn't have joined an older one.
proof fn refused_for_cause(joining: Joining, after: Grouping, a: Size, position: Size) {
  require is_exhausted(joining), after.completes(joining), a < joining.grouping.records.size
  require position < joining.originals.size

  spec ids = after.archives[joining.grouping.archives.size].records

  require ids[position] >= joining.grouping.records.size

  claim must_stay_apart(after, a, ids[position])

  b = ids[position]
  earlier = joining.grouping.archives
  if joining.places[a] is not none {
    // The older record has another copy from this archive.
    prove precedes_in(ids, a, b) or precedes_in(ids, b, a)
  } else if position < joining.floors[a] {
    // A third record comes before the older one in an earlier archive, and after this copy here.
    prove every archive in earlier {
      every j in 0..archive.records.size {
        every i in 0..j {
          if archive.records[j] == a
              and joining.places.get(archive.records[i]) is some(some(place))
              and position <= place {
            order_parts(after.archives, b, a)
          }
        }
      }
    } by {
      prove precedes_in(archive.records, archive.records[i], a)
    }
  } else if position > joining.ceilings[a] {
    // A third record comes after the older one in an earlier archive, and before this copy here.
    prove every archive in earlier {
      every j in 0..archive.records.size {
        every i in 0..j {
          if archive.records[i] == a
              and joining.places.get(archive.records[j]) is some(some(place))
              and position >= place {
            order_parts(after.archives, a, b)
          }
        }
      }
    } by {
      prove precedes_in(archive.records, a, archive.records[j])
    }
  }
}
