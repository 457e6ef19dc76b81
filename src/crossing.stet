// The rule on order, between one archive that's already grouped and a new one.
//
// The grouped archive is given as `records`, the record of each of its copies in turn. The matches
// are given as `places`, which has for each record the position of its copy in the new archive, or
// none.

pub spec fn keeps_order(records: [Size], places: [Size?]) -> Bool {
  every j in 0..records.size {
    every i in 0..j {
      if places.get(records[i]) is some(some(a)) and places.get(records[j]) is some(some(b)) {
        a < b
      }
    }
  }
}

// Each record's floor is above every match that precedes it in the archive.
pub spec fn are_floors(records: [Size], places: [Size?], floors: [Int]) -> Bool {
  every j in 0..records.size {
    every i in 0..j {
      if places.get(records[i]) is some(some(place)) and floors.get(records[j]) is some(floor) {
        place < floor
      }
    }
  }
}

// Each record's ceiling is below every match that follows it in the archive.
pub spec fn are_ceilings(records: [Size], places: [Size?], ceilings: [Int]) -> Bool {
  every j in 0..records.size {
    every i in 0..j {
      if ceilings.get(records[i]) is some(ceiling) and places.get(records[j]) is some(some(place)) {
        ceiling < place
      }
    }
  }
}

// Some match that precedes the record in the archive rules out every position below `floor`.
pub spec fn needs_floor(records: [Size], places: [Size?], id: Int, floor: Int) -> Bool {
  any j in 0..records.size {
    any i in 0..j {
      records[j] == id and places.get(records[i]) is some(some(place)) and floor <= place + 1
    }
  }
}

// Some match that follows the record in the archive rules out every position above `ceiling`.
pub spec fn needs_ceiling(records: [Size], places: [Size?], id: Int, ceiling: Int) -> Bool {
  any j in 0..records.size {
    any i in 0..j {
      records[i] == id and places.get(records[j]) is some(some(place)) and ceiling >= place - 1
    }
  }
}

// A record's floor is the first position that it could take without crossing a match.
pub fn raise_floors(records: [Size], places: [Size?], edit floors: [Int]) {
  claim are_floors(records, places, floors)
  claim every id, floor in floors { floor >= (old floors)[id] }
  claim every id, floor in floors {
    floor <= max((old floors)[id], 0) or needs_floor(records, places, id, floor)
  }

  var floor = 0
  for at, id in records {
    invariant every i in 0..at {
      if places.get(records[i]) is some(some(place)) { place < floor }
    }

    invariant floor == 0 or any i in 0..at {
      places.get(records[i]) is some(some(place)) and floor == place + 1
    }

    floors[id] = max(floors[id], floor)
    if places[id] is some(place) { floor = max(floor, place + 1) }
  }
}

// A record's ceiling is the last position that it could take without crossing a match.
pub fn lower_ceilings(records: [Size], places: [Size?], edit ceilings: [Int]) {
  claim are_ceilings(records, places, ceilings)
  claim every id, ceiling in ceilings { ceiling <= (old ceilings)[id] }
  claim every id, ceiling in ceilings {
    ceiling == (old ceilings)[id] or needs_ceiling(records, places, id, ceiling)
  }

  var ceiling = Int.max_value()
  for at, id in reverse records {
    invariant every j in at..records.size {
      if places.get(records[j]) is some(some(place)) { ceiling < place }
    }

    invariant ceiling == Int.max_value() or any j in at..records.size {
      places.get(records[j]) is some(some(place)) and ceiling == place - 1
    }

    ceilings[id] = min(ceilings[id], ceiling)
    if places[id] is some(place) { ceiling = min(ceiling, place - 1) }
  }
}

// Drops each match that crosses one that comes earlier in the archive.
pub fn drop_crossing(records: [Size], edit places: [Size?]) {
  claim keeps_order(records, places)
  claim every id, place in places { place is none or place == (old places)[id] }

  var first = 0
  for id in records {
    place = places[id] else continue
    if place < first { places[id] = none } else { first = place + 1 }
  }
}
