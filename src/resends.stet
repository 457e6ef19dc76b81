// Tells the originals in a source from the copies that a sensor sent again.
import ./archive { RelayCopy }
import ./grouping { Window }

// The resends of each original, by its position. The list stops at the last one that has any.
pub type Resends = List<List<RelayCopy>>

pub fn of(resends: [List<RelayCopy>], position: Int) -> [RelayCopy] {
  resends.get(position) else return []
}

// The source's copies: each original, and then its resends.
pub spec fn interleaved(originals: [RelayCopy], resends: [List<RelayCopy>]) -> [RelayCopy] {
  last = originals.last() else return []
  position = originals.size - 1
  interleaved(originals[..position], resends) + [last] + of(resends, position)
}

proof fn without_resends(originals: [RelayCopy]) {
  claim interleaved(originals, []) == originals

  if not originals.is_empty() { without_resends(originals[..originals.size - 1]) }
}

// Returns the line of each of the source's copies, in order.
pub fn lines(originals: [RelayCopy], resends: [List<RelayCopy>]) -> List<Int> {
  claim result == interleaved(originals, resends).map(each => each.line)

  var listed = List<Int>()
  for position, original in originals {
    listed.push(original.line)
    listed.append(of(resends, position).map(each => each.line))
  }

  listed
}

// With no limit, nothing is a resend.
pub spec fn is_resend(later: RelayCopy, original: RelayCopy, limit: Window?) -> Bool {
  limit is some(most) and later.body == original.body and 0 <= later.time - original.time <= most
}

pub spec fn are_resends(
  originals: [RelayCopy],
  resends: [List<RelayCopy>],
  limit: Window?,
) -> Bool {
  resends.size <= originals.size and every position, listed in resends {
    every each in listed { is_resend(each, originals[position], limit) }
  }
}

// None of these is a resend of the one before it.
pub spec fn are_originals(originals: [RelayCopy], limit: Window?) -> Bool {
  every at in 1..originals.size { not is_resend(originals[at], originals[at - 1], limit) }
}

// One source's copies.
pub data Sifted { originals: List<RelayCopy> = [], resends: Resends = [] }

pub spec fn Sifted.copies(self) -> [RelayCopy] { interleaved(@originals, @resends) }

// Adds the source's next copy.
fn Sifted.add(edit self, take next: RelayCopy, limit: Window) {
  if @originals.last() is some(latest)
      and latest.time <= next.time <= latest.time + limit
      and next.body == latest.body {
    @resends.grow_to(@originals.size, [])
    @resends[@originals.size - 1].push(next)
  } else {
    @originals.push(next)
  }
}

// `limit` is how long after its original a resend can come.
pub fn sift(take copies: List<RelayCopy>, limit: Window?) -> Sifted {
  // No copy is lost, repeated or moved, so each resend is listed under the latest original.
  claim result.copies() == old copies

  // A copy is taken for a resend just if it is one.
  claim are_resends(result.originals, result.resends, limit)
  claim are_originals(result.originals, limit)

  proof without_resends(copies)
  most = limit else return Sifted { originals: copies }
  var sifted = Sifted {}
  for each in take copies { sifted.add(each, most) }
  sifted
}
