// The state of the one task that matches copies.
import ./archive { RelayCopy }
import ./readers { Delivery, Receipt }
import ./sensors { Settings }
import ./tracks { Tracks, sent_by }

// `early` has the archives that arrived before their turn, by index.
pub type Matcher { pub readonly tracks: Tracks, early: Map<Size, Frozen<List<RelayCopy>>> = Map() }
  // No archive is left waiting once its turn has come.
  claim every index, _ in @early { index > @tracks.archive_count }

// The sensor's copies in the archive with this index, whether that's matched or waiting.
pub spec fn Matcher.held(self, index: Size, sensor: Text?) -> [RelayCopy]? {
  held_in(@tracks, @early, index, sensor)
}

spec fn held_in(
  tracks: Tracks,
  early: Map<Size, Frozen<List<RelayCopy>>>,
  index: Size,
  sensor: Text?,
) -> [RelayCopy]? {
  if index < tracks.archive_count { return tracks.held(index, sensor) }
  sent_by(tracks.settings, sensor, (try early.get(index)).value)
}

pub fn Matcher.new(take settings: Settings) -> Matcher {
  claim identical(result.tracks.settings, old settings)
  claim every index: Size {
    every sensor: Text? { result.held(index, sensor) is none }
  }

  Matcher { tracks: Tracks.new(settings) }
}

// Matches an archive once all those before it are matched. Taking them as they came would let the
// readers' speed decide between possible matches.
pub fn Matcher.receive(edit self, take delivery: Delivery) {
  require delivery.index >= @tracks.archive_count and not @early.has(delivery.index)

  // The archive is held whole under its own index, and nothing else is added, lost or changed.
  claim every sensor: Text? {
    @held(old delivery.index, sensor)
      == some(sent_by(@tracks.settings, sensor, old delivery.copies.value))
  }

  claim every index: Size {
    every sensor: Text? {
      index == old delivery.index or @held(index, sensor) == (old self).held(index, sensor)
    }
  }

  claim identical(@tracks.settings, old @tracks.settings)

  @early[delivery.index] = delivery.copies
  spec delivered = (@tracks, @early)
  while @early.swap_remove(@tracks.archive_count) is some(copies) {
    invariant identical(@tracks.settings, delivered.0.settings)
    invariant every index, _ in @early { index >= @tracks.archive_count }
    invariant every index: Size {
      every sensor: Text? {
        held_in(@tracks, @early, index, sensor) == held_in(delivered.0, delivered.1, index, sensor)
      }
    }

    @tracks.add_archive(copies.into_owned())
  }
}

// Returns true if each archive was matched with just the copies that its reader parsed. No proof
// follows them through the mailbox, so this is what shows that none went missing.
pub fn Matcher.has_matched(self, receipts: [Receipt]) -> Bool {
  lines = @tracks.lines()
  receipts.all(receipt => lines.get(receipt.index) is some(matched) and matched == receipt.lines)
}

// Once every archive has been received, all of them are matched, each under its own index.
pub proof fn none_is_left_waiting(matcher: Matcher, count: Size) {
  require every index: Size { (matcher.held(index, none) is not none) == (index < count) }
  claim matcher.tracks.archive_count == count
  claim every index in 0..count {
    every sensor: Text? {
      matcher.held(index, sensor) == some(matcher.tracks.held(index, sensor))
    }
  }
}
