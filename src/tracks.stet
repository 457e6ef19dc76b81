// Matches each sensor on its own. A track is one sensor's grouping, and is given no other's copies.
import ./archive { RelayCopy }
import ./grouping { Grouping, Window }
import ./resends { Resends, Sifted }
import ./search
import ./sensors { Settings }
import ./splitting

// The grouping has only the archives that carried the sensor, since there may be many that didn't.
// `indexes` has the index of each among all the archives. The grouping has their originals, and
// `resends` has their other copies.
pub type Track {
  pub readonly grouping: Grouping,
  pub readonly indexes: List<Size> = [],
  pub readonly resends: List<Resends> = [],
}
  claim @indexes.size == @resends.size == @grouping.archives.size
  claim every j in 0..@indexes.size {
    every i in 0..j { @indexes[i] < @indexes[j] }
  }
  // No event is split among the archives that are matched so far.
  claim splitting.has_no_split(@grouping)

// The track's copies from the archive with this index.
pub spec fn Track.held(self, index: Int) -> [RelayCopy] {
  at = @indexes.find_where(each => each == index) else return []
  archive = @grouping.archives.get(at) else return []
  listed = @resends.get(at) else return []
  resends.interleaved(archive.originals, listed)
}

// Each copy that's held as a resend has its original's body, and is within the limit after it.
pub spec fn Track.has_true_resends(self, limit: Window?) -> Bool {
  every at, archive in @grouping.archives {
    @resends.get(at) is some(listed) and resends.are_resends(archive.originals, listed, limit)
  }
}

fn Track.new(window: Window) -> Track { Track { grouping: Grouping.new(window) } }

fn Track.add(edit self, index: Size, take source: Sifted) {
  proved require every earlier in @indexes { earlier < index }
  claim @indexes == old @indexes + [index] and @grouping.window == old @grouping.window
  claim identical(@grouping, search.add_archive(old @grouping, old source.originals))
  claim @resends == old @resends + [old source.resends]
  claim @held(index) == (old source).copies()
  claim every other: Int { other == index or @held(other) == (old self).held(other) }

  so_far = replace(edit @grouping, Grouping.new(@grouping.window))
  @grouping = search.add_archive(so_far, take source.originals)
  @indexes.push(index)
  @resends.push(take source.resends)
}

pub type Tracks {
  pub readonly settings: Settings,
  pub readonly archive_count: Size = 0,
  pub readonly by_sensor: Map<Text?, Track> = Map(),
}
  // Each sensor is matched with its own window.
  claim every sensor, track in @by_sensor { track.grouping.window == @settings.window_of(sensor) }
  claim every sensor, track in @by_sensor { track.has_true_resends(@settings.resend_limit(sensor)) }
  // No resend is ever matched, whether or not it's late.
  claim every sensor, track in @by_sensor {
    every archive in track.grouping.archives {
      resends.are_originals(archive.originals, @settings.resend_limit(sensor))
    }
  }
  claim every _, track in @by_sensor {
    every index in track.indexes { index < @archive_count }
  }

// The sensor's copies in the archive with this index.
pub spec fn Tracks.held(self, index: Size, sensor: Text?) -> [RelayCopy] {
  track = @by_sensor.get(sensor) else return []
  track.held(index)
}

spec fn Tracks.grouping_of(self, sensor: Text?) -> Grouping {
  track = @by_sensor.get(sensor) else return Grouping.new(@settings.window_of(sensor))
  track.grouping
}

// The sensor has nothing yet from the archive with this index, or from a later one.
spec fn Tracks.is_before(self, index: Int, sensor: Text?) -> Bool {
  if @by_sensor.get(sensor) is some(track) {
    every earlier in track.indexes { earlier < index }
  }
}

pub spec fn sent_by(settings: Settings, sensor: Text?, copies: [RelayCopy]) -> [RelayCopy] {
  copies.filter(each => settings.sensor_of(each.body) == sensor)
}

// The copies that are matched, of those that the sensor has in one archive.
fn originals_of(settings: Settings, sensor: Text?, share: [RelayCopy]) -> List<RelayCopy> {
  resends.sift(copy share, settings.resend_limit(sensor)).originals
}

pub fn Tracks.new(take settings: Settings) -> Tracks { Tracks { settings } }

// Returns each sensor's copies, in the archive's order.
fn shares_of(settings: Settings, take copies: List<RelayCopy>) -> Map<Text?, List<RelayCopy>> {
  claim every sensor: Text? {
    (result.get(sensor) else []) == sent_by(settings, sensor, old copies)
  }

  claim every _, share in result { not share.is_empty() }

  var shares = Map<Text?, List<RelayCopy>>()
  if settings.field is none {
    // There's no need to move them one by one.
    if not copies.is_empty() { shares[none] = copies }
    return shares
  }

  for at, each in take copies {
    invariant every sensor: Text? {
      (shares.get(sensor) else []) == sent_by(settings, sensor, (old copies)[..at])
    }

    sensor: Text? = settings.sensor_of(each.body)
    shares.get_or_insert(sensor, []).push(each)
  }

  shares
}

// One sensor's copies in an archive, and the position of its track, or the end if it has none yet.
data Share { sensor: Text?, copies: List<RelayCopy>, position: Int }

// With many sensors, it's much faster to visit the tracks in the order that they have in memory.
fn Tracks.in_track_order(self, take shares: Map<Text?, List<RelayCopy>>) -> List<Share> {
  claim every share in result { (old shares).get(share.sensor) == some(share.copies) }
  claim every sensor, _ in old shares {
    any share in result { share.sensor == sensor }
  }

  claim every j in 0..result.size {
    every i in 0..j { result[i].sensor != result[j].sensor }
  }

  var ordered = List<Share>()
  for (sensor, copies) in take shares.into_list() {
    position = @by_sensor.position(sensor) else @by_sensor.size
    ordered.push(Share { sensor, copies, position })
  }

  ordered.sort_by_int(share => share.position)
  ordered
}

fn Tracks.add_share(edit self, index: Size, take share: Share) {
  proved require index < @archive_count and @is_before(index, share.sensor)
  claim @archive_count == old @archive_count and identical(@settings, old @settings)
  claim @held(index, old share.sensor) == old share.copies
  claim every other in 0..index {
    @held(other, old share.sensor) == (old self).held(other, old share.sensor)
  }

  claim identical(
    @grouping_of(old share.sensor),
    search.add_archive(
      (old self).grouping_of(old share.sensor),
      originals_of(@settings, old share.sensor, old share.copies),
    ),
  )

  // No other sensor's track is touched.
  claim every other: Text? {
    other == old share.sensor or identical(@by_sensor.get(other), (old @by_sensor).get(other))
  }

  window = @settings.window_of(share.sensor)
  source = resends.sift(take share.copies, @settings.resend_limit(share.sensor))
  @by_sensor.get_or_insert(share.sensor, Track.new(window)).add(index, source)
}

// Matches the next archive.
pub fn Tracks.add_archive(edit self, take copies: List<RelayCopy>) {
  claim @archive_count == old @archive_count + 1 and identical(@settings, old @settings)

  // Each sensor gets just its own copies, in order, and the earlier archives stay as they were.
  claim every sensor: Text? {
    @held(old @archive_count, sensor) == sent_by(@settings, sensor, old copies)
  }

  claim every index in 0..old @archive_count {
    every sensor: Text? { @held(index, sensor) == (old self).held(index, sensor) }
  }

  // No sensor affects another: its records follow from its earlier ones and its own originals.
  claim every sensor: Text? {
    own = sent_by(@settings, sensor, old copies)
    if own.is_empty() {
      identical(@by_sensor.get(sensor), (old @by_sensor).get(sensor))
    } else {
      identical(
        @grouping_of(sensor),
        search.add_archive((old self).grouping_of(sensor), originals_of(@settings, sensor, own)),
      )
    }
  }

  index = @archive_count
  shares = @in_track_order(shares_of(@settings, copies))
  spec all_shares = shares
  @archive_count += 1
  for done, share in take shares {
    invariant @archive_count == index + 1 and identical(@settings, old @settings)
    invariant every each in all_shares[..done] { @held(index, each.sensor) == each.copies }
    invariant every sensor: Text? {
      identical(@by_sensor.get(sensor), (old @by_sensor).get(sensor))
        or any each in all_shares[..done] { each.sensor == sensor }
    }

    invariant every each in all_shares[..done] {
      identical(
        @grouping_of(each.sensor),
        search.add_archive(
          (old self).grouping_of(each.sensor),
          originals_of(@settings, each.sensor, each.copies),
        ),
      )
    }

    invariant every earlier in 0..index {
      every sensor: Text? { @held(earlier, sensor) == (old self).held(earlier, sensor) }
    }

    @add_share(index, share)
  }
}

spec fn lists_all(lines: [Int], copies: [RelayCopy]) -> Bool {
  every each in copies { lines.has(each.line) }
}

// Adds the lines of the track's copies to the list for each archive.
fn Track.add_lines(self, edit lines: [List<Int>]) {
  claim every index, listed in lines {
    listed == (old lines)[index] + @held(index).map(each => each.line)
  }

  for at, archive in @grouping.archives {
    invariant every index, listed in lines {
      listed
        == if @indexes[..at].has(index) {
          (old lines)[index] + @held(index).map(each => each.line)
        } else {
          (old lines)[index]
        }
    }

    lines[@indexes[at]].append(resends.lines(archive.originals, @resends[at]))
  }
}

// Returns the line of each copy that's held, in order, for each archive.
pub fn Tracks.lines(self) -> List<List<Int>> {
  claim result.size == @archive_count
  claim every index, listed in result {
    every line in listed {
      any _, track in @by_sensor {
        any each in track.held(index) { each.line == line }
      }
    }
  }

  claim every index, listed in result {
    every _, track in @by_sensor { lists_all(listed, track.held(index)) }
  }

  var lines = List.filled(@archive_count, List<Int>())
  for _, track in @by_sensor {
    invariant lines.size == @archive_count
    invariant every other, done in @by_sensor {
      _rest.has(other) or every index, listed in lines { lists_all(listed, done.held(index)) }
    }

    track.add_lines(edit lines)
  }

  spec unsorted = lines
  for edit listed in lines {
    invariant lines.size == unsorted.size
    invariant every index, each in lines { is_permutation(each, unsorted[index]) }

    listed.sort()
  }

  lines
}

// The copies in one archive that have no sensor.
pub data Nameless { index: Size, first_line: Int, count: Size }

// Lists the archives that have such copies, in order. With no field, no copy should have a sensor.
pub fn Tracks.nameless(self) -> List<Nameless> {
  if @settings.field is none { return [] }
  track = @by_sensor.get(none) else return []
  List.filled_by(track.indexes.size, at => {
    copies = track.grouping.archives[at].originals
    count = copies.size + track.resends[at].sum(listed => listed.size)
    Nameless { index: track.indexes[at], first_line: copies[0].line, count }
  })
}

// Returns the names that were given a window and that no copy has, in byte order.
pub fn Tracks.absent_names(self) -> List<List<u8>> {
  @settings.own_windows.keys()
    .filter(name => not (name.utf8() is some(sensor) and @by_sensor.has(sensor)))
    .sorted()
}
