// Matches each sensor on its own. A track is one sensor's grouping, and is given no other's copies.
import ./archive { RelayCopy }
import ./grouping { Grouping, Window }
import ./search
import ./sensors { Settings }
import ./splitting

// The grouping has only the archives that carried the sensor, since there may be many that didn't.
// `indexes` has the index of each among all the archives.
pub type Track { pub readonly grouping: Grouping, pub readonly indexes: List<Size> = [] }
  claim @indexes.size == @grouping.archives.size
  // No event is split among the archives that are matched so far.
  claim splitting.has_no_split(@grouping)

fn Track.new(window: Window) -> Track { Track { grouping: Grouping.new(window) } }

fn Track.add(edit self, index: Size, take copies: List<RelayCopy>) {
  so_far = replace(edit @grouping, Grouping.new(@grouping.window))
  @grouping = search.add_archive(so_far, copies)
  @indexes.push(index)
}

pub type Tracks {
  pub readonly settings: Settings,
  pub readonly archive_count: Size = 0,
  pub readonly by_sensor: Map<Text?, Track> = Map(),
}

// The sensor's copies in the archive with this index.
pub spec fn Tracks.held(self, index: Size, sensor: Text?) -> [RelayCopy] {
  track = @by_sensor.get(sensor) else return []
  at = track.indexes.find(index) else return []
  track.grouping.archives[at].copies
}

pub spec fn sent_by(settings: Settings, sensor: Text?, copies: [RelayCopy]) -> [RelayCopy] {
  copies.filter(each => settings.sensor_of(each.body) == sensor)
}

pub fn Tracks.new(take settings: Settings) -> Tracks { Tracks { settings } }

// Returns each sensor's copies, in the archive's order.
fn shares_of(settings: Settings, take copies: List<RelayCopy>) -> Map<Text?, List<RelayCopy>> {
  var shares = Map<Text?, List<RelayCopy>>()
  if settings.field is none {
    // There's no need to move them one by one.
    if not copies.is_empty() { shares[none] = copies }
    return shares
  }

  for each in take copies {
    sensor: Text? = settings.sensor_of(each.body)
    shares.get_or_insert(sensor, []).push(each)
  }

  shares
}

// One sensor's copies in an archive, and the position of its track, or the end if it has none yet.
data Share { sensor: Text?, copies: List<RelayCopy>, position: Int }

// With many sensors, it's much faster to visit the tracks in the order that they have in memory.
fn Tracks.in_track_order(self, take shares: Map<Text?, List<RelayCopy>>) -> List<Share> {
  var ordered = List<Share>()
  for (sensor, copies) in take shares.into_list() {
    position = @by_sensor.position(sensor) else @by_sensor.size
    ordered.push(Share { sensor, copies, position })
  }

  ordered.sort_by_int(share => share.position)
  ordered
}

// Matches the next archive.
pub fn Tracks.add_archive(edit self, take copies: List<RelayCopy>) {
  shares = @in_track_order(shares_of(@settings, copies))
  for share in take shares {
    window = @settings.window_of(share.sensor)
    @by_sensor.get_or_insert(share.sensor, Track.new(window)).add(@archive_count, take share.copies)
  }

  @archive_count += 1
}

// Returns the line of each copy that's held, in order, for each archive.
pub fn Tracks.lines(self) -> List<List<Int>> {
  var lines = List.filled(@archive_count, List<Int>())
  for _, track in @by_sensor {
    for at, archive in track.grouping.archives {
      lines[track.indexes[at]].append(archive.copies.map(each => each.line))
    }
  }

  for edit held in lines { held.sort() }
  lines
}

// The copies in one archive that have no sensor.
pub data Nameless { index: Size, first_line: Int, count: Size }

// Lists the archives that have such copies, in order. With no field, no copy should have a sensor.
pub fn Tracks.nameless(self) -> List<Nameless> {
  if @settings.field is none { return [] }
  track = @by_sensor.get(none) else return []
  List.filled_by(track.indexes.size, at => {
    copies = track.grouping.archives[at].copies
    Nameless { index: track.indexes[at], first_line: copies[0].line, count: copies.size }
  })
}

// Returns the names that were given a window and that no copy has, in byte order.
pub fn Tracks.absent_names(self) -> List<List<u8>> {
  @settings.own_windows.keys()
    .filter(name => not (name.utf8() is some(sensor) and @by_sensor.has(sensor)))
    .sorted()
}
