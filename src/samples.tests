// Helpers that the tests of several modules share.
import ./archive { RelayCopy }
import ./grouping { Grouping, Joining, Window }
import ./rulebook { Sighting }
import ./tracks { Track }

// Builds an archive from words such as "a@3", which is the body "a" at time 3.
pub fn copies_of(words: Str) -> List<RelayCopy> {
  var copies = List<RelayCopy>()
  for word in words.words() {
    (body, some(stamp)) = word.cut('@') else panic("a sample needs a time")
    time = stamp.to_int() else panic("a sample's time is a number")
    copies.push(RelayCopy { line: copies.size + 1, time, stamp, body })
  }

  copies
}

// Returns a relay's archive, in the form that `copies_of` reads, of events that have these bodies
// and were sent one unit of time apart.
pub fn relayed(bodies: [Int], delay: Int, is_carried: fn(Size) -> Bool) -> Text {
  var words = ""
  for event, body in bodies {
    if is_carried(event) { words.add("{body}@{event + delay} ") }
  }

  words
}

// Returns the grouping of just one archive.
pub fn grouping_of(window: Window, take originals: List<RelayCopy>) -> Grouping {
  Joining.new(Grouping.new(window), originals).finish()
}

// Returns the second archive, about to be matched with the first.
pub fn joining_of(
  window: Window,
  take first: List<RelayCopy>,
  take second: List<RelayCopy>,
) -> Joining {
  Joining.new(grouping_of(window, first), second)
}

// Returns the copies in each record.
pub fn sightings(grouping: Grouping) -> List<List<Sighting>> {
  var records = List.filled(grouping.records.size, List<Sighting>())
  for index, archive in grouping.archives {
    for at, each in archive.originals {
      sighting = Sighting { archive: index, line: each.line, time: each.time, body: each.body }
      records[archive.records[at]].push(sighting)
    }
  }

  records
}

// The same for one sensor, with the archives numbered as they are for all of them.
pub fn sightings_in(track: Track) -> List<List<Sighting>> {
  sightings(track.grouping).map(record => {
    record.map(each => Sighting { ..each, archive: track.indexes[each.archive] })
  })
}

// A generated copy. It has few bodies and times, so that they often repeat, tie and go backward.
pub data Drawn { archive: Digit, body: Body, time: Digit }
pub type Body = a | b | c
pub type Digit = Int where 0 <= it <= 9

// Deals the copies into archives, in the form that `copies_of` reads.
pub fn deal(drawn: [Drawn], archive_count: Size) -> List<Text> {
  var archives = List<Text>.filled(archive_count, "")
  for each in drawn {
    archives[each.archive % archive_count].add("{each.body.name}@{each.time} ")
  }

  archives
}

// A generated copy that may come twice more, soon after.
pub data Resent { first: Drawn, second: Gap?, third: Gap? }
pub type Gap = Int where 0 <= it <= 3

pub fn deal_resent(drawn: [Resent], archive_count: Size) -> List<Text> {
  var archives = List<Text>.filled(archive_count, "")
  for one in drawn {
    for gap in [some(0), one.second, one.third] {
      time = one.first.time + (gap else continue)
      archives[one.first.archive % archive_count].add("{one.first.body.name}@{time} ")
    }
  }

  archives
}

// Spells words like those that `copies_of` reads as an archive, with their times as seconds.
pub fn in_archive_format(words: Str) -> Text {
  copies_of(words)
    .map(each => "2027-01-07T08:00:{each.stamp.pad_start(2, '0')}Z {each.body}\n")
    .join("")
}
