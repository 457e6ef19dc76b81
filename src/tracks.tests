import ./samples { Digit, Drawn, copies_of, deal, sightings, sightings_in }
import ./sensors { Field }

// In these samples, the body "s=a" is from the sensor "a".
fn by_key(window: Window) -> Settings { Settings { window, field: Field.parse("s=") } }

fn tracked(settings: Settings, archives: [Text]) -> Tracks {
  var tracks = Tracks.new(settings)
  for words in archives { tracks.add_archive(copies_of(words)) }
  tracks
}

fn Tracks.record_count(self) -> Int {
  @by_sensor.map((_, track) => track.grouping.records.size).sum()
}

test "matches of different sensors may cross, but not those of one, even the nameless one" {
  crossed: List<Text> = ["s=a@0 s=b@0", "s=b@0 s=a@0"]
  expect tracked(by_key(5), crossed).record_count() == 2
  expect tracked(Settings { window: 5 }, crossed).record_count() == 3
  expect tracked(by_key(5), ["a@0 b@0", "b@0 a@0"]).record_count() == 3
}

test "a track has just the archives that carried its sensor" {
  tracks = tracked(by_key(5), ["s=a@0", "", "s=b@0 x@0 s=b@1 s=a@0"])
  expect tracks.by_sensor.map((_, track) => copy track.indexes) == [[0, 2], [2], [2]]
  expect tracks.lines() == [[1], [], [1, 2, 3, 4]]
}

test "each sensor is matched as if the others weren't there" (
  drawn: List<Drawn>,
  window: Digit,
  own_window: Digit,
) {
  // The sensor "a" has one body, and the nameless one has two.
  archives = deal(drawn, 4).map(words => words.replace("a@", "s=a@"))
  own_windows = Map.of_pairs<List<u8>, Window>([(['a'], own_window)])
  tracks = tracked(Settings { ..by_key(window), own_windows }, archives)

  is_named = each(true, false)
  var alone = Grouping.new(if is_named { own_window } else { window })
  for words in archives {
    copies = copies_of(words).filter(each => (each.body == "s=a") == is_named)
    alone = search.add_archive(alone, copies)
  }

  track = tracks.by_sensor.get(if is_named { "a" } else { none })
  expect (track.map(found => sightings_in(found)) else []) == sightings(alone)
}

test "only originals are matched, and each sensor's resends are its own" {
  archives: List<Text> = ["s=a@0 s=b@1 s=a@2 s=a@2", "s=a@0 s=b@1"]
  expect tracked(by_key(5), archives).record_count() == 4
  expect tracked(Settings { window: 5, resend: 2 }, archives).record_count() == 3
  expect tracked(Settings { ..by_key(5), resend: 2 }, archives).record_count() == 2
}

test "resends are still held, and count as copies with no sensor" {
  tracks = tracked(Settings { ..by_key(5), resend: 2 }, ["s=a@0 x@0 s=a@1 x@1 x@2 y@2"])
  expect tracks.lines() == [[1, 2, 3, 4, 5, 6]]
  expect tracks.nameless() == [Nameless { index: 0, first_line: 2, count: 4 }]
}

test "a copy that's more than its sensor's window after the original is no resend" {
  settings = Settings { ..by_key(5), own_windows: Map.of_pairs([(['a'], 2)]), resend: 9 }
  expect tracked(settings, ["s=a@0 s=a@2 s=b@0 s=b@5"]).record_count() == 2
  expect tracked(settings, ["s=a@0 s=a@3 s=b@0 s=b@6"]).record_count() == 4
}
