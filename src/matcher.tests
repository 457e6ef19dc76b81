// These tests run the readers and the matcher together, on a simulated disk.
import sim
import system { FakeDisk }
import ./archive
import ./readers { Failure }
import ./rulebook { Sighting }
import ./samples { Digit, Drawn, deal, in_archive_format, sightings_in }
import ./sensors { Field }

// Each sensor's records.
type Records = List<List<List<Sighting>>>

fn records_of(tracks: Tracks) -> Records { tracks.by_sensor.map((_, track) => sightings_in(track)) }

// The matcher's records, published after each change so that `always` can read them.
shared port Published = Board { post, records }

type Board { posted: Records = [] }

fn Board.post(edit self, take records: Records) { @posted = records }
fn Board.records(self) -> Records { @posted }

with Published = Board {}, Fs, Disk, FileInfo, FileControl = FakeDisk.new()

fn nothing_crosses() -> Bool {
  not Published.records().any(each => rulebook.has_crossing(each))
}

// Every order of tasks and every fault has to give what one reader would, up to the first archive
// that failed.
fn expect_same_as_one_reader(settings: Settings, archives: [Text]) {
  var paths = List<Path>()
  for index, words in archives {
    Fs.files["relay{index}"] = in_archive_format(words).into_bytes()
    paths.push("./relay{index}")
  }

  var matcher = Matcher.new(settings)
  outcomes = always(nothing_crosses, () => simulate(() => {
    readers.read_all(paths, delivery => {
      matcher.receive(delivery)
      Published.post(records_of(matcher.tracks))
    })
  }))

  failures = outcomes.failures
  matched = matcher.tracks.archive_count
  expect matched + matcher.early.size + failures.size == archives.size
  expect failures.is_empty() == (matched == archives.size)
  expect outcomes.receipts.count(receipt => matcher.has_matched([receipt])) == matched
  if not sim.had_generated_fault() { expect failures.is_empty() }

  var expected = Tracks.new(settings)
  for words in archives[..matched] {
    expected.add_archive(archive.parse(in_archive_format(words)))
  }

  expect records_of(matcher.tracks) == records_of(expected)
}

const second = 1_000_000_000

test "readers that race over conflicting archives never cause a crossing" {
  expect_same_as_one_reader(Settings { window: 4 * second }, [
    "a@0 b@1 c@2 a@3", "b@3 a@4 c@5", "c@6 a@7 b@5", "a@8 b@2",
  ])
}

test "readers that race over any archives never cause a crossing" (
  drawn: List<Drawn>,
  window: Digit,
) {
  expect_same_as_one_reader(Settings { window: window * second }, deal(drawn, 3))
}

test "readers that race over several sensors never cause a crossing" (
  drawn: List<Drawn>,
  window: Digit,
) {
  archives = deal(drawn, 3).map(words => words.replace("a@", "s=a@"))
  expect_same_as_one_reader(
    Settings { window: window * second, field: Field.parse("s=") },
    archives,
  )
}

test "readers that race over archives with resends never cause a crossing" {
  expect_same_as_one_reader(Settings { window: 4 * second, resend: 2 * second }, [
    "a@0 a@1 b@1 c@2 c@2 a@3",
    "b@3 b@5 a@4 c@5",
    "c@6 a@7 a@8 b@5",
  ])
}

test "an archive waits for those before it" {
  var matcher = Matcher.new(Settings { window: 5 })
  for (index, matched) in [(2, 0), (0, 1), (1, 3)] {
    matcher.receive(Delivery { index, copies: Frozen.of(samples.copies_of("a@{index}")) })
    expect matcher.tracks.archive_count == matched
  }

  expect matcher.tracks.by_sensor[none].grouping.archives.map(each => each.originals[0].time)
    == [0, 1, 2]
}

// What can happen to a delivery on its way.
type Mishap = dropped | cut(keep: Digit) | skipped(at: Digit) | overwritten(at: Digit)

test "copies that go missing before they're matched are noticed" (mishap: Mishap) {
  Fs.files["relay"] = in_archive_format("a@0 b@0 ".repeat(6)).into_bytes()
  field = each(none, some(Field.word(1)))
  var matcher = Matcher.new(Settings { window: 5, field, resend: each(none, some(5)) })
  outcomes = readers.read_all(["./relay"], delivery => {
    var copies = copy delivery.copies.value
    match mishap {
      :dropped => return
      :cut(keep) => copies.truncate(keep)
      :skipped(at) => _ = copies.remove(at)
      :overwritten(at) => copies[at] = copies[at + 1]
    }

    matcher.receive(Delivery { index: delivery.index, copies: Frozen.of(copies) })
  })

  expect outcomes.receipts.map(receipt => matcher.has_matched([receipt])) == [false]
}
