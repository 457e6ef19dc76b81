// The tests in this folder run the real main on a simulated machine. These helpers give it
// archives, and read back what it prints.
import json { Json }
import server/scenarios { run_command, write_file }
import ../main
import ../rulebook { Sighting }
import ../samples { copies_of, in_archive_format }

pub const north = """
  2027-01-07T08:00:00Z gauge-7 level=3.1
  2027-01-07T08:00:02Z gate-2 open
  """

pub const south = "2027-01-07T09:00:00.25+01:00 gauge-7 level=3.1\n"

// Runs the scene on a machine that has the command and these four archives.
pub fn with_tool(scene: fn()) {
  files: List<(Str, [u8])> = [
    ("north", north),
    ("south", south),
    ("empty", ""),
    ("bad", "\nnoon a\n"),
  ]
  scenarios.run(main.main, autostart: false, files: files, scene)
}

// `edge` is the last time that's within the window of 08:00:00, and `beyond` is a nanosecond later.
pub table Edge | window: Str | edge: Str         | beyond: Str          | delay_ms: F64 {
  zero         | "0s"        | "08:00:00"        | "08:00:00.000000001" | 0.0
  least        | "1us"       | "08:00:00.000001" | "08:00:00.000001001" | 0.001
  usual        | "250ms"     | "08:00:00.25"     | "08:00:00.250000001" | 250.0
  fraction     | "1.000001s" | "08:00:01.000001" | "08:00:01.000001001" | 1000.001
  long         | "1h30m"     | "09:30:00"        | "09:30:00.000000001" | 5_400_000.0
}

pub fn lines_of(lines: [Text]) -> Text { lines.map(line => "{line}\n").join("") }

pub fn stamp_at(ms: Int) -> Text {
  minute = "{(8 + ms / 3_600_000).zero_pad(2)}:{(ms / 60_000 % 60).zero_pad(2)}"
  "2027-01-07T{minute}:{(ms / 1000 % 60).zero_pad(2)}.{(ms % 1000).zero_pad(3)}Z"
}

// Writes archives that are in the form that `copies_of` reads, and names them by their indexes.
pub fn write_archives(archives: [Text]) {
  for index, words in archives { write_file("{index}", in_archive_format(words)) }
}

pub data PrintedCopy { relay: Text, line: Int, time: Text, delay_ms: F64, resend: Bool? }
pub data PrintedRecord is Json { kind: Text, body: Text, copies: List<PrintedCopy> }

pub fn records_in(stdout: Str) -> List<PrintedRecord> {
  stdout.lines().map(line => json.decode<PrintedRecord>(line))
}

pub fn delays_of(arguments: Str) -> List<List<F64>> {
  records_in(run_command(arguments).stdout).map(record => record.copies.map(each => each.delay_ms))
}

// Checks that a printed record is true to the archives, which are named by their indexes.
pub fn checked_record(record: PrintedRecord, archives: [Text]) -> List<Sighting> {
  relays = Set.of(record.copies.map(each => copy each.relay))
  expect record.kind == if relays.size == 1 { "unmatched" } else { "event" }

  var sightings = List<Sighting>()
  for printed in record.copies {
    archive = printed.relay.to_int() else panic("a relay's name is its index")
    original = copies_of(archives[archive])[printed.line - 1]
    sightings.push(Sighting {
      archive,
      line: printed.line,
      time: original.time,
      body: original.body,
    })

    expect in_archive_format(archives[archive]).lines()[printed.line - 1]
      == "{printed.time} {record.body}"
    expect printed.delay_ms == F64(Int(original.time - sightings[0].time) * 1000)
    expect printed.delay_ms >= 0
  }

  sightings
}
