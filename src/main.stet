// relay-dedup --window TIME [--resend TIME] [--sensor FIELD [--window-for NAME=TIME]...] ARCHIVE...
//
// Groups the copies in relay archives into events, and prints one line of JSON for each.
import cli
import io
import system
import ./command_line { Options, settings_from }
import ./duplicates
import ./matcher { Matcher }
import ./readers
import ./report
import ./splitting
import ./tracks { Tracks }

const exit_bad_line: u8 = 1
const exit_bad_argument: u8 = 2  // cli exits with the same code for a wrong command line.
const exit_output_lost: u8 = 3

const may_be_cut_off = "the last line has no ending, and may be cut off"

fn main() -> u8 {
  // The records are those for the settings on the command line, to the nanosecond.
  claim before report.print(tracks, _) {
    any cli.read<Options>(_, _, _, _, _) returned given {
      tracks.settings.window == given.window.micros() * 1000
        and any settings_from(options) returned settings {
          identical(options, given) and identical(tracks.settings, settings)
        }
    }
  }

  // No two of a sensor's records could be one, leaving aside those of late resends.
  claim before report.print(tracks, _) {
    every _, track in tracks.by_sensor { splitting.has_no_split(track.grouping) }
  }

  // They have every copy that a reader parsed, whatever happened on the way to the matcher.
  claim before report.print(tracks, _) {
    last readers.read_all returned reads and every receipt in reads.receipts {
      tracks.lines().get(receipt.index) is some(matched) and matched == receipt.lines
    }
  }

  // Records are printed only if no reader failed, at most once, and in no other way.
  claim before report.print(_, _) {
    last readers.read_all returned reads and reads.failures.is_empty()
  }

  claim report.print.calls.size <= 1
  claim never uses Stdout except [report.print, cli.read, cli.report]

  // It reports success only once all of them are printed.
  claim if cli.read<Options> returned _ { (result == 0) == (report.print returned _) }

  options = cli.read<Options>("relay-dedup") catch e { return cli.report(e) }
  settings = settings_from(options) catch e { return complain(exit_bad_argument, e.message) }

  // The order of the archives can decide between possible matches, so it's always by name.
  files = options.archives.sorted_by(file => file.text())
  relays: List<Text> = files.map(file => file.text())
  duplicate = duplicates.find(files)
  if duplicate is :found(first, second) {
    return complain(exit_bad_argument, "{first} and {second} are the same archive")
  }

  var matcher = Matcher.new(settings)
  outcomes = readers.read_all(files.map(file => file.path()), delivery => matcher.receive(delivery))
  if outcomes.failures.map(failure => report_failure(failure, relays)).max() is some(exit_code) {
    return exit_code
  }

  // A failed lookup is usually reported by that archive's reader, along with the other failures.
  if duplicate is :unknown(e) { return complain(exit_bad_argument, e.unquoted()) }

  if not matcher.has_matched(outcomes.receipts) {
    panic("copies went missing between a reader and the matcher")
  }

  for receipt in outcomes.receipts { warn_if_unended(receipt, relays) }
  warn_of_sensors(matcher.tracks, relays)
  report.print(matcher.tracks, relays) catch e {
    return complain(exit_output_lost, "the output is incomplete: {e.unquoted()}")
  }

  0
}

fn report_failure(failure: readers.Failure, relays: [Text]) -> u8 {
  claim result == if failure.cause is :unreadable(_) { 2 } else { 1 }

  match failure.cause {
    :unreadable(e) => complain(exit_bad_argument, e.unquoted())
    :bad_line(bad, is_unended) => {
      message = "{relays[failure.index]}:{bad.line}: {bad.problem.message}"
      complain(exit_bad_line, if is_unended { "{message} ({may_be_cut_off})" } else { message })
    }
  }
}

fn warn_if_unended(receipt: readers.Receipt, relays: [Text]) {
  line = receipt.unended_line else return
  warn("{relays[receipt.index]}:{line}: {may_be_cut_off}")
}

// Either of these may mean that a key or a name was mistyped.
fn warn_of_sensors(tracks: Tracks, relays: [Text]) {
  for each in tracks.nameless() {
    place = "{relays[each.index]}:{each.first_line}"
    warn("{place}: the body names no sensor ({each.count} in this archive)")
  }

  for name in tracks.absent_names() {
    warn("no archive has the sensor {system.decode_file_name(name)}")
  }
}

fn complain(exit_code: u8, message: Str) -> u8 {
  io.report(exit_code, "relay-dedup: {system.unquoted_line(message)}")
}

fn warn(message: Str) { Log.line(system.unquoted_line("relay-dedup: {message}")) }
