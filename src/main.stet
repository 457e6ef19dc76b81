// relay-dedup --window TIME [--resend TIME] [--sensor FIELD [--window-for NAME=TIME]...] ARCHIVE...
//
// Groups the copies in relay archives into events, and prints one line of JSON for each.
import cli
import io
import system
import ./grouping { Window }
import ./matcher { Matcher }
import ./readers
import ./report
import ./sensors { Field, Settings }
import ./splitting
import ./tracks { Tracks }

const exit_bad_line: u8 = 1
const exit_bad_argument: u8 = 2  // cli exits with the same code for a wrong command line.
const exit_output_lost: u8 = 3

const may_be_cut_off = "the last line has no ending, and may be cut off"

type WindowOption = Duration where it >= 0s
type Archives = List<cli.File> where it.size > 0

// Groups the copies in relay archives into events, and prints one line of JSON for each.
// Each line of an archive is an RFC 3339 relay time, a space and a body.
data Options {
  window: WindowOption,   // how far apart the copies of an event can be, such as 5s or 250ms
  resend: WindowOption?,  // take a repeat that comes this soon in one archive for a resend
  // match each sensor on its own, named by a word's number or a key such as id=
  sensor: cli.AnyText?,
  window_for: List<cli.AnyText>,  // give one sensor its own window
  archives: Archives,             // one for each relay
}

Options is cli.Cli {
  window as "-w --window TIME",
  resend as "--resend TIME",
  sensor as "--sensor FIELD",
  window_for as "--window-for NAME=TIME",
  archives as "ARCHIVE"
}

// A sensor's TIME goes through the same parser as --window's, so that they accept the same.
data LoneWindow is cli.Cli { window: WindowOption }

data WrongOption { message: Text }

// An argument escapes any bytes that aren't UTF-8, and some characters too, which a body doesn't.
fn as_typed(argument: Str) -> List<u8> { system.raw_name_bytes(argument) }

fn parse_field(text: Str) -> Field {
  Field.parse(as_typed(text)) else fail WrongOption {
    message: "--sensor has to be a word's number, from 1, or a key with no spaces, such as id=",
  }
}

fn in_nanos(window: WindowOption) -> Window { i128(window.micros()) * 1000 }

// Splits NAME=TIME.
fn parse_own_window(text: Str) -> (Str, Window) {
  (name, some(time)) = text.cut_last('=')
    else fail WrongOption { message: "--window-for {text}: TIME is missing from NAME=TIME" }

  if name.is_empty() {
    fail WrongOption { message: "--window-for {text}: NAME is empty" }
  }

  parsed = cli.parse<LoneWindow>("relay-dedup", ["--window={time}"]) catch _ {
    fail WrongOption {
      message: "--window-for {text}: TIME has to be a length of time, such as 250ms, from 0s up",
    }
  }

  (name, in_nanos(parsed.window))
}

fn settings_from(options: Options) -> Settings {
  claim if succeeds { result.window == options.window.micros() * 1000 }
  claim if succeeds {
    if options.resend is some(given) {
      result.resend is some(limit) and limit == given.micros() * 1000
    } else {
      result.resend is none
    }
  }

  claim if succeeds { (result.field is none) == (options.sensor is none) }
  claim if succeeds { result.own_windows.size == options.window_for.size }

  var settings = Settings { window: in_nanos(options.window) }
  if options.resend is some(given) { settings.resend = in_nanos(given) }
  if options.sensor is some(field) {
    settings.field = parse_field(field.text())
  } else if not options.window_for.is_empty() {
    fail WrongOption { message: "--window-for needs --sensor" }
  }

  for argument in options.window_for {
    text = argument.text()
    (name, window) = parse_own_window(text)
    if settings.own_windows.put(as_typed(name), window) is not none {
      fail WrongOption { message: "--window-for names the sensor {name} twice" }
    }
  }

  settings
}

fn complain(exit_code: u8, message: Str) -> u8 {
  io.report(exit_code, "relay-dedup: {system.unquoted_line(message)}")
}

// Whether one file is named twice. Its copies would all match themselves.
type Repeat = absent | found(first: Text, second: Text) | unknown(io.Error)

fn find_repeat(files: [cli.File]) -> Repeat {
  var names = Map<(Int, Int), Text>(), repeat = Repeat.absent
  for file in files {
    looked_up = io.stat(file.path()) catch e {
      repeat = :unknown(e)
      continue
    }

    stat = looked_up else continue  // Its reader will report that it's missing.
    identity = (stat.device, stat.inode)
    if names.get(identity) is some(first) { return :found(first, file.text()) }
    names[identity] = file.text()
  }

  repeat
}

fn report_failure(failure: readers.Failure, relays: [Text]) -> u8 {
  claim result == if failure.cause is :unreadable(_) { 2 } else { 1 }

  match failure.cause {
    :unreadable(e) => complain(exit_bad_argument, e.unquoted())
    :bad_line(bad, is_unended) => {
      message = "{relays[failure.index]}:{bad.line}: {bad.problem.message}"
      complain(exit_bad_line, if is_unended { "{message} ({may_be_cut_off})" } else { message })
    }
  }
}

fn warn_if_unended(receipt: readers.Receipt, relays: [Text]) {
  line = receipt.unended_line else return
  warn("{relays[receipt.index]}:{line}: {may_be_cut_off}")
}

fn warn(message: Str) { Log.line(system.unquoted_line("relay-dedup: {message}")) }

// Either of these may mean that a key or a name was mistyped.
fn warn_of_sensors(tracks: Tracks, relays: [Text]) {
  for each in tracks.nameless() {
    place = "{relays[each.index]}:{each.first_line}"
    warn("{place}: the body names no sensor ({each.count} in this archive)")
  }

  for name in tracks.absent_names() {
    warn("no archive has the sensor {system.decode_file_name(name)}")
  }
}

fn main() -> u8 {
  // The records are those for the settings on the command line, to the nanosecond.
  claim before report.print(tracks, _) {
    any cli.read<Options>(_, _, _, _, _) returned given {
      tracks.settings.window == given.window.micros() * 1000
        and any settings_from(options) returned settings {
          identical(options, given) and identical(tracks.settings, settings)
        }
    }
  }

  // No two of a sensor's records could be one, leaving aside those of late resends.
  claim before report.print(tracks, _) {
    every _, track in tracks.by_sensor { splitting.has_no_split(track.grouping) }
  }

  // They have every copy that a reader parsed, whatever happened on the way to the matcher.
  claim before report.print(tracks, _) {
    last readers.read_all returned reads and every receipt in reads.receipts {
      tracks.lines().get(receipt.index) is some(matched) and matched == receipt.lines
    }
  }

  // Records are printed only if no reader failed, at most once, and in no other way.
  claim before report.print(_, _) {
    last readers.read_all returned reads and reads.failures.is_empty()
  }

  claim report.print.calls.size <= 1
  claim never uses Stdout except [report.print, cli.read, cli.report]

  // It reports success only once all of them are printed.
  claim if cli.read<Options> returned _ { (result == 0) == (report.print returned _) }

  options = cli.read<Options>("relay-dedup") catch e { return cli.report(e) }
  settings = settings_from(options) catch e { return complain(exit_bad_argument, e.message) }

  // The order of the archives can decide between possible matches, so it's always by name.
  files = options.archives.sorted_by(file => file.text())
  relays: List<Text> = files.map(file => file.text())
  repeat = find_repeat(files)
  if repeat is :found(first, second) {
    return complain(exit_bad_argument, "{first} and {second} are the same archive")
  }

  var matcher = Matcher.new(settings)
  outcomes = readers.read_all(files.map(file => file.path()), delivery => matcher.receive(delivery))
  if outcomes.failures.map(failure => report_failure(failure, relays)).max() is some(exit_code) {
    return exit_code
  }

  // A failed lookup is usually reported by that archive's reader, along with the other failures.
  if repeat is :unknown(e) { return complain(exit_bad_argument, e.unquoted()) }

  if not matcher.has_matched(outcomes.receipts) {
    panic("copies went missing between a reader and the matcher")
  }

  for receipt in outcomes.receipts { warn_if_unended(receipt, relays) }
  warn_of_sensors(matcher.tracks, relays)
  report.print(matcher.tracks, relays) catch e {
    return complain(exit_output_lost, "the output is incomplete: {e.unquoted()}")
  }

  0
}
