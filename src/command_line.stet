// The command line's options, and the settings that they stand for.
import cli
import system
import ./grouping { Window }
import ./sensors { Field, Settings }

pub type WindowOption = Duration where it >= 0s
pub type Archives = List<cli.File> where it.size > 0

// Groups the copies in relay archives into events, and prints one line of JSON for each.
// Each line of an archive is an RFC 3339 relay time, a space and a body.
pub data Options {
  window: WindowOption,   // how far apart the copies of an event can be, such as 5s or 250ms
  resend: WindowOption?,  // take a repeat that comes this soon in one archive for a resend
  // match each sensor on its own, named by a word's number or a key such as id=
  sensor: cli.AnyText?,
  window_for: List<cli.AnyText>,  // give one sensor its own window
  archives: Archives,             // one for each relay
}

Options is cli.Cli {
  window as "-w --window TIME",
  resend as "--resend TIME",
  sensor as "--sensor FIELD",
  window_for as "--window-for NAME=TIME",
  archives as "ARCHIVE"
}

pub data WrongOption { message: Text }

pub fn settings_from(options: Options) -> Settings {
  claim if succeeds { result.window == options.window.micros() * 1000 }
  claim if succeeds {
    if options.resend is some(given) {
      result.resend is some(limit) and limit == given.micros() * 1000
    } else {
      result.resend is none
    }
  }

  claim if succeeds { (result.field is none) == (options.sensor is none) }
  claim if succeeds { result.own_windows.size == options.window_for.size }

  var settings = Settings { window: in_nanos(options.window) }
  if options.resend is some(given) { settings.resend = in_nanos(given) }
  if options.sensor is some(field) {
    settings.field = parse_field(field.text())
  } else if not options.window_for.is_empty() {
    fail WrongOption { message: "--window-for needs --sensor" }
  }

  for argument in options.window_for {
    text = argument.text()
    (name, window) = parse_own_window(text)
    if settings.own_windows.put(as_typed(name), window) is not none {
      fail WrongOption { message: "--window-for names the sensor {name} twice" }
    }
  }

  settings
}

fn parse_field(text: Str) -> Field {
  Field.parse(as_typed(text)) else fail WrongOption {
    message: "--sensor has to be a word's number, from 1, or a key with no spaces, such as id=",
  }
}

// A sensor's TIME goes through the same parser as --window's, so that they accept the same.
data WindowArgument is cli.Cli { window: WindowOption }

// Splits NAME=TIME.
fn parse_own_window(text: Str) -> (Str, Window) {
  (name, some(time)) = text.cut_last('=')
    else fail WrongOption { message: "--window-for {text}: TIME is missing from NAME=TIME" }

  if name.is_empty() {
    fail WrongOption { message: "--window-for {text}: NAME is empty" }
  }

  parsed = cli.parse<WindowArgument>("relay-dedup", ["--window={time}"]) catch _ {
    fail WrongOption {
      message: "--window-for {text}: TIME has to be a length of time, such as 250ms, from 0s up",
    }
  }

  (name, in_nanos(parsed.window))
}

fn in_nanos(window: WindowOption) -> Window { i128(window.micros()) * 1000 }

// An argument escapes any bytes that aren't UTF-8, and some characters too, which a body doesn't.
fn as_typed(argument: Str) -> List<u8> { system.raw_name_bytes(argument) }
