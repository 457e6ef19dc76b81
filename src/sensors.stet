// Says which sensor sent a copy, and which window that sensor has. Wherever a sensor's name is
// optional, none is the one nameless sensor.
import ./grouping { Window }

const separators = ascii_set(" \t")

// Where a body names its sensor. A word's `number` counts from 1, and a key includes its `=`.
pub type Field = word(number: Size) | key(List<u8>)

// Returns none unless the text is a whole number from 1, or a key such as `id=`.
pub fn Field.parse(text: [u8]) -> Field? {
  // No body has as many words as a number that's too large for a Size.
  if text.parse_size_clamped() is some(number) and number >= 1 { return :word(number) }

  is_key = text.size >= 2 and text.ends_with("=") and text.find_in(separators) is none
  if is_key { :key(copy text) } else { none }
}

fn Field.find(self, body: Str) -> Str? {
  var start = body.skip(0, separators), count = 0
  while start < body.size {
    rest = body[start..]
    word = rest[..rest.find_in(separators) else rest.size]
    count += 1
    match self {
      :word(number) => if count == number { return word }
      :key(key) => if word.starts_with(key) {
        return if word.size > key.size { word[key.size..] } else { none }
      }
    }

    start = body.skip(start + word.size, separators)
  }

  none
}

// With no `field`, every copy is the nameless sensor's. The names in `own_windows` are bytes, since
// those on a command line needn't be UTF-8. With no `resend`, every copy is an original.
pub data Settings {
  window: Window,
  field: Field? = none,
  own_windows: Map<List<u8>, Window> = Map(),
  resend: Window? = none,
}

pub fn Settings.sensor_of(self, body: Str) -> Str? {
  claim if @field is none { result is none }

  (try @field).find(body)
}

pub fn Settings.window_of(self, sensor: Str?) -> Window {
  claim if sensor is some(name) and @own_windows.get(name.bytes) is some(own) {
    result == own
  } else {
    result == @window
  }

  name = sensor else return @window
  @own_windows.get(name.bytes) else @window
}

// Returns how long after its original a resend can come. Any later than the window, and the two
// couldn't be in one record.
pub fn Settings.resend_limit(self, sensor: Str?) -> Window? {
  claim (result is none) == (@resend is none)
  claim if @resend is some(given) { result == some(min(given, @window_of(sensor))) }

  min(try @resend, @window_of(sensor))
}
