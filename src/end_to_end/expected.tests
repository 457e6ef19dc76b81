// Spells what the command should print.

pub fn cut_off(place: Str) -> Text {
  "relay-dedup: {place}: the last line has no ending, and may be cut off\n"
}

pub fn no_sensor(place: Str, count: Int) -> Text {
  "relay-dedup: {place}: the body names no sensor ({count} in this archive)\n"
}

pub fn no_archive(name: Str) -> Text { "relay-dedup: no archive has the sensor {name}\n" }
