// Spells what the command should print, byte for byte. It uses no JSON library, so that it can't
// share a mistake with the program.

pub fn event(body: Str, copies: [Text]) -> Text { record("event", [], body, copies) }
pub fn unmatched(body: Str, copies: [Text]) -> Text { record("unmatched", [], body, copies) }

// These two are for a run with --sensor, where none is the nameless sensor.
pub fn event_from(sensor: Str?, body: Str, copies: [Text]) -> Text {
  record("event", [sensor_field(sensor)], body, copies)
}

pub fn unmatched_from(sensor: Str?, body: Str, copies: [Text]) -> Text {
  record("unmatched", [sensor_field(sensor)], body, copies)
}

pub fn original(relay: Str, line: Int, time: Str, delay_ms: F64) -> Text {
  object(copy_fields(relay, line, time, delay_ms))
}

pub fn resent(relay: Str, line: Int, time: Str, delay_ms: F64) -> Text {
  object(copy_fields(relay, line, time, delay_ms) + [field("resend", "true")])
}

pub fn cut_off(place: Str) -> Text {
  "relay-dedup: {place}: the last line has no ending, and may be cut off\n"
}

pub fn no_sensor(place: Str, count: Int) -> Text {
  "relay-dedup: {place}: the body names no sensor ({count} in this archive)\n"
}

pub fn no_archive(name: Str) -> Text { "relay-dedup: no archive has the sensor {name}\n" }

fn record(kind: Str, after_kind: [Text], body: Str, copies: [Text]) -> Text {
  listed = field("copies", "[{copies.join(",")}]")
  object([field("kind", quoted(kind))] + after_kind + [field("body", quoted(body)), listed])
}

fn sensor_field(sensor: Str?) -> Text {
  field("sensor", sensor.map(name => quoted(name)) else "null")
}

fn copy_fields(relay: Str, line: Int, time: Str, delay_ms: F64) -> List<Text> {
  [
    field("relay", quoted(relay)),
    field("line", "{line}"),
    field("time", quoted(time)),
    field("delay_ms", "{delay_ms}"),
  ]
}

fn object(fields: [Text]) -> Text { "\{{fields.join(",")}}" }
fn field(name: Str, value: Str) -> Text { "{quoted(name)}:{value}" }

fn quoted(text: Str) -> Text {
  `"` + text.replace(`\`, `\\`).replace(`"`, `\"`).replace("\t", `\t`) + `"`
}
