import ./rulebook
import ./samples { Digit }

fn sensor_in(field: Str, body: Str) -> Text? {
  settings = Settings {
    window: 0,
    field: Field.parse(field) else panic("a sample's field is good"),
  }

  Text(try settings.sensor_of(body))
}

test "a field is a whole number from 1, or a key" {
  expect Field.parse(each("12", "012")) == :word(12)
  key = each("id=", "==", "a=b=", "1=", "-é=")
  expect Field.parse(key) == :key(copy key.bytes)
  expect Field.parse(
    each("", "0", "00", "-1", "+1", "1.0", " 1", "id", "=", "id=a", "a b=", "\ta=")
  ) is none
}

test sensor_in {
  "1", "gauge-7 level=3"      => some("gauge-7")
  "2", " \t v1 \t null ok"    => some("null")
  "2", "boot \t"              => none
  "1", " "                    => none
  "1", "a\rb\u{c}c\u{a0}d e"  => some("a\rb\u{c}c\u{a0}d")
  "99999999999999999999", "a" => none
  "id=", "grid=4 id=a7 id=b"  => some("a7")
  "id=", "open\tid=é=2"       => some("é=2")
  "id=", "id= id=a7"          => none
  "id=", "ID=a id"            => none
}

table Piece | text: Str {
  space     | " "
  tab       | "\t"
  cr        | "\r"
  key       | "k="
  letter    | "é"
}

test "any body has the sensor that the rulebook gives it" (pieces: List<Piece>, number: Digit) {
  body = pieces.map(piece => piece.text).join("")
  field = each("k=", "ék=", "{1 + number % 4}")
  expect sensor_in(field, body) == rulebook.sensor_of(field, body)
}

test "a sensor has its own window if it was given one, and otherwise the common one" {
  settings = Settings { window: 5, own_windows: Map.of_pairs([(copy "pump".bytes, 1)]) }
  expect settings.window_of("pump") == 1
  expect settings.window_of(each("Pump", "pumps", "null")) == 5 and settings.window_of(none) == 5
}
