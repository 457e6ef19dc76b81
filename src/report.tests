import system { FakeStdout }
import ./grouping { Window }
import ./samples { copies_of }
import ./sensors { Field, Settings }

with Stdout = FakeStdout {}

fn printed_for(north: Str, south: Str, field: Field? = none, resend: Window? = none) -> List<Text> {
  var tracks = Tracks.new(Settings { window: 5_000_000, field, resend })
  for words in [north, south] { tracks.add_archive(copies_of(words)) }
  print(tracks, ["north", "south"])
  Stdout.out.utf8_lossy().lines().map(line => Text(line))
}

test "an event lists its relays, fastest first, with their delays" {
  expect printed_for("a@2500001", "a@0") == [
    `{"kind":"event","body":"a","copies":[{"relay":"south","line":1,"time":"0","delay_ms":0},`
      + `{"relay":"north","line":1,"time":"2500001","delay_ms":2.500001}]}`,
  ]
}

test "an unmatched copy has a record of its own, and its body is escaped" {
  expect printed_for("", `"a"@7`) == [
    `{"kind":"unmatched","body":"\"a\"",`
      + `"copies":[{"relay":"south","line":1,"time":"7","delay_ms":0}]}`,
  ]
}

test "records come in order of their earliest time, and ties by archive and line" {
  lines = printed_for("d@5 c@5 a@9", "e@5 a@1 b@2", each(none, some(Field.word(1))))
  expect lines.map(line => json.decode<Line>(line).body) == ["a", "b", "d", "c", "e"]
}

test "copies with equal delays are in order of name" {
  expect json.decode<Line>(printed_for("a@7", "a@7")[0]).copies.map(each => each.relay)
    == ["north", "south"]
}

test "a resend is marked, and one relay's copies make no event" {
  expect printed_for("a@0 a@1000000", "", resend: 1_000_000) == [
    `{"kind":"unmatched","body":"a","copies":[{"relay":"north","line":1,"time":"0","delay_ms":0},`
      + `{"relay":"north","line":2,"time":"1000000","delay_ms":1,"resend":true}]}`,
  ]
}

test "resends go among the other copies by delay, then name, then line" {
  line = json.decode<Line>(printed_for("a@1 a@3 a@2 a@2", "a@0 a@2 a@1", resend: 2)[0])
  expect line.kind == :event
  expect line.copies.map(each => "{each.relay}:{each.line}").join(" ")
    == "south:1 north:1 south:3 north:3 north:4 south:2 north:2"
}

test "a record of late resends goes by its earliest time, and then by its first line" {
  north = "a@4000000 b@6000000 a@7000000 c@6000000 a@6000000 d@6500000"
  expect printed_for(north, "a@0", Field.word(1), resend: 3_000_000)
      .map(line => json.decode<Line>(line).copies.map(each => each.line))
    == [[1, 1], [2], [5, 3], [4], [6]]
}
