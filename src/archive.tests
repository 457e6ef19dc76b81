fn parse_lines(lines: [Str]) -> List<RelayCopy> { parse(lines.join("\n")) }

fn time_of(stamp: Str) -> i128 { parse_lines(["{stamp} x"])[0].time }

test "a line is a relay time and a body" {
  stamp = "1970-01-01T00:00:01.5Z"
  expect parse_lines(["{stamp}{each(" ", "\t")}gauge-7 level=3"])
    == [RelayCopy { line: 1, time: 1_500_000_000, stamp, body: "gauge-7 level=3" }]
}

test "a body keeps its own spaces" {
  expect parse_lines(["2027-01-07T08:00:00Z  a\tb "])[0].body == " a\tb "
}

test "blank lines are skipped, but counted" {
  copies = parse_lines(["", "2027-01-07T08:00:00Z a", " \t", "2027-01-07T08:00:00Z b"])
  expect copies.map(each => each.line) == [2, 4]
}

test "a byte-order mark and CR LF are no part of a copy" {
  expect parse("\u{feff}2027-01-07T08:00:00Z a\r\n\r\n") == parse("2027-01-07T08:00:00Z a")
}

test "times keep their nanoseconds, in any zone and any year" {
  expect time_of("2027-01-07T10:00:00+02:00") == time_of("2027-01-07T08:00:00Z")
  expect time_of("1969-12-31T23:59:59.999999999Z") == -1
  expect time_of("0000-01-01T00:00:00Z") == -62_167_219_200_000_000_000
  expect time_of("9999-12-31T23:59:59.999999999Z") == 253_402_300_799_999_999_999
}

test "a bad line is refused, with its number" {
  expect parse_lines([
    "",
    each("a", "2027-02-30T08:00:00Z a", "2027-01-07T08:00:00 a", " 2027 a"),
  ]) fails BadLine { line: 2, problem: :bad_time }
  expect parse_lines([each("2027-01-07T08:00:00Z", "2027-01-07T08:00:00Z ")]) fails BadLine {
    line: 1,
    problem: :no_body,
  }

  expect parse([0xff]) fails BadLine { line: 1, problem: :not_utf8 }
}

test "a damaged line is read or refused, and never panics" (position: u8, byte: u8?) {
  var line = copy "2027-01-07T08:00:00.25+01:00 é".bytes
  at = Int(position) % line.size
  if byte is some(replacement) { line[at] = replacement } else { line.truncate(at) }
  _ = parse(line) catch bad { expect bad.line == 1 or (bad.line == 2 and byte == '\n') }
}
