// Matching each sensor on its own, with --sensor and --window-for.
import server/scenarios { CommandResult, run_command, write_file }
import ../samples { Digit }
import ./expected { cut_off, event_from, no_archive, no_sensor, original, unmatched_from }
import ./harness { Edge, delays_of, lines_of, records_in, with_tool }

table Sender | word: Str | json: Str {
  a          | "s=a"     | `"a"`
  b          | "s=b"     | `"b"`
  nameless   | "s="      | "null"
}

data Sent { archive: Digit, sender: Sender, is_on: Bool, time: Digit }

// Writes the archives 0, 1 and 2, with a blank line for each copy that isn't kept.
fn write_sent(sent: [Sent], is_kept: fn(Sent) -> Bool) {
  var archives = List<Text>.filled(3, "")
  for one in sent {
    line = "2027-01-07T08:00:0{one.time}Z on={one.is_on} {one.sender.word}"
    archives[one.archive % 3].add(if is_kept(one) { "{line}\n" } else { "\n" })
  }

  for index, contents in archives { write_file("{index}", contents) }
}

// The warnings that are due when the sensor "a" is given a window.
fn warnings_for(sent: [Sent]) -> Text {
  var warnings = ""
  for index in 0..3 {
    senders = sent.filter(one => one.archive % 3 == index).map(one => one.sender)
    first = senders.find(:nameless) else continue
    warnings.add(no_sensor("{index}:{first + 1}", senders.count(sender => sender == :nameless)))
  }

  if sent.any(one => one.sender == :a) { warnings } else { warnings + no_archive("a") }
}

fn expect_sensors_apart(sent: [Sent], window: Digit, own: Digit, more: Str) {
  with_tool(() => {
    write_sent(sent, _ => true)
    result = run_command("-w {window}s --sensor s= --window-for a={own}s 0 1 2 {more}")
    expect result.exit_code == 0 and result.stderr == warnings_for(sent)
    expect run_command("{more} 2 --window-for a={own}s 0 --sensor s= 1 -w {window}s") == result

    records = records_in(result.stdout).map(record => record.copies)
    expect records.sum(copies => copies.size) == sent.size
    expect records
      .map(copies => (copy copies[0].time, copies.map(one => (copy one.relay, one.line)).sorted()))
      .is_sorted()

    for sender in Sender.all {
      write_sent(sent, one => one.sender == sender)
      alone = run_command("-w {if sender == :a { own } else { window }}s 0 1 2 {more}")
      member = `"sensor":` + "{sender.json},"
      its_own = result.stdout.lines().filter(line => line.contains(member))
      expect lines_of(its_own.map(line => line.replace(member, ""))) == alone.stdout
    }
  })
}

test "matches of different sensors may cross, but not those of one" with scenarios {
  stdout = lines_of([
    unmatched_from("gauge-7", "gauge-7 level=3.1", [
      original("north.log", 1, "2027-01-07T08:00:00Z", 0),
    ]),
    event_from("gauge-7", "gauge-7 level=3.2", [
      original("north.log", 2, "2027-01-07T08:00:00.1Z", 0),
      original("south.log", 2, "2027-01-07T08:00:00.2Z", 100),
    ]),
    event_from("gate-2", "gate-2 open", [
      original("north.log", 3, "2027-01-07T08:00:00.15Z", 0),
      original("south.log", 1, "2027-01-07T08:00:00.16Z", 10),
    ]),
    unmatched_from("gauge-7", "gauge-7 level=3.1", [
      original("south.log", 3, "2027-01-07T08:00:00.3Z", 0),
    ]),
  ])
  with_tool(() => {
    write_file("north.log", lines_of([
      "2027-01-07T08:00:00Z gauge-7 level=3.1",
      "2027-01-07T08:00:00.1Z gauge-7 level=3.2",
      "2027-01-07T08:00:00.15Z gate-2 open",
    ]))
    write_file("south.log", lines_of([
      "2027-01-07T08:00:00.16Z gate-2 open",
      "2027-01-07T08:00:00.2Z gauge-7 level=3.2",
      "2027-01-07T08:00:00.3Z gauge-7 level=3.1",
    ]))
    result = run_command("--window 5000ms --sensor 1 north.log south.log")
    expect result == CommandResult { stdout }
  })
}

test "a key names the sensor by the first word that begins with it" with scenarios {
  stdout = lines_of([
    event_from("a7", "grid=4 id=a7 level=3", [
      original("north.log", 1, "2027-01-07T08:00:00Z", 0),
      original("south.log", 5, "2027-01-07T08:00:00.06Z", 60),
    ]),
    event_from("g2", "open\tid=g2 id=a7", [
      original("north.log", 2, "2027-01-07T08:00:00.01Z", 0),
      original("south.log", 1, "2027-01-07T08:00:00.03Z", 20),
    ]),
    event_from(none, "id= id=a7 reboot", [
      original("north.log", 3, "2027-01-07T08:00:00.02Z", 0),
      original("south.log", 4, "2027-01-07T08:00:00.05Z", 30),
    ]),
    unmatched_from(none, "link up", [original("south.log", 3, "2027-01-07T08:00:00.04Z", 0)]),
  ])
  with_tool(() => {
    write_file("north.log", lines_of([
      "2027-01-07T08:00:00Z grid=4 id=a7 level=3",
      "2027-01-07T08:00:00.01Z open\tid=g2 id=a7",
      "2027-01-07T08:00:00.02Z id= id=a7 reboot",
    ]))
    write_file("south.log", lines_of([
      "2027-01-07T08:00:00.03Z open\tid=g2 id=a7",
      "",
      "2027-01-07T08:00:00.04Z link up",
      "2027-01-07T08:00:00.05Z id= id=a7 reboot",
      "2027-01-07T08:00:00.06Z grid=4 id=a7 level=3",
    ]))
    result = run_command("--window 5000ms --sensor id= north.log south.log")
    stderr = no_sensor("north.log:3", 1) + no_sensor("south.log:3", 2)
    expect result == CommandResult { stdout, stderr }
  })
}

test "words are counted across runs of blanks, and copies with no sensor keep one order"
    with scenarios {
  stdout = lines_of([
    event_from("null", " v1 \t null ok", [
      original("north.log", 1, "2027-01-07T08:00:00Z", 0),
      original("south.log", 3, "2027-01-07T08:00:00.5Z", 500),
    ]),
    unmatched_from(none, "boot", [original("north.log", 2, "2027-01-07T08:00:00.1Z", 0)]),
    event_from(none, "sync", [
      original("north.log", 3, "2027-01-07T08:00:00.2Z", 0),
      original("south.log", 1, "2027-01-07T08:00:00.25Z", 50),
    ]),
    unmatched_from(none, "boot", [original("south.log", 2, "2027-01-07T08:00:00.4Z", 0)]),
  ])
  with_tool(() => {
    write_file("north.log", lines_of([
      "2027-01-07T08:00:00Z  v1 \t null ok",
      "2027-01-07T08:00:00.1Z boot",
      "2027-01-07T08:00:00.2Z sync",
    ]))
    write_file("south.log", lines_of([
      "2027-01-07T08:00:00.25Z sync",
      "2027-01-07T08:00:00.4Z boot",
      "2027-01-07T08:00:00.5Z  v1 \t null ok",
    ]))
    result = run_command("--window 5000ms --sensor 2 north.log south.log")
    stderr = no_sensor("north.log:2", 2) + no_sensor("south.log:1", 2)
    expect result == CommandResult { stdout, stderr }
  })
}

test "a sensor's own window may be narrower or wider" with scenarios {
  stdout = lines_of([
    unmatched_from("pump", "pump ok", [original("north.log", 1, "2027-01-07T08:00:00Z", 0)]),
    event_from("buoy", "buoy wave=2", [
      original("north.log", 2, "2027-01-07T08:00:00.5Z", 0),
      original("south.log", 4, "2027-01-07T08:00:30.5Z", 30000),
    ]),
    unmatched_from("gate", "gate open", [original("north.log", 3, "2027-01-07T08:00:00.6Z", 0)]),
    event_from("pump", "pump ok", [
      original("north.log", 4, "2027-01-07T08:00:01Z", 0),
      original("south.log", 1, "2027-01-07T08:00:01.1Z", 100),
    ]),
    unmatched_from("pump", "pump ok", [original("south.log", 2, "2027-01-07T08:00:02.1Z", 0)]),
    unmatched_from("gate", "gate open", [original("south.log", 3, "2027-01-07T08:00:05.601Z", 0)]),
  ])
  with_tool(() => {
    write_file("north.log", lines_of([
      "2027-01-07T08:00:00Z pump ok",
      "2027-01-07T08:00:00.5Z buoy wave=2",
      "2027-01-07T08:00:00.6Z gate open",
      "2027-01-07T08:00:01Z pump ok",
    ]))
    write_file("south.log", lines_of([
      "2027-01-07T08:00:01.1Z pump ok",
      "2027-01-07T08:00:02.1Z pump ok",
      "2027-01-07T08:00:05.601Z gate open",
      "2027-01-07T08:00:30.5Z buoy wave=2",
    ]))
    result = run_command(
      "--window 5000ms --sensor 1 --window-for pump=400ms --window-for buoy=30000ms north.log south.log"
    )
    expect result == CommandResult { stdout }
  })
}

test "a sensor's own window ends at its last nanosecond" with scenarios {
  row = each(Edge.all)
  arguments = "-w {each("0s", "2h")} --sensor 1 --window-for x={row.window} a b"
  with_tool(() => {
    write_file("a", "2027-01-07T08:00:00Z x")
    write_file("b", "2027-01-07T{row.edge}Z x")
    expect delays_of(arguments) == [[0.0, row.delay_ms]]
    write_file("b", "2027-01-07T{row.beyond}Z x")
    expect delays_of(arguments) == [[0.0], [0.0]]
  })
}

test "all sensors' records come out in one order" with scenarios {
  stdout = lines_of([
    event_from("b", "b x", [
      original("north.log", 2, "2027-01-07T08:00:00Z", 0),
      original("east.log", 1, "2027-01-07T08:00:00.05Z", 50),
    ]),
    event_from("id=m", "id=m x", [
      original("south.log", 1, "2027-01-07T08:00:00Z", 0),
      original("east.log", 2, "2027-01-07T08:00:01.5Z", 1500),
      original("north.log", 3, "2027-01-07T08:00:02Z", 2000),
    ]),
    event_from("z", "z x", [
      original("north.log", 1, "2027-01-07T08:00:00Z", 0),
      original("south.log", 3, "2027-01-07T08:00:00.1Z", 100),
    ]),
    unmatched_from("a", "a x", [original("south.log", 2, "2027-01-07T08:00:00Z", 0)]),
  ])
  with_tool(() => {
    write_file("south.log", lines_of([
      "2027-01-07T08:00:00Z id=m x",
      "2027-01-07T08:00:00Z a x",
      "2027-01-07T08:00:00.1Z z x",
    ]))
    write_file("north.log", lines_of([
      "2027-01-07T08:00:00Z z x",
      "2027-01-07T08:00:00Z b x",
      "2027-01-07T08:00:02Z id=m x",
    ]))
    write_file("east.log", lines_of([
      "2027-01-07T08:00:00.05Z b x",
      "2027-01-07T08:00:01.5Z id=m x",
    ]))
    result = run_command(
      "--window 1000ms --sensor 1 --window-for id=m=2000ms --window-for gauge-9=1000ms south.log north.log east.log"
    )
    stderr = no_archive("gauge-9")
    expect result == CommandResult { stdout, stderr }
  })
}

test "no sensor affects another" (sent: List<Sent>, window: Digit, own: Digit) with scenarios {
  expect_sensors_apart(sent, window, own, "")
}

test "no sensor affects another with --resend" (
  sent: List<Sent>,
  window: Digit,
  own: Digit,
  resend: Digit,
) with scenarios {
  expect_sensors_apart(sent, window, own, "--resend {resend}s")
}

test "whichever reader is faster, the warnings come by kind and then by name" with scenarios {
  names = ["é", "z", "null", "B", "a b", "3.1"].map(name => "--window-for '{name}=1s'").join(" ")
  stderr = cut_off("a:2")
    + cut_off("north:2")
    + no_sensor("a:1", 2)
    + no_sensor("north:2", 1)
    + ["B", "a b", "null", "z", "é"].map(name => no_archive(name)).join("")
  with_tool(() => {
    write_file("a", "2027-01-07T08:00:01Z x\n2027-01-07T08:00:00Z y")
    arguments = "-w 1s --sensor level= {names} {each("a empty north south", "south north empty a")}"
    expected = run_command(arguments)
    expect expected.exit_code == 0 and expected.stderr == stderr

    result = simulate(() => run_command(arguments))
    if result.exit_code == 0 { expect result == expected }
    if result.exit_code is 1 | 2 { expect not result.stderr.contains("sensor") }
  })
}

test "a run that fails warns of no sensor" with scenarios {
  archives = each("north bad", "north missing", "north ./north")
  with_tool(() => {
    expect run_command("-w 1s --sensor id= --window-for a=1s {archives}")
      == run_command("-w 1s {archives}")
  })
}
