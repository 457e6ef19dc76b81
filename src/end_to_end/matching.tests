// The records that are printed with no option but --window.
import json
import server/scenarios { CommandResult, run_command, write_file }
import ../rulebook
import ../samples { Digit, Drawn, deal }
import ./expected { cut_off, event, original, unmatched }
import ./harness {
  Edge, PrintedRecord, checked_record, delays_of, lines_of, records_in, stamp_at, with_tool,
  write_archives,
}

// Of 21 * `scale` events, three are alarms and the rest are heartbeats.
fn heartbeat_body(event: Int, scale: Int) -> Str {
  if [5 * scale, 10 * scale, 15 * scale].has(event) { "alarm" } else { "ok" }
}

test "the command lists each event, and each copy that's unmatched" with scenarios {
  stdout = lines_of([
    event("gauge-7 level=3.1", [
      original("north", 1, "2027-01-07T08:00:00Z", 0),
      original("south", 1, "2027-01-07T09:00:00.25+01:00", 250),
    ]),
    unmatched("gate-2 open", [original("north", 2, "2027-01-07T08:00:02Z", 0)]),
  ])
  with_tool(() => {
    expect run_command("--window 250ms north south empty")
      == CommandResult { stdout, stderr: cut_off("north:2") }
    expect not run_command("-w 249999us north south").stdout.contains(`"event"`)
    expect run_command("-w 0s empty") == CommandResult {}
  })
}

test "the window ends at its last nanosecond, whichever relay is first" with scenarios {
  row = each(Edge.all)
  (early, late) = each(("a", "b"), ("b", "a"))
  with_tool(() => {
    write_file(early, "2027-01-07T08:00:00Z x")
    write_file(late, "2027-01-07T{row.edge}Z x")
    expect delays_of("-w {row.window} a b") == [[0.0, row.delay_ms]]
    write_file(late, "2027-01-07T{row.beyond}Z x")
    expect delays_of("-w {row.window} a b") == [[0.0], [0.0]]
  })
}

test "archives are taken in the order of their whole names, byte by byte" with scenarios {
  names = ["10", "9", "A/log", "a/log", "b/log", "log"]
  with_tool(() => {
    for name in names { write_file(name, "2027-01-07T08:00:00Z x") }
    result = run_command("-w 0s {each(names.join(" "), names.reversed().join(" "))}")
    expect json.decode<PrintedRecord>(result.stdout).copies.map(each => each.relay).join(" ")
      == names.join(" ")
  })
}

test "any body is printed as it was written" (text: Text) with scenarios {
  body = "{text.replace("\n", "\r")}."
  with_tool(() => {
    write_file("a", "2027-01-07T08:00:00Z {body}\n")
    expect records_in(run_command("-w 0s a").stdout).map(record => record.body) == [body]
  })
}

test "alarms that a relay lost don't split the heartbeats, crowded or not" with scenarios {
  (scale, step_ms) = each((1, 100), (100, 1))
  var first = "", second = "", events = List<(Text, List<Text>)>()
  for event in 0..21 * scale {
    body = heartbeat_body(event, scale)
    var stamps = List<Text>()
    if event != 5 * scale {
      stamps.push(stamp_at(event * step_ms))
      first.add("{stamp_at(event * step_ms)} {body}\n")
    }

    if event != 15 * scale {
      stamps.push(stamp_at(event * step_ms + 250))
      second.add("{stamp_at(event * step_ms + 250)} {body}\n")
    }

    events.push((body, stamps))
  }

  with_tool(() => {
    write_file("north", first)
    write_file("south", second)
    result = run_command("--window 5s north south")
    expect result.exit_code == 0 and result.stderr == ""

    records = records_in(result.stdout)
    expect records.size == events.size
    expect records.map(record => (record.body, record.copies.map(each => each.time)))
      == events.sorted_by(((_, stamps)) => (stamps[0][..], -stamps.size))
  })
}

test "what's printed keeps every rule" (drawn: List<Drawn>, window: Digit) with scenarios {
  archives = deal(drawn, 4)
  with_tool(() => {
    write_archives(archives)
    result = run_command("-w {window}s 0 1 2 3")
    expect result.exit_code == 0 and result.stderr == ""
    expect run_command("-w {window}s 2 0 3 1") == result

    records = records_in(result.stdout).map(record => checked_record(record, archives))
    printed = records.flat_map(record => record.map(each => (each.archive, each.line)))
    expect printed.size == drawn.size and Set.of(printed).size == drawn.size
    expect records.all(record => rulebook.is_one_event(record, window))
    expect not rulebook.has_crossing(records)
    expect not rulebook.has_split_event(records, window)
    expect rulebook.is_in_order(records)
  })
}

test "a leap second, a zone and a tenth digit are read as times, and printed as written"
    with scenarios {
  stdout = lines_of([
    event("gate-2 open", [
      original("north.log", 1, "2026-12-31T23:59:60Z", 0),
      original("south.log", 1, "2027-01-01T01:00:00.25+01:00", 250),
    ]),
    event("gate-2 shut", [
      original("north.log", 2, "2027-01-01T00:00:02.0000000009Z", 0),
      original("south.log", 2, "2026-12-31T19:00:03-05:00", 1000),
    ]),
  ])
  with_tool(() => {
    write_file("north.log", lines_of([
      "\u{feff}2026-12-31T23:59:60Z\tgate-2 open",
      "2027-01-01T00:00:02.0000000009Z gate-2 shut",
    ]))
    write_file("south.log", lines_of([
      "2027-01-01T01:00:00.25+01:00 gate-2 open",
      "2026-12-31T19:00:03-05:00 gate-2 shut",
    ]))
    result = run_command("--window 1s north.log south.log")
    expect result == CommandResult { stdout }
  })
}

test "bodies that differ only in case or by a space don't match" with scenarios {
  stdout = lines_of([
    unmatched("gate-2 open", [original("north.log", 1, "2027-01-07T08:00:00Z", 0)]),
    unmatched("gate-2 open ", [original("south.log", 1, "2027-01-07T08:00:00.1Z", 0)]),
    unmatched("Gate-2 open", [original("south.log", 2, "2027-01-07T08:00:00.2Z", 0)]),
    event("note=\"3°C\\4\"", [
      original("north.log", 2, "2027-01-07T08:00:01Z", 0),
      original("south.log", 3, "2027-01-07T08:00:01.1Z", 100),
    ]),
  ])
  with_tool(() => {
    write_file("north.log", lines_of([
      "2027-01-07T08:00:00Z gate-2 open",
      "2027-01-07T08:00:01Z note=\"3°C\\4\"",
    ]))
    write_file("south.log", lines_of([
      "2027-01-07T08:00:00.1Z gate-2 open ",
      "2027-01-07T08:00:00.2Z Gate-2 open",
      "2027-01-07T08:00:01.1Z note=\"3°C\\4\"",
    ]))
    result = run_command("--window 5s north.log south.log")
    expect result == CommandResult { stdout }
  })
}

test "a third relay doesn't stretch the window, and may order events in a circle" with scenarios {
  stdout = lines_of([
    event("gate-2 open", [
      original("east.log", 1, "2027-01-07T08:00:00Z", 0),
      original("north.log", 1, "2027-01-07T08:00:04Z", 4000),
    ]),
    unmatched("gate-2 open", [original("south.log", 1, "2027-01-07T08:00:08Z", 0)]),
    event("a", [
      original("east.log", 2, "2027-01-07T08:00:20Z", 0),
      original("south.log", 3, "2027-01-07T08:00:23Z", 3000),
    ]),
    event("b", [
      original("east.log", 3, "2027-01-07T08:00:21Z", 0),
      original("north.log", 2, "2027-01-07T08:00:21Z", 0),
    ]),
    event("c", [
      original("north.log", 3, "2027-01-07T08:00:22Z", 0),
      original("south.log", 2, "2027-01-07T08:00:22Z", 0),
    ]),
  ])
  with_tool(() => {
    write_file("east.log", lines_of([
      "2027-01-07T08:00:00Z gate-2 open",
      "2027-01-07T08:00:20Z a",
      "2027-01-07T08:00:21Z b",
    ]))
    write_file("north.log", lines_of([
      "2027-01-07T08:00:04Z gate-2 open",
      "2027-01-07T08:00:21Z b",
      "2027-01-07T08:00:22Z c",
    ]))
    write_file("south.log", lines_of([
      "2027-01-07T08:00:08Z gate-2 open",
      "2027-01-07T08:00:22Z c",
      "2027-01-07T08:00:23Z a",
    ]))
    result = run_command("--window 5s south.log north.log east.log")
    expect result == CommandResult { stdout }
  })
}

test "the most matches win, and then the closest, even if a clock steps back" with scenarios {
  stdout = lines_of([
    event("gate-2 open", [
      original("north.log", 5, "2027-01-07T08:00:00Z", 0),
      original("south.log", 4, "2027-01-07T08:00:01Z", 1000),
    ]),
    event("ok", [
      original("north.log", 1, "2027-01-07T08:00:30Z", 0),
      original("south.log", 1, "2027-01-07T08:00:33Z", 3000),
    ]),
    event("ok", [
      original("north.log", 2, "2027-01-07T08:00:33Z", 0),
      original("south.log", 2, "2027-01-07T08:00:36Z", 3000),
    ]),
    unmatched("ping", [original("north.log", 3, "2027-01-07T08:00:50Z", 0)]),
    event("ping", [
      original("south.log", 3, "2027-01-07T08:00:52Z", 0),
      original("north.log", 4, "2027-01-07T08:00:53Z", 1000),
    ]),
  ])
  with_tool(() => {
    write_file("north.log", lines_of([
      "2027-01-07T08:00:30Z ok",
      "2027-01-07T08:00:33Z ok",
      "2027-01-07T08:00:50Z ping",
      "2027-01-07T08:00:53Z ping",
      "2027-01-07T08:00:00Z gate-2 open",
    ]))
    write_file("south.log", lines_of([
      "2027-01-07T08:00:33Z ok",
      "2027-01-07T08:00:36Z ok",
      "2027-01-07T08:00:52Z ping",
      "2027-01-07T08:00:01Z gate-2 open",
    ]))
    result = run_command("--window 5s north.log south.log")
    expect result == CommandResult { stdout }
  })
}
