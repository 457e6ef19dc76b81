// Resends that come too late for their original's record.
import server/scenarios { CommandResult, run_command, write_file }
import ./expected { event, event_from, original, resent, unmatched, unmatched_from }
import ./harness { Edge, delays_of, lines_of, stamp_at, with_tool }

// Writes an archive of one body, at these milliseconds after 08:00:00.
fn write_gate(relay: Str, times: [Int]) {
  write_file(relay, lines_of(times.map(ms => "{stamp_at(ms)} gate-2 open")))
}

test "a resend stays in its record until the window's last nanosecond" with scenarios {
  row = each(Edge.all)
  (early, late) = each(("a", "b"), ("b", "a"))
  arguments = each("-w {row.window}", "-w 2h --sensor 1 --window-for x={row.window}")
  with_tool(() => {
    write_file(early, "2027-01-07T08:00:00Z x")
    write_file(late, "2027-01-07T{row.edge}Z x\n2027-01-07T{row.edge}Z x")
    expect delays_of("{arguments} --resend 1s a b") == [[0.0, row.delay_ms, row.delay_ms]]
    write_file(late, "2027-01-07T{row.edge}Z x\n2027-01-07T{row.beyond}Z x")
    expect delays_of("{arguments} --resend 1s a b") == [[0.0, row.delay_ms], [0.0]]
  })
}

test "a late resend is marked, and is no original for the copies after it" with scenarios {
  stdout = lines_of([
    event("gate-2 open", [
      original("north", 1, stamp_at(0), 0),
      original("south", 1, stamp_at(4800), 4800),
    ]),
    unmatched("gate-2 open", [resent("south", 2, stamp_at(5200), 0)]),
    unmatched("gate-2 open", [original("south", 3, stamp_at(5400), 0)]),
  ])
  with_tool(() => {
    write_gate("north", [0])
    write_gate("south", [4800, 5200, 5400])
    expect run_command("--window 5s --resend 500ms north south") == CommandResult { stdout }
  })
}

test "a late resend doesn't take the next event's copy" with scenarios {
  stdout = lines_of([
    event("gate-2 open", [
      original("north", 1, stamp_at(0), 0),
      original("south", 1, stamp_at(4900), 4900),
    ]),
    unmatched("gate-2 open", [resent("south", 2, stamp_at(5200), 0)]),
    event("gate-2 open", [
      original("north", 2, stamp_at(10_000), 0),
      original("south", 3, stamp_at(14_900), 4900),
    ]),
  ])
  with_tool(() => {
    write_gate("north", [0, 10_000])
    write_gate("south", [4900, 5200, 14_900])
    expect run_command("--window 5s --resend 500ms north south") == CommandResult { stdout }
  })
}

test "one original's late resends share a record, with delays from the earliest" with scenarios {
  stdout = lines_of([
    event("gate-2 open", [
      original("north", 1, stamp_at(0), 0),
      original("south", 1, stamp_at(4700), 4700),
      resent("south", 2, stamp_at(5000), 5000),
    ]),
    unmatched("gate-2 open", [
      resent("south", 3, stamp_at(5001), 0),
      resent("south", 4, stamp_at(5200), 199),
    ]),
  ])
  with_tool(() => {
    write_gate("north", [0])
    write_gate("south", [4700, 5000, 5001, 5200])
    expect run_command("--window 5s --resend 500ms north south") == CommandResult { stdout }
  })
}

test "two relays' late resends make no event" with scenarios {
  stdout = lines_of([
    event("gate-2 open", [
      original("east", 1, stamp_at(0), 0),
      original("north", 1, stamp_at(4900), 4900),
      original("south", 1, stamp_at(4900), 4900),
    ]),
    unmatched("gate-2 open", [resent("north", 2, stamp_at(5200), 0)]),
    unmatched("gate-2 open", [resent("south", 2, stamp_at(5200), 0)]),
  ])
  with_tool(() => {
    write_gate("east", [0])
    for relay in ["north", "south"] { write_gate(relay, [4900, 5200]) }
    expect run_command("--window 5s --resend 500ms south north east") == CommandResult { stdout }
  })
}

test "a burst of late resends doesn't turn --resend off" with scenarios {
  stdout = lines_of([
    event("gate-2 open", [
      original("north", 1, stamp_at(0), 0),
      original("south", 1, stamp_at(4900), 4900),
    ]),
    unmatched("gate-2 open", [resent("south", 2, stamp_at(5200), 0)]),
    unmatched("gate-2 open", [
      original("north", 2, stamp_at(10_100), 0),
      resent("north", 3, stamp_at(10_400), 300),
    ]),
    unmatched("gate-2 open", [
      original("south", 3, stamp_at(15_300), 0),
      resent("south", 4, stamp_at(15_600), 300),
    ]),
    unmatched("gate-2 open", [
      original("north", 4, stamp_at(20_500), 0),
      resent("north", 5, stamp_at(20_800), 300),
    ]),
    unmatched("gate-2 open", [
      original("south", 5, stamp_at(25_700), 0),
      resent("south", 6, stamp_at(26_000), 300),
    ]),
    unmatched("gate-2 open", [
      original("north", 6, stamp_at(30_900), 0),
      resent("north", 7, stamp_at(31_200), 300),
    ]),
    unmatched("gate-2 open", [
      original("south", 7, stamp_at(36_100), 0),
      resent("south", 8, stamp_at(36_400), 300),
    ]),
    unmatched("gate-2 open", [
      original("north", 8, stamp_at(41_300), 0),
      resent("north", 9, stamp_at(41_600), 300),
    ]),
    unmatched("gate-2 open", [
      original("south", 9, stamp_at(46_500), 0),
      resent("south", 10, stamp_at(46_800), 300),
    ]),
    event("gate-2 open", [
      original("north", 10, stamp_at(3_600_000), 0),
      original("south", 11, stamp_at(3_600_100), 100),
      resent("north", 11, stamp_at(3_600_200), 200),
    ]),
    event("gate-2 open", [
      original("north", 12, stamp_at(3_660_000), 0),
      original("south", 12, stamp_at(3_660_100), 100),
      resent("north", 13, stamp_at(3_660_200), 200),
    ]),
  ])
  with_tool(() => {
    pairs = [2, 4, 6, 8].flat_map(n => [5200 * n - 300, 5200 * n])
    write_gate("north", [0] + pairs + [3_600_000, 3_600_200, 3_660_000, 3_660_200])
    other_pairs = [1, 3, 5, 7, 9].flat_map(n => [5200 * n - 300, 5200 * n])
    write_gate("south", other_pairs + [3_600_100, 3_660_100])
    expect run_command("--window 5s --resend 500ms north south") == CommandResult { stdout }
  })
}

test "a resend is late by its sensor's own window, and its record names the sensor" with scenarios {
  stdout = lines_of([
    event_from("gauge-7", "gauge-7 ok", [
      original("north.log", 1, "2027-01-07T08:00:00Z", 0),
      original("south.log", 1, "2027-01-07T08:00:00.3Z", 300),
    ]),
    event_from("gate-2", "gate-2 open", [
      original("north.log", 2, "2027-01-07T08:00:00.01Z", 0),
      original("south.log", 2, "2027-01-07T08:00:00.31Z", 300),
      resent("south.log", 4, "2027-01-07T08:00:00.51Z", 500),
    ]),
    unmatched_from("gauge-7", "gauge-7 ok", [resent("south.log", 3, "2027-01-07T08:00:00.5Z", 0)]),
    event_from("gauge-7", "gauge-7 ok", [
      original("north.log", 3, "2027-01-07T08:00:00.7Z", 0),
      original("south.log", 5, "2027-01-07T08:00:00.75Z", 50),
    ]),
  ])
  with_tool(() => {
    write_file("north.log", lines_of([
      "2027-01-07T08:00:00Z gauge-7 ok",
      "2027-01-07T08:00:00.01Z gate-2 open",
      "2027-01-07T08:00:00.7Z gauge-7 ok",
    ]))
    write_file("south.log", lines_of([
      "2027-01-07T08:00:00.3Z gauge-7 ok",
      "2027-01-07T08:00:00.31Z gate-2 open",
      "2027-01-07T08:00:00.5Z gauge-7 ok",
      "2027-01-07T08:00:00.51Z gate-2 open",
      "2027-01-07T08:00:00.75Z gauge-7 ok",
    ]))
    result = run_command(
      "--window 5s --resend 500ms --sensor 1 --window-for gauge-7=400ms north.log south.log"
    )
    expect result == CommandResult { stdout }
  })
}

test "a record of late resends goes by its earliest time, and then by its lowest line"
    with scenarios {
  stdout = lines_of([
    event_from("a", "a ok", [
      original("north.log", 1, "2027-01-07T08:00:00Z", 0),
      original("south.log", 1, "2027-01-07T08:00:04Z", 4000),
    ]),
    unmatched_from("b", "b ok", [original("south.log", 2, "2027-01-07T08:00:06Z", 0)]),
    unmatched_from("a", "a ok", [
      resent("south.log", 5, "2027-01-07T08:00:06Z", 0),
      resent("south.log", 3, "2027-01-07T08:00:07Z", 1000),
      resent("south.log", 6, "2027-01-07T08:00:09Z", 3000),
    ]),
    unmatched_from("c", "c ok", [original("south.log", 4, "2027-01-07T08:00:06Z", 0)]),
    unmatched_from("a", "a ok", [original("south.log", 7, "2027-01-07T08:00:09.001Z", 0)]),
  ])
  with_tool(() => {
    write_file("north.log", "2027-01-07T08:00:00Z a ok\n")
    write_file("south.log", lines_of([
      "2027-01-07T08:00:04Z a ok",
      "2027-01-07T08:00:06Z b ok",
      "2027-01-07T08:00:07Z a ok",
      "2027-01-07T08:00:06Z c ok",
      "2027-01-07T08:00:06Z a ok",
      "2027-01-07T08:00:09Z a ok",
      "2027-01-07T08:00:09.001Z a ok",
    ]))
    result = run_command("--window 5s --resend 60s --sensor 1 north.log south.log")
    expect result == CommandResult { stdout }
  })
}
