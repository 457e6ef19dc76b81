// Which copies --resend takes for resends, and how they're listed.
import server/scenarios { CommandResult, run_command, write_file }
import ./expected {
  cut_off, event, event_from, no_sensor, original, resent, unmatched, unmatched_from,
}
import ./harness { delays_of, lines_of, with_tool }

test "a resend is listed in its original's record" with scenarios {
  stdout = lines_of([
    event("gauge-7 level=3.1", [
      original("north.log", 1, "2027-01-07T08:00:00Z", 0),
      resent("north.log", 2, "2027-01-07T08:00:00.2Z", 200),
      original("south.log", 1, "2027-01-07T08:00:00.25Z", 250),
    ]),
    event("gate-2 open", [
      original("north.log", 3, "2027-01-07T08:00:02Z", 0),
      original("south.log", 2, "2027-01-07T08:00:02.1Z", 100),
    ]),
  ])
  with_tool(() => {
    write_file("north.log", lines_of([
      "2027-01-07T08:00:00Z gauge-7 level=3.1",
      "2027-01-07T08:00:00.2Z gauge-7 level=3.1",
      "2027-01-07T08:00:02Z gate-2 open",
    ]))
    write_file("south.log", lines_of([
      "2027-01-07T08:00:00.25Z gauge-7 level=3.1",
      "2027-01-07T08:00:02.1Z gate-2 open",
    ]))
    result = run_command("--window 5s --resend 500ms north.log south.log")
    expect result == CommandResult { stdout }
  })
}

test "resends count from the original, to the last nanosecond, and make no event" with scenarios {
  stdout = lines_of([
    unmatched("gate-2 open", [
      original("north.log", 1, "2027-01-07T08:00:00Z", 0),
      resent("north.log", 3, "2027-01-07T08:00:00.3Z", 300),
      resent("north.log", 4, "2027-01-07T08:00:00.5Z", 500),
    ]),
    unmatched("gate-2 open", [
      original("north.log", 5, "2027-01-07T08:00:00.500000001Z", 0),
      resent("north.log", 6, "2027-01-07T08:00:00.9Z", 399.999999),
    ]),
  ])
  with_tool(() => {
    write_file("north.log", lines_of([
      "2027-01-07T08:00:00Z gate-2 open",
      "",
      "2027-01-07T08:00:00.3Z gate-2 open",
      "2027-01-07T08:00:00.5Z gate-2 open",
      "2027-01-07T08:00:00.500000001Z gate-2 open",
      "2027-01-07T08:00:00.9Z gate-2 open",
    ]))
    result = run_command("--window 5s --resend 500ms north.log")
    expect result == CommandResult { stdout }
  })
}

test "another body in between ends the resends" with scenarios {
  stdout = lines_of([
    event("gauge-7 level=3.1", [
      original("north.log", 1, "2027-01-07T08:00:00Z", 0),
      original("south.log", 1, "2027-01-07T08:00:00.05Z", 50),
    ]),
    event("gate-2 open", [
      original("north.log", 2, "2027-01-07T08:00:00.1Z", 0),
      original("south.log", 2, "2027-01-07T08:00:00.15Z", 50),
    ]),
    unmatched("gauge-7 level=3.1", [original("north.log", 3, "2027-01-07T08:00:00.2Z", 0)]),
  ])
  with_tool(() => {
    write_file("north.log", lines_of([
      "2027-01-07T08:00:00Z gauge-7 level=3.1",
      "2027-01-07T08:00:00.1Z gate-2 open",
      "2027-01-07T08:00:00.2Z gauge-7 level=3.1",
    ]))
    write_file("south.log", lines_of([
      "2027-01-07T08:00:00.05Z gauge-7 level=3.1",
      "2027-01-07T08:00:00.15Z gate-2 open",
    ]))
    result = run_command("--window 5s --resend 500ms north.log south.log")
    expect result == CommandResult { stdout }
  })
}

test "another sensor's body in between doesn't end the resends" with scenarios {
  stdout = lines_of([
    event_from("gauge-7", "gauge-7 level=3.1", [
      original("north.log", 1, "2027-01-07T08:00:00Z", 0),
      original("south.log", 1, "2027-01-07T08:00:00.05Z", 50),
      resent("north.log", 3, "2027-01-07T08:00:00.2Z", 200),
    ]),
    event_from("gate-2", "gate-2 open", [
      original("north.log", 2, "2027-01-07T08:00:00.1Z", 0),
      original("south.log", 2, "2027-01-07T08:00:00.15Z", 50),
    ]),
  ])
  with_tool(() => {
    write_file("north.log", lines_of([
      "2027-01-07T08:00:00Z gauge-7 level=3.1",
      "2027-01-07T08:00:00.1Z gate-2 open",
      "2027-01-07T08:00:00.2Z gauge-7 level=3.1",
    ]))
    write_file("south.log", lines_of([
      "2027-01-07T08:00:00.05Z gauge-7 level=3.1",
      "2027-01-07T08:00:00.15Z gate-2 open",
    ]))
    result = run_command("--window 5s --resend 500ms --sensor 1 north.log south.log")
    expect result == CommandResult { stdout }
  })
}

test "with a TIME of 0s, only a copy with the same time is a resend" with scenarios {
  stdout = lines_of([
    event("gate-2 open", [
      original("north.log", 1, "2027-01-07T08:00:00Z", 0),
      resent("north.log", 2, "2027-01-07T08:00:00Z", 0),
      original("south.log", 1, "2027-01-07T08:00:00Z", 0),
      resent("south.log", 2, "2027-01-07T08:00:00Z", 0),
    ]),
    unmatched("gate-2 open", [original("north.log", 3, "2027-01-07T08:00:00.001Z", 0)]),
  ])
  with_tool(() => {
    write_file("south.log", lines_of([
      "2027-01-07T08:00:00Z gate-2 open",
      "2027-01-07T08:00:00Z gate-2 open",
    ]))
    write_file("north.log", lines_of([
      "2027-01-07T08:00:00Z gate-2 open",
      "2027-01-07T08:00:00Z gate-2 open",
      "2027-01-07T08:00:00.001Z gate-2 open",
    ]))
    result = run_command("--window 5s --resend 0s south.log north.log")
    expect result == CommandResult { stdout }
  })
}

test "a copy that's earlier than the original is no resend" with scenarios {
  stdout = lines_of([
    unmatched("gate-2 open", [original("north.log", 2, "2027-01-07T08:00:00.9Z", 0)]),
    event("gate-2 open", [
      original("north.log", 1, "2027-01-07T08:00:01Z", 0),
      original("south.log", 1, "2027-01-07T08:00:01Z", 0),
    ]),
  ])
  with_tool(() => {
    write_file("north.log", lines_of([
      "2027-01-07T08:00:01Z gate-2 open",
      "2027-01-07T08:00:00.9Z gate-2 open",
    ]))
    write_file("south.log", lines_of(["2027-01-07T08:00:01Z gate-2 open"]))
    result = run_command("--window 5s --resend 500ms north.log south.log")
    expect result == CommandResult { stdout }
  })
}

test "a resend with no sensor counts in the warning" with scenarios {
  stdout = lines_of([
    unmatched_from(none, "boot", [
      original("north.log", 1, "2027-01-07T08:00:00Z", 0),
      resent("north.log", 3, "2027-01-07T08:00:00.2Z", 200),
    ]),
    event_from("7", "id=7 ok", [
      original("north.log", 2, "2027-01-07T08:00:00.1Z", 0),
      original("south.log", 1, "2027-01-07T08:00:00.15Z", 50),
      resent("south.log", 2, "2027-01-07T08:00:00.3Z", 200),
    ]),
  ])
  with_tool(() => {
    write_file("north.log", lines_of([
      "2027-01-07T08:00:00Z boot",
      "2027-01-07T08:00:00.1Z id=7 ok",
      "2027-01-07T08:00:00.2Z boot",
    ]))
    write_file("south.log", lines_of([
      "2027-01-07T08:00:00.15Z id=7 ok",
      "2027-01-07T08:00:00.3Z id=7 ok",
    ]))
    result = run_command("--window 5s --resend 1s --sensor id= north.log south.log")
    expect result == CommandResult { stdout, stderr: no_sensor("north.log:1", 2) }
  })
}

test "a resend that's last in an archive may be cut off too" with scenarios {
  with_tool(() => {
    write_file("a", "2027-01-07T08:00:00Z x\n2027-01-07T08:00:01Z x")
    expect delays_of("-w 5s --resend 0s --resend 1s a") == [[0.0, 1000.0]]
    expect run_command("-w 5s --resend 1s a").stderr == cut_off("a:2")
  })
}
