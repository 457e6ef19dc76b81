// These tests run the real main on a simulated machine.
import json
import server/scenarios { CommandResult, run_command, start_command, write_file }
import ./rulebook
import ./samples { Digit, Drawn, deal }
import ./end_to_end/expected { cut_off, event, original, unmatched }
import ./end_to_end/harness {
  Edge, PrintedRecord, checked_record, delays_of, lines_of, north, records_in, south, stamp_at,
  with_tool, write_archives,
}

test "the command lists each event, and each copy that's unmatched" with scenarios {
  stdout = lines_of([
    event("gauge-7 level=3.1", [
      original("north", 1, "2027-01-07T08:00:00Z", 0),
      original("south", 1, "2027-01-07T09:00:00.25+01:00", 250),
    ]),
    unmatched("gate-2 open", [original("north", 2, "2027-01-07T08:00:02Z", 0)]),
  ])
  with_tool(() => {
    expect run_command("--window 250ms north south empty")
      == CommandResult { stdout, stderr: cut_off("north:2") }
    expect not run_command("-w 249999us north south").stdout.contains(`"event"`)
    expect run_command("-w 0s empty") == CommandResult {}
  })
}

test "the window ends at its last nanosecond, whichever relay is first" with scenarios {
  row = each(Edge.all)
  (early, late) = each(("a", "b"), ("b", "a"))
  with_tool(() => {
    write_file(early, "2027-01-07T08:00:00Z x")
    write_file(late, "2027-01-07T{row.edge}Z x")
    expect delays_of("-w {row.window} a b") == [[0.0, row.delay_ms]]
    write_file(late, "2027-01-07T{row.beyond}Z x")
    expect delays_of("-w {row.window} a b") == [[0.0], [0.0]]
  })
}

test "archives are taken in the order of their whole names, byte by byte" with scenarios {
  names = ["10", "9", "A/log", "a/log", "b/log", "log"]
  with_tool(() => {
    for name in names { write_file(name, "2027-01-07T08:00:00Z x") }
    result = run_command("-w 0s {each(names.join(" "), names.reversed().join(" "))}")
    expect json.decode<PrintedRecord>(result.stdout).copies.map(each => each.relay).join(" ")
      == names.join(" ")
  })
}

test "any body is printed as it was written" (text: Text) with scenarios {
  body = "{text.replace("\n", "\r")}."
  with_tool(() => {
    write_file("a", "2027-01-07T08:00:00Z {body}\n")
    expect records_in(run_command("-w 0s a").stdout).map(record => record.body) == [body]
  })
}

test "an archive that may be cut off gets a warning, and keeps its last copy" with scenarios {
  stdout = lines_of([
    event("gauge-7 level=3.1", [
      original("north.log", 1, "2027-01-07T08:00:00Z", 0),
      original("south.log", 1, "2027-01-07T08:00:00.2Z", 200),
    ]),
    unmatched("gauge-7 level=3.14", [original("north.log", 2, "2027-01-07T08:00:01Z", 0)]),
    unmatched("gauge-7 level=3", [original("south.log", 2, "2027-01-07T08:00:01.2Z", 0)]),
  ])
  with_tool(() => {
    write_file(
      "north.log",
      "2027-01-07T08:00:00Z gauge-7 level=3.1\n2027-01-07T08:00:01Z gauge-7 level=3.14\n",
    )
    write_file(
      "south.log",
      "2027-01-07T08:00:00.2Z gauge-7 level=3.1\n2027-01-07T08:00:01.2Z gauge-7 level=3",
    )
    expect run_command("--window 5s north.log south.log")
      == CommandResult { stdout, stderr: cut_off("south.log:2") }
  })
}

test "a CR is no ending, and the warnings go by name" with scenarios {
  stdout = lines_of([
    event("gate-2 open", [
      original("south.log", 1, "2027-01-07T08:00:00Z", 0),
      original("north.log", 3, "2027-01-07T08:00:00.5Z", 500),
    ]),
  ])
  with_tool(() => {
    write_file("north.log", "\r\n\r\n2027-01-07T08:00:00.5Z gate-2 open\r")
    write_file("south.log", "2027-01-07T08:00:00Z gate-2 open")
    expect run_command("--window 5s south.log north.log")
      == CommandResult { stdout, stderr: cut_off("north.log:3") + cut_off("south.log:1") }
  })
}

test "a blank last line gets no warning" with scenarios {
  stdout =
    lines_of([unmatched("gate-2 open", [original("north.log", 1, "2027-01-07T08:00:00Z", 0)])])
  with_tool(() => {
    write_file("north.log", "2027-01-07T08:00:00Z gate-2 open\n  ")
    expect run_command("--window 5s empty north.log") == CommandResult { stdout }
  })
}

const likely_cause = " (the last line has no ending, and may be cut off)"

test "a failed run has no warning, but its bad last line is put down to the cut" with scenarios {
  stderr = "relay-dedup: south.log:2: expected an RFC 3339 time, such as 2027-01-07T08:00:00.250Z"
    + "{likely_cause}\n"
  with_tool(() => {
    write_file("north.log", "2027-01-07T08:00:00Z gate-2 open")
    write_file("south.log", "2027-01-07T08:00:00.25Z gate-2 open\n2027-01-07T08:0")
    expect run_command("--window 5s north.log south.log") == CommandResult { exit_code: 1, stderr }
  })
}

test "a bad line before a cut-off one isn't put down to the cut" with scenarios {
  stderr = "relay-dedup: south.log:1: expected a body after the time\n"
  with_tool(() => {
    write_file("north.log", "2027-01-07T08:00:00Z gate-2 open\n")
    write_file("south.log", "2027-01-07T08:00:00Z\n2027-01-07T08:0")
    expect run_command("--window 5s north.log south.log") == CommandResult { exit_code: 1, stderr }
  })
}

test "wherever an archive is cut, the run says so or has only whole copies" with scenarios {
  whole = "\u{feff}2027-01-07T08:00:00Z a=1.5\r\n \r\n2027-01-07T08:00:01Z a=3.14° \n\t".bytes
  cut = whole[..each(0..=whole.size)]
  with_tool(() => {
    write_file("a", concat([cut, "\n"]))
    ended = run_command("-w 1s a")
    expect not ended.stderr.contains("cut off")

    write_file("a", cut)
    result = run_command("-w 1s a")
    expect result.stdout == ended.stdout and result.exit_code == ended.exit_code

    last_line = cut.count(byte => byte == '\n') + 1
    is_in_copy = result.stdout.contains(`"line":` + "{last_line},")
    explained = ended.stderr.replace("\n", "{likely_cause}\n")
    expect result.stderr == if is_in_copy { cut_off("a:{last_line}") } else { explained }
    if result.stderr == "" {
      bodies = records_in(result.stdout).map(record => record.body)
      expect bodies.all(body => body == "a=1.5" or body == "a=3.14° ")
    }
  })
}

test "no reader's speed or fault changes the cut-off warnings" with scenarios {
  with_tool(() => {
    write_file("a", north)
    write_file("z", north)
    arguments = each("-w 1s a north south z", "-w 1s z south north a")
    result = simulate(() => run_command(arguments))
    if result.exit_code == 0 {
      expect result.stderr == cut_off("a:2") + cut_off("north:2") + cut_off("z:2")
    }

    if result.exit_code is 1 | 2 { expect not result.stderr.contains("cut off") }
  })
}

test "every archive that fails is named, and no records are printed" with scenarios {
  bad = "relay-dedup: bad:2: expected an RFC 3339 time, such as 2027-01-07T08:00:00.250Z\n"
  missing = "relay-dedup: missing: no such file or folder\n"
  with_tool(() => {
    expect run_command("-w 1s north bad") == CommandResult { exit_code: 1, stderr: bad }
    expect run_command("-w 1s north missing") == CommandResult { exit_code: 2, stderr: missing }
    expect run_command("-w 1s missing north bad")
      == CommandResult { exit_code: 2, stderr: bad + missing }
    write_file("worse", "2027-01-07T08:00:00Z\nnoon a\n")
    worse = "relay-dedup: worse:1: expected a body after the time\n"
    expect run_command("-w 1s worse missing bad")
      == CommandResult { exit_code: 2, stderr: bad + missing + worse }
  })
}

test "an archive that can't even be looked up doesn't hide another's bad line" with scenarios {
  with_tool(() => {
    scenarios.main_host().edit_disk(disk => disk.denied.push("north"))
    stderr = "relay-dedup: bad:2: expected an RFC 3339 time, such as 2027-01-07T08:00:00.250Z\n"
      + "relay-dedup: north: access is denied\n"
    expect run_command("-w 1s north bad") == CommandResult { exit_code: 2, stderr }
  })
}

// What an archive can turn out to be, and what's reported after its name.
table Condition | exit_code: Int | complaint: Str {
  good          | 0              | ""
  bad_line      | 1              | ":1: the line isn't UTF-8"
  missing       | 2              | ": no such file or folder"
  folder        | 2              | ": it's a folder"
  denied        | 2              | ": access is denied"
}

fn Condition.set_up(self, name: Str) {
  match self {
    :good => write_file(name, south)
    :bad_line => write_file(name, [0xff, '\n'])
    :missing => {}
    :folder => write_file("{name}/inside", south)
    :denied => scenarios.main_host().edit_disk(disk => disk.denied.push(name))
  }
}

test "in any mix of archives, each that fails is reported once" with scenarios {
  conditions = [each(Condition.all), each(Condition.all), each(Condition.all)]
  with_tool(() => {
    var stderr = ""
    for index, condition in conditions {
      condition.set_up("{index}")
      if condition != :good { stderr.add("relay-dedup: {index}{condition.complaint}\n") }
    }

    result = run_command("-w 1s 0 1 2")
    expect result.stderr == stderr
    expect some(Int(result.exit_code)) == conditions.map(condition => condition.exit_code).max()
    expect result.stdout.is_empty() == (result.exit_code != 0)
  })
}

test "a reader of the output that goes away ends the tool with 141" with scenarios {
  with_tool(() => {
    process = start_command("-w 1s north")
    process.close_output()
    expect process.wait_for_exit(1m) == 141
  })
}

test "whatever fails, a run that succeeds has printed everything" with scenarios {
  with_tool(() => {
    expected = run_command("-w 1s north south")
    result = simulate(() => run_command("-w 1s north south"))
    expect result == expected
      or (result.exit_code != 0 and expected.stdout.starts_with(result.stdout))
  })
}

// Of 21 * `scale` events, three are alarms and the rest are heartbeats.
fn heartbeat_body(event: Int, scale: Int) -> Str {
  if [5 * scale, 10 * scale, 15 * scale].has(event) { "alarm" } else { "ok" }
}

test "alarms that a relay lost don't split the heartbeats, crowded or not" with scenarios {
  (scale, step_ms) = each((1, 100), (100, 1))
  var first = "", second = "", events = List<(Text, List<Text>)>()
  for event in 0..21 * scale {
    body = heartbeat_body(event, scale)
    var stamps = List<Text>()
    if event != 5 * scale {
      stamps.push(stamp_at(event * step_ms))
      first.add("{stamp_at(event * step_ms)} {body}\n")
    }

    if event != 15 * scale {
      stamps.push(stamp_at(event * step_ms + 250))
      second.add("{stamp_at(event * step_ms + 250)} {body}\n")
    }

    events.push((body, stamps))
  }

  with_tool(() => {
    write_file("north", first)
    write_file("south", second)
    result = run_command("--window 5s north south")
    expect result.exit_code == 0 and result.stderr == ""

    records = records_in(result.stdout)
    expect records.size == events.size
    expect records.map(record => (record.body, record.copies.map(each => each.time)))
      == events.sorted_by(((_, stamps)) => (stamps[0][..], -stamps.size))
  })
}

test "what's printed keeps every rule" (drawn: List<Drawn>, window: Digit) with scenarios {
  archives = deal(drawn, 4)
  with_tool(() => {
    write_archives(archives)
    result = run_command("-w {window}s 0 1 2 3")
    expect result.exit_code == 0 and result.stderr == ""
    expect run_command("-w {window}s 2 0 3 1") == result

    records = records_in(result.stdout).map(record => checked_record(record, archives))
    printed = records.flat_map(record => record.map(each => (each.archive, each.line)))
    expect printed.size == drawn.size and Set.of(printed).size == drawn.size
    expect records.all(record => rulebook.is_one_event(record, window))
    expect not rulebook.has_crossing(records)
    expect not rulebook.has_split_event(records, window)
    expect rulebook.is_in_order(records)
  })
}
