// Archives whose last line has no ending.
import server/scenarios { CommandResult, run_command, write_file }
import ./expected { cut_off, event, original, unmatched }
import ./harness { lines_of, north, records_in, with_tool }

const likely_cause = " (the last line has no ending, and may be cut off)"

test "an archive that may be cut off gets a warning, and keeps its last copy" with scenarios {
  stdout = lines_of([
    event("gauge-7 level=3.1", [
      original("north.log", 1, "2027-01-07T08:00:00Z", 0),
      original("south.log", 1, "2027-01-07T08:00:00.2Z", 200),
    ]),
    unmatched("gauge-7 level=3.14", [original("north.log", 2, "2027-01-07T08:00:01Z", 0)]),
    unmatched("gauge-7 level=3", [original("south.log", 2, "2027-01-07T08:00:01.2Z", 0)]),
  ])
  with_tool(() => {
    write_file(
      "north.log",
      "2027-01-07T08:00:00Z gauge-7 level=3.1\n2027-01-07T08:00:01Z gauge-7 level=3.14\n",
    )
    write_file(
      "south.log",
      "2027-01-07T08:00:00.2Z gauge-7 level=3.1\n2027-01-07T08:00:01.2Z gauge-7 level=3",
    )
    expect run_command("--window 5s north.log south.log")
      == CommandResult { stdout, stderr: cut_off("south.log:2") }
  })
}

test "a CR is no ending, and the warnings go by name" with scenarios {
  stdout = lines_of([
    event("gate-2 open", [
      original("south.log", 1, "2027-01-07T08:00:00Z", 0),
      original("north.log", 3, "2027-01-07T08:00:00.5Z", 500),
    ]),
  ])
  with_tool(() => {
    write_file("north.log", "\r\n\r\n2027-01-07T08:00:00.5Z gate-2 open\r")
    write_file("south.log", "2027-01-07T08:00:00Z gate-2 open")
    expect run_command("--window 5s south.log north.log")
      == CommandResult { stdout, stderr: cut_off("north.log:3") + cut_off("south.log:1") }
  })
}

test "a blank last line gets no warning" with scenarios {
  stdout =
    lines_of([unmatched("gate-2 open", [original("north.log", 1, "2027-01-07T08:00:00Z", 0)])])
  with_tool(() => {
    write_file("north.log", "2027-01-07T08:00:00Z gate-2 open\n  ")
    expect run_command("--window 5s empty north.log") == CommandResult { stdout }
  })
}

test "a failed run has no warning, but its bad last line is put down to the cut" with scenarios {
  stderr = "relay-dedup: south.log:2: expected an RFC 3339 time, such as 2027-01-07T08:00:00.250Z"
    + "{likely_cause}\n"
  with_tool(() => {
    write_file("north.log", "2027-01-07T08:00:00Z gate-2 open")
    write_file("south.log", "2027-01-07T08:00:00.25Z gate-2 open\n2027-01-07T08:0")
    expect run_command("--window 5s north.log south.log") == CommandResult { exit_code: 1, stderr }
  })
}

test "a bad line before a cut-off one isn't put down to the cut" with scenarios {
  stderr = "relay-dedup: south.log:1: expected a body after the time\n"
  with_tool(() => {
    write_file("north.log", "2027-01-07T08:00:00Z gate-2 open\n")
    write_file("south.log", "2027-01-07T08:00:00Z\n2027-01-07T08:0")
    expect run_command("--window 5s north.log south.log") == CommandResult { exit_code: 1, stderr }
  })
}

test "wherever an archive is cut, the run says so or has only whole copies" with scenarios {
  whole = "\u{feff}2027-01-07T08:00:00Z a=1.5\r\n \r\n2027-01-07T08:00:01Z a=3.14° \n\t".bytes
  cut = whole[..each(0..=whole.size)]
  with_tool(() => {
    write_file("a", concat([cut, "\n"]))
    ended = run_command("-w 1s a")
    expect not ended.stderr.contains("cut off")

    write_file("a", cut)
    result = run_command("-w 1s a")
    expect result.stdout == ended.stdout and result.exit_code == ended.exit_code

    last_line = cut.count(byte => byte == '\n') + 1
    is_in_copy = result.stdout.contains(`"line":` + "{last_line},")
    explained = ended.stderr.replace("\n", "{likely_cause}\n")
    expect result.stderr == if is_in_copy { cut_off("a:{last_line}") } else { explained }
    if result.stderr == "" {
      bodies = records_in(result.stdout).map(record => record.body)
      expect bodies.all(body => body == "a=1.5" or body == "a=3.14° ")
    }
  })
}

test "no reader's speed or fault changes the cut-off warnings" with scenarios {
  with_tool(() => {
    write_file("a", north)
    write_file("z", north)
    arguments = each("-w 1s a north south z", "-w 1s z south north a")
    result = simulate(() => run_command(arguments))
    if result.exit_code == 0 {
      expect result.stderr == cut_off("a:2") + cut_off("north:2") + cut_off("z:2")
    }

    if result.exit_code is 1 | 2 { expect not result.stderr.contains("cut off") }
  })
}
