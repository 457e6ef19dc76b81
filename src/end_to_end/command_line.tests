// Which command lines are accepted.
import server/scenarios { CommandResult, run_command, write_file }
import ./expected { event, original, unmatched }
import ./harness { delays_of, lines_of, with_tool }

table Mistake | arguments: Str                    | message: Str {
  no_window   | "north"                           | "--window"
  no_unit     | "-w 5 north"                      | "--window"
  negative    | "--window=-1s north"              | "--window has to be a length of time"
  too_fine    | "-w 1500ns north"                 | "--window has to be a length of time"
  no_archive  | "-w 1s"                           | "ARCHIVE"
  repeated    | "-w 1s north south ./north"       | "./north and north are the same archive"
  bare_key    | "-w 1s --sensor id north"         | "--sensor has to be a word's number"
  word_zero   | "-w 1s --sensor 0 north"          | "--sensor has to be a word's number"
  empty_field | "-w 1s --sensor '' north"         | "--sensor has to be a word's number"
  no_field    | "-w 1s north --sensor"            | "--sensor needs a value"
  bad_resend  | "--window 5s --resend soon north" | "--resend has to be a length of time"
  no_resend   | "-w 1s north --resend"            | "--resend needs a value"
}

table WrongWindow | arguments: Str                                         | message: Str {
  no_sensor       | "--window-for pump=1s"                                 | "needs --sensor"
  no_name         | "--sensor 1 --window-for =1s"                          | "=1s: NAME is empty"
  no_equals       | "--sensor 1 --window-for pump"                         | "pump: TIME is missing from NAME=TIME"
  no_time         | "--sensor 1 --window-for a=1s="                        | "a=1s=: TIME has to be a length of time"
  twice           | "--sensor 1 --window-for pump=1s --window-for pump=1s" | "names the sensor pump twice"
}

test "a wrong command line is refused" with scenarios {
  mistake = each(Mistake.all)
  with_tool(() => {
    result = run_command(mistake.arguments)
    expect result.exit_code == 2 and result.stdout == "" and result.stderr.contains(mistake.message)
  })
}

test "a wrong --window-for is refused, with no warning" with scenarios {
  mistake = each(WrongWindow.all)
  with_tool(() => {
    result = run_command("-w 5s {mistake.arguments} north")
    expect result.exit_code == 2 and result.stdout == "" and result.stderr.lines().size == 1
    expect result.stderr.starts_with("relay-dedup: --window-for {mistake.message}")
  })
}

test "a sensor's TIME is accepted just if --window's would be" with scenarios {
  time =
    each("0", "5", "1000ns", "1500ns", "-1s", "1min 30s", "PT5S", " 5s", "36000y", "37000y", "")
  with_tool(() => {
    expect run_command("-w 1s --sensor 1 --window-for 'gauge-7={time}' south").exit_code
      == run_command("'--window={time}' south").exit_code
  })
}

test "a resend's TIME is accepted just if --window's would be" with scenarios {
  time = each("0", "5", "1000ns", "1500ns", "-1s", "1min 30s", "36000y", "37000y", "")
  with_tool(() => {
    expect run_command("-w 1s '--resend={time}' south").exit_code
      == run_command("'--window={time}' south").exit_code
  })
}

test "a key or a name may begin with a dash" with scenarios {
  with_tool(() => {
    write_file("a", "2027-01-07T08:00:00Z -id=-7\n")
    write_file("b", "2027-01-07T08:00:01Z -id=-7\n")
    expect delays_of("-w0s --sensor -id= --window-for -7=1s a b") == [[0.0, 1000.0]]
  })
}

test "whatever fails, a file that's named twice is never matched with itself" with scenarios {
  with_tool(() => {
    result = simulate(() => run_command("-w 1s north ./north"))
    expect result.exit_code != 0 and result.stdout == ""
  })
}

test "the last --window counts, to its last nanosecond" with scenarios {
  stdout = lines_of([
    event("gate-2 open", [
      original("north.log", 1, "2027-01-07T08:00:00Z", 0),
      original("south.log", 1, "2027-01-07T08:00:00.25Z", 250),
    ]),
    unmatched("gate-2 shut", [original("north.log", 2, "2027-01-07T08:00:01Z", 0)]),
    unmatched("gate-2 shut", [original("south.log", 2, "2027-01-07T08:00:01.250000001Z", 0)]),
  ])
  with_tool(() => {
    write_file("north.log", lines_of([
      "2027-01-07T08:00:00Z gate-2 open",
      "2027-01-07T08:00:01Z gate-2 shut",
    ]))
    write_file("south.log", lines_of([
      "2027-01-07T08:00:00.25Z gate-2 open",
      "2027-01-07T08:00:01.250000001Z gate-2 shut",
    ]))
    result = run_command("--window 5s -w 250ms north.log south.log")
    expect result == CommandResult { stdout }
  })
}

test "a file that's named twice is refused, with both of its names" with scenarios {
  stderr = lines_of(["relay-dedup: ./north.log and north.log are the same archive"])
  with_tool(() => {
    write_file("north.log", "2027-01-07T08:00:00Z gate-2 open\n")
    result = run_command("--window 5s north.log ./north.log")
    expect result == CommandResult { exit_code: 2, stderr }
  })
}
