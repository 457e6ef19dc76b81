// Archives that can't be read or parsed, and output that can't be written.
import server/scenarios { CommandResult, run_command, start_command, write_file }
import ./harness { lines_of, south, with_tool }

// What an archive can turn out to be, and what's reported after its name.
table Condition | exit_code: Int | complaint: Str {
  good          | 0              | ""
  bad_line      | 1              | ":1: the line isn't UTF-8"
  missing       | 2              | ": no such file or folder"
  folder        | 2              | ": it's a folder"
  denied        | 2              | ": access is denied"
}

fn Condition.set_up(self, name: Str) {
  match self {
    :good => write_file(name, south)
    :bad_line => write_file(name, [0xff, '\n'])
    :missing => {}
    :folder => write_file("{name}/inside", south)
    :denied => scenarios.main_host().edit_disk(disk => disk.denied.push(name))
  }
}

test "every archive that fails is named, and no records are printed" with scenarios {
  bad = "relay-dedup: bad:2: expected an RFC 3339 time, such as 2027-01-07T08:00:00.250Z\n"
  missing = "relay-dedup: missing: no such file or folder\n"
  with_tool(() => {
    expect run_command("-w 1s north bad") == CommandResult { exit_code: 1, stderr: bad }
    expect run_command("-w 1s north missing") == CommandResult { exit_code: 2, stderr: missing }
    expect run_command("-w 1s missing north bad")
      == CommandResult { exit_code: 2, stderr: bad + missing }
    write_file("worse", "2027-01-07T08:00:00Z\nnoon a\n")
    worse = "relay-dedup: worse:1: expected a body after the time\n"
    expect run_command("-w 1s worse missing bad")
      == CommandResult { exit_code: 2, stderr: bad + missing + worse }
  })
}

test "an archive that can't even be looked up doesn't hide another's bad line" with scenarios {
  with_tool(() => {
    scenarios.main_host().edit_disk(disk => disk.denied.push("north"))
    stderr = "relay-dedup: bad:2: expected an RFC 3339 time, such as 2027-01-07T08:00:00.250Z\n"
      + "relay-dedup: north: access is denied\n"
    expect run_command("-w 1s north bad") == CommandResult { exit_code: 2, stderr }
  })
}

test "in any mix of archives, each that fails is reported once" with scenarios {
  conditions = [each(Condition.all), each(Condition.all), each(Condition.all)]
  with_tool(() => {
    var stderr = ""
    for index, condition in conditions {
      condition.set_up("{index}")
      if condition != :good { stderr.add("relay-dedup: {index}{condition.complaint}\n") }
    }

    result = run_command("-w 1s 0 1 2")
    expect result.stderr == stderr
    expect some(Int(result.exit_code)) == conditions.map(condition => condition.exit_code).max()
    expect result.stdout.is_empty() == (result.exit_code != 0)
  })
}

test "a reader of the output that goes away ends the tool with 141" with scenarios {
  with_tool(() => {
    process = start_command("-w 1s north")
    process.close_output()
    expect process.wait_for_exit(1m) == 141
  })
}

test "whatever fails, a run that succeeds has printed everything" with scenarios {
  with_tool(() => {
    expected = run_command("-w 1s north south")
    result = simulate(() => run_command("-w 1s north south"))
    expect result == expected
      or (result.exit_code != 0 and expected.stdout.starts_with(result.stdout))
  })
}

test "a bad archive's first bad line and a missing one are both reported, with exit code 2"
    with scenarios {
  stderr = lines_of([
    "relay-dedup: south.log:2: expected an RFC 3339 time, such as 2027-01-07T08:00:00.250Z",
    "relay-dedup: west.log: no such file or folder",
  ])
  with_tool(() => {
    write_file("north.log", "2027-01-07T08:00:00Z gate-2 open\n")
    write_file("south.log", lines_of([
      "2027-01-07T08:00:00Z gate-2 open",
      "noon gate-2 shut",
      "2027-01-07T08:00:02Z",
    ]))
    result = run_command("--window 5s west.log south.log north.log")
    expect result == CommandResult { exit_code: 2, stderr }
  })
}
