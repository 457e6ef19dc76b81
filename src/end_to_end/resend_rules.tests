// The rules on resends, late or not, over generated archives.
import server/scenarios { run_command, write_file }
import ../rulebook { Sighting }
import ../samples { Digit, Gap, Resent, copies_of, deal_resent, in_archive_format }
import ./harness { checked_record, records_in, with_tool, write_archives }

// A record's copies, in the order that they're printed, and whether each is marked as a resend.
type Marked = List<(Sighting, Bool)>

fn marked_records(arguments: Str, archives: [Text]) -> List<Marked> {
  result = run_command(arguments)
  expect result.exit_code == 0 and result.stderr == ""
  records_in(result.stdout).map(record => {
    copies = record.copies
    expect copies.all(one => one.resend != false)
    sightings = checked_record(record, archives)
    List.filled_by(copies.size, at => (sightings[at], copies[at].resend == true))
  })
}

// The rule's own words: matches the archives with the resends' lines blank, and then lists each
// resend with its original, or with that one's other late resends.
fn by_the_rule(archives: [Text], window: Int, resend: Int) -> List<Marked> {
  originals = archives.map(words => rulebook.original_lines(copies_of(words), min(resend, window)))
  for index, words in archives {
    var contents = ""
    for at, line in in_archive_format(words).lines() {
      contents.add(if originals[index][at] == at + 1 { "{line}\n" } else { "\n" })
    }

    write_file("{index}", contents)
  }

  var records = List<Marked>()
  for record in marked_records("-w {window}s 0 1 2", archives) {
    var on_time = copy record
    for (original, _) in record {
      var late: Marked = []
      for at, one in copies_of(archives[original.archive]) {
        if originals[original.archive][at] == original.line and one.line != original.line {
          resent = (Sighting { ..original, line: one.line, time: one.time }, true)
          if one.time - record[0].0.time > window {
            late.push(resent)
          } else {
            on_time.push(resent)
          }
        }
      }

      if not late.is_empty() { records.push(late) }
    }

    records.push(on_time)
  }

  for edit record in records {
    record.sort_by(((one, _)) => (one.time, one.archive, one.line))
  }

  records.sorted_by(record => {
    (record[0].0.time, record.map(((one, _)) => (one.archive, one.line)).sorted()[0])
  })
}

test "late or not, resends are listed by the rule, and change no match" (
  drawn: List<Resent>,
  window: Digit,
  resend: Gap,
) with scenarios {
  archives = deal_resent(drawn, 3)
  wide = window * each(1, 3)
  with_tool(() => {
    expected = by_the_rule(archives, wide, resend)
    write_archives(archives)
    expect marked_records("-w {wide}s --resend {resend}s 0 1 2", archives) == expected
  })
}

test "what's printed with --resend keeps every rule, even if some are late" (
  drawn: List<Resent>,
  window: Digit,
  resend: Gap,
) with scenarios {
  archives = deal_resent(drawn, 3)
  with_tool(() => {
    write_archives(archives)
    records = marked_records("-w {window}s --resend {resend}s 0 1 2", archives)
    expect marked_records("-w {window}s --resend {resend}s 2 0 1", archives) == records

    copy_count = archives.sum(words => copies_of(words).size)
    printed = records.flat_map(record => record.map(((one, _)) => (one.archive, one.line)))
    expect printed.size == copy_count and Set.of(printed).size == copy_count

    whole = records.map(record => record.map(((one, _)) => one))
    expect whole.all(record => record.all(a => record.all(b => a.time - b.time <= window)))

    expect whole.all(record => record.all(one => one.body == record[0].body))

    originals = records
      .map(record => record.filter(one => not one.1).map(one => one.0))
      .filter(record => not record.is_empty())
    expect originals.all(record => rulebook.is_one_event(record, window))
    expect not rulebook.has_crossing(originals)
    expect not rulebook.has_split_event(originals, window)
    expect rulebook.is_in_order(originals)

    // Only other resends come between a resend and its original. It's in that one's record unless
    // that would exceed the window, and then it's with no copy that could pass for an event.
    for record in records {
      for (one, _) in record.filter(one => one.1) {
        original = originals
            .flat_map(
              each => each.filter(other => other.archive == one.archive and other.line < one.line)
            )
            .max_by(other => other.line)
          else panic("a resend has an original")
        expect original.body == one.body and 0 <= one.time - original.time <= resend

        event = originals.first_where(each => each.has(original)) else panic("it came from one")
        if one.time - event[0].time <= window {
          expect record.has((original, false))
        } else {
          expect record.all(((other, is_resend)) => is_resend and other.archive == one.archive)
        }
      }
    }
  })
}
