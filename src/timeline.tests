import ./grouping { Joining, Match }
import ./samples { copies_of }

// Groups archives in which no body repeats, by matching equal bodies.
fn grouped(archives: [Str]) -> Grouping {
  var grouping = Grouping.new(100)
  for words in archives {
    copies = copies_of(words)
    var proposals = List<Match>()
    for id, record in grouping.records {
      position = copies.find_where(each => each.body == record.body) else continue
      proposals.push(Match { id, position })
    }

    var joining = Joining.new(grouping, copies)
    _ = joining.accept(proposals)
    grouping = joining.finish()
  }

  grouping
}

fn Grouping.spell(self, ids: [Size]) -> Text { ids.map(id => @records[id].body).join("") }

test "an event that only a slow relay has keeps its place in the sequence" {
  grouping = grouped(["a@0 c@2 d@3", "a@10 b@11 c@12"])
  expect grouping.spell(by_time(grouping)) == "acdb"
  expect grouping.spell(by_sequence(grouping)) == "abcd"
}

test "unrelated archives are merged by time" {
  grouping = grouped(["a@0 c@2", "b@1 d@3"])
  expect grouping.spell(by_sequence(grouping)) == "abcd"
}

test "a circle is cut, and every record still appears once" {
  grouping = grouped(["a@0 b@1", "b@1 c@2", "c@2 a@3"])
  expect grouping.spell(by_sequence(grouping)) == "bca"
}
