import ./samples { copies_of, grouping_of }

// Adds an archive with a window of 5, and offers it the rounds of (record, position) proposals.
fn Grouping.offer(edit self, words: Str, rounds: [List<(Size, Size)>]) -> List<Size> {
  var joining = Joining.new(self, copies_of(words))
  for round in rounds {
    _ = joining.accept(round.map(((id, position)) => Match { id, position }))
  }

  self = joining.finish()
  @archives[@archives.size - 1].records
}

fn starting_with(words: Str) -> Grouping { grouping_of(5, copies_of(words)) }

test "a matched copy shares a record, and any other gets its own" {
  var grouping = starting_with("a@10 b@11")
  expect grouping.offer("c@11 a@12 b@9", [[(0, 1), (1, 2)]]) == [2, 0, 1]
  expect grouping.records[0] == Record { body: "a", earliest: 10, latest: 12 }
  expect grouping.records[1] == Record { body: "b", earliest: 9, latest: 11 }
}

test "a match needs an equal body and a time within the window, whose ends count" {
  var grouping = starting_with("a@10")
  (word, id) = each(("a@5", 0), ("a@15", 0), ("a@4", 1), ("a@16", 1), ("A@10", 1))
  expect grouping.offer(word, [[(0, 0)]]) == [id]
}

test "the window holds between every two copies, and doesn't stretch along a chain" {
  var grouping = starting_with("a@10")
  expect grouping.offer("a@14", [[(0, 0)]]) == [0]
  expect grouping.offer(each("a@18", "a@8"), [[(0, 0)]]) == [1]
}

test "a match is refused if it crosses one from the same round or an earlier one" {
  var grouping = starting_with("a@0 b@0")
  expect grouping.offer("b@0 a@0", [[(0, 1), (1, 0)]]) == [2, 0]
  grouping = starting_with("a@0 b@0")
  expect grouping.offer("b@0 a@0", [[(0, 1)], [(1, 0)]]) == [2, 0]
  grouping = starting_with("a@0 b@0")
  expect grouping.offer("b@0 a@0", [[(1, 0)], [(0, 1)]]) == [1, 2]
}

test "a record takes only one copy from an archive" {
  var grouping = starting_with("a@0")
  expect grouping.offer("a@0 a@0", [[(0, 0)], [(0, 1)]]) == [0, 1]
}

test "a copy goes to the first record that it's proposed for, and the other may take another" {
  var grouping = starting_with("a@0")
  expect grouping.offer("a@1", []) == [1]
  rounds: List<List<(Size, Size)>> =
    each([[(0, 0), (1, 0)], [(1, 1)]], [[(0, 0)], [(1, 0)], [(1, 1)]])
  expect grouping.offer("a@2 a@3", rounds) == [0, 1]
}
