import ./rulebook
import ./samples { Digit, Drawn, copies_of, deal, joining_of }

fn partners_in(window: Window, first: Str, second: Str) -> Map<Size, Size> {
  partners(joining_of(window, copies_of(first), copies_of(second)))
}

test "another copy in either archive has to be more than twice the window away" {
  (other, expected) = each(("a@9", 1), ("a@10", 0), ("a@30", 0), ("a@31", 1), ("b@20", 1))
  expect partners_in(5, "a@20 {other}", "a@20").size == expected
  expect partners_in(5, "a@20", "a@20 {other}").size == expected
}

test "one body can be lone at some times and not at others, in any order" {
  expect partners_in(5, "a@90 a@40 a@0 a@41", "a@5 a@40 a@85") == Map.of_pairs([(0, 2), (2, 0)])
}

test "the partners are just the lone copies that could match" (drawn: List<Drawn>, window: Digit) {
  archives = deal(drawn, 2)
  (first, second) = (copies_of(archives[0]), copies_of(archives[1]))
  expect partners_in(window / 3, archives[0], archives[1])
    == Map.of_pairs(rulebook.lone_pairs(first, second, window / 3))
}
