import ./grouping { Grouping }
import ./samples { copies_of }

test "a body is crowded if it comes more than the limit of times within twice the window" {
  (words, expected) = each(
    ("a@0 a@0 a@0 a@0", false),
    ("a@0 a@1 a@2 a@3 a@10", true),
    ("a@0 a@1 a@2 a@3 a@11", false),
    ("a@50 a@60 a@0 a@51 a@52 a@53", true),
  )
  joining = Joining.new(Grouping.new(5), copies_of(words))
  expect unmatched_by_body(joining, 4).any((_, repeats) => repeats.crowd is not none) == expected
}
