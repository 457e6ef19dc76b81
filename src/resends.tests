import ./rulebook
import ./samples { Digit, Drawn, copies_of, deal }

// The lines of each original and its resends.
fn Sifted.runs(self) -> List<List<Int>> {
  List.filled_by(@originals.size, position => {
    [@originals[position].line] + of(@resends, position).map(each => each.line)
  })
}

fn runs_in(words: Str, limit: Window?) -> List<List<Int>> { sift(copies_of(words), limit).runs() }

test "the limit counts from the original, and includes both ends" {
  expect runs_in("a@0 a@0 a@3 a@5 a@6 a@11", 5) == [[1, 2, 3, 4], [5, 6]]
  expect runs_in("a@0 a@0 a@1", 0) == [[1, 2], [3]]
}

test "another body ends the resends" { expect runs_in("a@0 b@1 a@2 a@3", 5) == [[1], [2], [3, 4]] }

test "a resend may be earlier than another, but not than its original" {
  expect runs_in("a@1 a@4 a@2 a@0 a@6", 5) == [[1, 2, 3], [4], [5]]
}

test "with no limit, every copy is an original" {
  expect runs_in("a@0 a@0", none) == [[1], [2]]
  expect runs_in("", each(none, some(5))).is_empty()
}

test "any source is sifted as the rulebook says" (drawn: List<Drawn>, limit: Digit) {
  words = deal(drawn, 1)[0]
  expect runs_in(words, limit).flat_map(run => run.map(_ => run[0]))
    == rulebook.original_lines(copies_of(words), limit)
}
