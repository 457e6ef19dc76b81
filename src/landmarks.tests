import ./archive { RelayCopy }
import ./samples { copies_of, joining_of }
import ./timeline

// Each letter is the body of a copy, and they all have this time.
fn lettered(letters: Str, time: Int) -> List<RelayCopy> {
  copies_of(letters.char_list().map(body => "{body}@{time}").join(" "))
}

fn likely_for(first: Str, second: Str, second_time: Int = 0) -> LineUp {
  joining = joining_of(5, lettered(first, 0), lettered(second, second_time))
  by_runs(joining, timeline.by_sequence(joining.grouping))
}

const landmark = "abaabbabbbaaababaaaabbbb"

test "records on both sides of a landmark are lined up by it" {
  likely = likely_for("aa{landmark}a", "bbb{landmark}bb")
  expect likely == Map.of_pairs(List<(Size, Size)>.filled_by(27, id => (id, id + 1)))
}

test "a later landmark takes over after a lost copy" {
  other = landmark.replace("a", "c")
  likely = likely_for("{landmark}a{other}", "{landmark}{other}")
  expect likely.get(23) == 23 and likely.get(25) == 24 and likely.get(48) == 47
}

test "a run that's too short, comes twice or is outside the window is no landmark" {
  expect likely_for(landmark[1..], landmark[1..]).is_empty()
  expect likely_for(landmark, landmark.repeat(2)).is_empty()
  expect likely_for(landmark, landmark, second_time: 6).is_empty()
  expect likely_for(each("", landmark), "").is_empty()
}

test "proposed matches line up the records around them" {
  first = copies_of("a@0 x@0 a@0 a@0 y@0 a@0")
  joining = joining_of(5, first, copies_of("a@0 a@0 x@0 a@0 y@0 a@0"))
  order = timeline.by_sequence(joining.grouping)
  expect by_proposals(joining, order, [Match { id: 1, position: 2 }, Match { id: 4, position: 4 }])
    == Map.of_pairs([(0, 1), (1, 2), (2, 3), (3, 4), (4, 4), (5, 5)])
  expect by_proposals(joining, order, []).is_empty()
}
