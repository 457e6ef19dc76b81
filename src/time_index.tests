// Three levels' worth of times that are too early and too late by turns, apart from the hits.
type Place = Int where 0 <= it < 5000

test "the index finds what a plain search does" (hits: List<Place>, a: Place, b: Place) {
  var times = List<RelayTime>.filled_by(5000, at => if at % 2 == 0 { 9 } else { 21 })
  for at in hits { times[at] = 10 + at % 11 }

  index = TimeIndex.new(times)
  span = Span { earliest: 10, latest: 20 }
  (start, end) = (min(a, b), max(a, b))
  within = hits.filter(at => start <= at < end)
  expect index.first_in(span, start, end) == within.min()
  expect index.last_in(span, start, end) == within.max()
}

test "an empty index has nothing" {
  span = Span { earliest: 0, latest: 0 }
  expect TimeIndex.new([]).first_in(span, 0, 0) is none
  expect TimeIndex.new([]).last_in(span, 0, 0) is none
}
