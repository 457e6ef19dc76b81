import random
import ./archive { RelayCopy }
import ./grouping { Window }
import ./rulebook
import ./samples { Digit, Drawn, copies_of, deal, joining_of, relayed }
import ./timeline

fn found_for(joining: Joining, radius: Size) -> Alignment {
  find(joining, timeline.by_sequence(joining.grouping), radius)
}

// Checks that the chain can be made, and returns its (matches, -total delay).
fn score_of(joining: Joining, chain: [Match]) -> (Int, Int) {
  var accepted = copy joining
  _ = accepted.accept(chain)
  expect accepted.places.count(place => place is not none) == chain.size
  (
    chain.size,
    -chain.sum(each => {
      Int(joining.originals[each.position].time - joining.grouping.records[each.id].earliest).abs()
    }),
  )
}

// Returns a relay's copies from a sensor that switches between two bodies.
fn switching(
  count: Size,
  period: Int,
  delay: Int,
  is_carried: fn(Size) -> Bool,
) -> List<RelayCopy> {
  copies_of(relayed(List.filled_by(count, event => event / period % 2), delay, is_carried))
}

test "any aligned chain is lawful, and one that's called the best has the best score" (
  drawn: List<Drawn>,
  window: Digit,
  radius: Digit,
) {
  archives = deal(each(drawn, drawn.sorted_by(one => one.time)), 2).map(words => copies_of(words))
  joining = joining_of(window, archives[0], archives[1])
  found = found_for(joining, radius)
  score = score_of(joining, found.chain)
  if found.is_best {
    expect score == rulebook.best_score(archives[0], archives[1], window)
  }
}

test "the best chain is traced back through every block, and across a long outage" {
  var rng = random.new(each(1, 2))
  period = each(1, 20, 1000)
  (first_out, second_out) = each((0, 0), (300, 0), (0, 300))
  first = switching(900, period, 0, event => not (100 <= event < 100 + first_out))
  second = switching(900, period, 25, event => {
    not (400 <= event < 400 + second_out) and rng.below(20) > 0
  })

  joining = joining_of(60, first, second)
  found = found_for(joining, 61)
  expect found.is_best and score_of(joining, found.chain) == rulebook.best_score(first, second, 60)
}

test "in a window that's too wide, the copies that are closest in time are tried" {
  first = switching(400, 20, 0, event => not (300 <= event < 330))
  second = switching(400, 20, each(-7, 7), event => event >= 30)
  found = found_for(joining_of(100, first, second), 8)
  expect not found.is_best and found.chain.size >= 340
}

test "if one relay missed few copies and the other none, the delay doesn't matter" {
  archives = [switching(400, 20, 0, _ => true), switching(400, 20, 90, event => event >= 15)]
  first = each(0, 1)
  found = found_for(joining_of(100, archives[first], archives[1 - first]), 8)
  expect found.is_best and found.chain.size == 385
}

test "a stray time costs its own match, and at most that of the row which gets its band" {
  var archives = [switching(400, 20, 0, _ => true), switching(400, 20, 25, event => event >= 30)]
  archives[each(0, 1)][200].time = each(-1000, 50, 1000)
  found = found_for(joining_of(60, archives[0], archives[1]), 61)
  expect not found.is_best and found.chain.size >= 368
}

test "the widest window and the furthest times overflow nothing" {
  times: List<i128> = [-62_167_219_200_000_000_000, 0, 253_402_300_799_999_999_999]
  copies = times.flat_map(time => copies_of("a@0 a@0").map(one => RelayCopy { ..one, time }))
  window: Window = each(0, 1_152_921_504_606_846_976_000)
  expect found_for(joining_of(window, copies, copy copies[2..]), 9).chain.map(one => one.id)
    == [2, 3, 4, 5]
}
