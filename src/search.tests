import random
import ./grouping { Window }
import ./rulebook
import ./samples { Digit, Drawn, copies_of, deal, joining_of, relayed, sightings }

fn grouped(window: Window, archives: [Text]) -> Grouping {
  var grouping = Grouping.new(window)
  for words in archives { grouping = add_archive(grouping, copies_of(words)) }
  grouping
}

// Shows each record as its body and its copies' times, such as "a@0,2".
fn shown(window: Window, archives: [Text]) -> Text {
  records = sightings(grouped(window, archives))
  records.map(each => "{each[0].body}@{each.map(one => "{one.time}").join(",")}").join(" ")
}

fn expect_rules(grouping: Grouping) {
  records = sightings(grouping)
  expect records.all(each => each.size > 0 and rulebook.is_one_event(each, grouping.window))
  expect not rulebook.has_crossing(records)
  expect not rulebook.has_split_event(records, grouping.window)
}

test "one copy that's out of order doesn't spoil the other matches" {
  expect shown(5, ["x@0 a@1 b@2", "a@1 b@2 x@3"]) == "x@0 a@1,1 b@2,2 x@3"
}

test "a repeated body takes as many matches as it can, and then the closest" {
  expect shown(5, ["a@0 a@3", "a@3 a@6"]) == "a@0,3 a@3,6"
  expect shown(5, ["a@0 a@3", "a@2"]) == "a@0 a@3,2"
  expect shown(5, ["a@0", "a@0 a@4", "a@4"]) == "a@0,0 a@4,4"
}

test "a clock that steps back doesn't hide a match" {
  expect shown(1, ["a@50 a@0 b@20", "a@51 a@1 b@21"]) == "a@50,51 a@0,1 b@20,21"
}

test "events that never share two archives may come in any order" {
  expect shown(5, ["a@0", "b@1", "b@2 a@3"]) == "a@0,3 b@1,2"
  expect shown(5, ["a@0 b@1", "b@1 c@2", "c@2 a@3"]) == "a@0,3 b@1,1 c@2,2"
}

test "of two matches that would cross, the closer one is made" {
  expect shown(5, ["a@0 b@1", "b@1", "b@1 a@2"]) == "a@0 b@1,1,1 a@2"
  expect shown(5, ["b@1", "a@0 b@1", "b@3 a@0"]) == "b@1,1 a@0,0 b@3"
}

test "empty archives change nothing" { expect shown(0, ["", "a@0", "", "a@0"]) == "a@0,0" }

test "any archives keep the rules, and no event is split" (drawn: List<Drawn>, window: Digit) {
  expect_rules(grouped(window, deal(drawn, each(2, 3, 5))))
}

fn expect_best_score(grouping: Grouping) {
  pairs = sightings(grouping).filter(each => each.size == 2)
  total_delay = pairs.sum(pair => Int(pair[0].time - pair[1].time).abs())
  expect (pairs.size, -total_delay) == rulebook.best_score(
    grouping.archives[0].originals,
    grouping.archives[1].originals,
    Int(grouping.window),
  )
}

test "two archives get the most matches, with the least delay" (drawn: List<Drawn>, window: Digit) {
  expect_best_score(grouped(window, deal(drawn, 2)))
}

fn grouped_within(window: Window, archives: [Text], effort: Effort) -> Grouping {
  var grouping = Grouping.new(window)
  for words in archives {
    grouping = add_with_effort(grouping, copies_of(words), effort)
  }

  grouping
}

// Groups the archives with a small limit, so that even short ones are crowded. The alignment sees
// none of the window, a little of it, or all.
fn grouped_in_a_crowd(window: Window, archives: [Text], limit: Limit = 4) -> Grouping {
  grouped_within(window, archives, Effort { limit, radius: each(0, 3, 1024) })
}

// Returns `count` copies of one body, `step` apart.
fn stuck(count: Size, start: Int, step: Int) -> Text {
  List.filled_by(count, i => "a@{start + i * step} ").join("")
}

test effort_for {
  0         => Effort { limit: 4_000_000, radius: 500_000_000 }
  1000      => Effort { limit: 4000, radius: 500_000 }
  121_212   => Effort { limit: 33, radius: 4125 }
  125_000   => Effort { limit: 32, radius: 4000 }
  130_000   => Effort { limit: 32, radius: 3846 }
  9_000_000 => Effort { limit: 32, radius: 1024 }
}

test "crowded archives keep the rules, and no event is split" (drawn: List<Drawn>, window: Digit) {
  expect_rules(grouped_in_a_crowd(window, deal(drawn, each(2, 3, 5))))
}

test "a burst of one body is matched in full, even if a relay held it up" {
  step = each(0, 1)
  grouping = grouped_in_a_crowd(500, [stuck(100, 0, step), stuck(100, each(0, 50, 300), step)])
  expect grouping.records.size == 100
}

test "a crowded body is matched close in time with a relay that started late" {
  grouping = grouped_in_a_crowd(500, [stuck(100, 0, 10), stuck(50, 501, 10)])
  expect grouping.records.count(record => record.latest - record.earliest == 1) == 50
}

test "a crowded body doesn't push out a rare one" {
  archives: List<Text> = [
    stuck(50, 0, 0) + "b@0 " + stuck(10, 0, 0),
    stuck(10, 0, 0) + "b@0 " + stuck(50, 0, 0),
  ]
  expect grouped_in_a_crowd(0, archives).records.count(record => record.body == "b") == 1
}

test "a rare body that repeats within twice the window doesn't outrank a crowded one" {
  (other, expected) = each(("b@10", 3), ("b@11", 2))
  archives: List<Text> = [stuck(50, 0, 0) + "b@0 " + other, "b@0 " + stuck(50, 0, 0)]
  grouping = grouped_in_a_crowd(5, each(archives, archives.reversed()))
  expect grouping.records.count(record => record.body == "b") == expected
}

test "a lone alarm doesn't outrank other rare bodies, even if there's a crowd elsewhere" {
  archives: List<Text> = ["x@0 b@0 b@0 " + stuck(9, 0, 0), "b@0 b@0 x@0 " + stuck(9, 0, 0)]
  expect grouped_in_a_crowd(5, archives).records.size == 2 + 2 + 9
}

test "rare matches that are never made don't let a stuck sensor hide a lone alarm" {
  archives: List<Text> = ["b@0 b@0 x@0 " + stuck(9, 0, 0), stuck(9, 0, 0) + "x@0 b@0 b@0"]
  expect grouped_in_a_crowd(5, archives).records.count(record => record.body == "x") == 1
}

test "an alarm is lone even if its body is crowded at another time" {
  archives: List<Text> = ["a@50 " + stuck(9, 0, 0), stuck(9, 0, 0) + "a@50"]
  expect grouped_in_a_crowd(5, archives).records.count(record => record.earliest == 50) == 1
}

// A few copies of one body at one time, or a long run from a stuck sensor.
type Burst = stuck | once(body: Digit) | twice(body: samples.Body)

fn words_of(bursts: [Burst]) -> Text {
  bursts
    .map(burst => match burst {
      :stuck => "stuck@0 ".repeat(5)
      :once(body) => "{body}@0 "
      :twice(body) => "{body.name}@0 ".repeat(2)
    })
    .join("")
}

test "a stuck sensor never hides a lone alarm" (bursts: [Burst; 6], seed: u64) {
  var rng = random.new(seed), shuffled = bursts
  rng.shuffle(edit shuffled)
  (first, second) = (words_of(bursts), words_of(shuffled))
  records = sightings(grouped_in_a_crowd(0, [first, second]))
  others = records.filter(record => record.size == 2 and record[0].body != "stuck")

  // The alarm is matched, or else it would cross a match of some other body.
  for (i, j) in rulebook.lone_pairs(copies_of(first), copies_of(second), 0) {
    expect others.any(pair => (pair[0].line - (i + 1)) * (pair[1].line - (j + 1)) <= 0)
  }
}

// How the times run in one part of an archive.
table Stretch | start: Int | step: Int {
  level       | 200        | 0
  slow_rise   | 0          | 1
  fast_rise   | 0          | 2
  slow_fall   | 200        | -1
  fast_fall   | 400        | -2
}

fn Stretch.words(self) -> Text { stuck(200, @start, @step) }

test "however a stuck sensor's times run, a few rounds finish the search" {
  first = each(Stretch.all).words() + each(Stretch.all).words()
  var joining = joining_of(100, copies_of(first), copies_of(each(Stretch.all).words()))
  expect match_all(edit joining, Effort { limit: 4, radius: each(0, 3, 1024) }) <= 10
}

test "a relay that's a whole window behind a stuck sensor is matched in full" {
  expect grouped_in_a_crowd(20, [stuck(100, 0, 1), stuck(100, 20, 1)]).records.size == 100
}

// Returns the bodies of a stream of events.
fn stream(seed: u64, count: Size, body_count: Int) -> List<Int> {
  var rng = random.new(seed)
  List.filled_by(count, _ => rng.below(body_count))
}

test "relays that carry every event in order give one record for each, however crowded" (
  seed: u64,
  delays: [Digit; 3],
  variety: Digit,
) {
  bodies = stream(seed, 150, 1 + variety)
  archives = delays.map(delay => relayed(bodies, 5 * delay, _ => true))
  expect grouped_in_a_crowd(45, archives).records.size == 150
}

test "a relay that started late is matched in full, though every body is crowded" {
  bodies = stream(1, 400, 3)
  archives = [relayed(bodies, 0, _ => true), relayed(bodies, 40, event => event >= 150)]
  expect grouped_in_a_crowd(60, archives).records.size == 400
}

// The true events keep every rule, so there's no need for more records than there are events.
// The window and the delays grow with the limit, so that the bodies are always crowded.
fn expect_no_extra_record(bodies: [Int], first: [Bool], second: [Bool], limit: Limit) {
  (first_delay, second_delay) = each((0, 10 * limit), (14 * limit - 1, 0))
  archives = [
    relayed(bodies, first_delay, event => first[event]),
    relayed(bodies, second_delay, event => second[event]),
  ]
  grouping = grouped_in_a_crowd(15 * limit, archives, limit)
  is_carried = List.filled_by(bodies.size, event => first[event] or second[event])
  expect grouping.records.size <= is_carried.count(carried => carried)
}

// Returns which of 240 events a relay carried, for each way to be up or down in each quarter.
fn any_outages() -> List<Bool> {
  is_up = [each(true, false), each(true, false), each(true, false), each(true, false)]
  List.filled_by(240, event => is_up[event / 60])
}

test "whenever two relays are up or down, crowded bodies make no extra records" {
  expect_no_extra_record(stream(1, 240, 3), any_outages(), any_outages(), 4)
}

test "if two relays each lose a copy now and then, crowded bodies make no extra records" {
  (first_gap, second_gap) = (each(70, 110), each(90, 130))
  expect_no_extra_record(
    stream(each(1, 2, 3), 1000, each(2, 5)),
    List.filled_by(1000, event => event % first_gap != 30),
    List.filled_by(1000, event => event % second_gap != 65),
    32,  // The least that the command uses. A smaller one can't reach past two losses in a row.
  )
}

// Which of two relays carried an alarm.
type Fate = both | only_first | only_second

test "whichever alarms two relays lose, they split none of the crowded events" {
  var bodies = stream(1, 240, each(1, 3))
  var first = List.filled(240, true), second = List.filled(240, true)
  for event in [70, 95, 120, 150] {
    fate = each(Fate.all)
    bodies[event] = 99
    first[event] = fate != :only_second
    second[event] = fate != :only_first
  }

  expect_no_extra_record(bodies, first, second, 8)
}

test "rare bodies show where to look, when lost copies leave no run of bodies whole" {
  var bodies = stream(each(1, 2, 3), 1000, 3)
  for event in 0..1000 by 5 { bodies[event] = 100 + event % 200 }
  expect_no_extra_record(
    bodies,
    List.filled_by(1000, event => event % 19 != 3),
    List.filled_by(1000, event => event % 7 != 2),
    32,
  )
}

// A sensor stays in one state for a while, and each relay is up or down for a while.
data Phase { state: samples.Body, length: Digit, is_first_up: Bool, is_second_up: Bool }

// Returns the two archives. The relays are at most 27 units of time apart.
fn relayed_in_phases(phases: [Phase], delays: (Digit, Digit)) -> List<Text> {
  phase_of = phases.flat_map(phase => List.filled(2 + 2 * phase.length, phase))
  bodies = phase_of.map(phase => Int(phase.state))
  [
    relayed(bodies, 3 * delays.0, event => phase_of[event].is_first_up),
    relayed(bodies, 3 * delays.1, event => phase_of[event].is_second_up),
  ]
}

test "whatever a sensor's states and two relays' outages, crowding costs no match and no closeness" (
  phases: [Phase; 12],
  delays: (Digit, Digit),
) {
  expect_best_score(grouped_within(30, relayed_in_phases(phases, delays), Effort {
    limit: 4,
    radius: 1024,
  }))
}

test "crowding costs two archives nothing, if times go forward and there's no lone alarm" (
  drawn: List<Drawn>,
  window: Digit,
) {
  archives = deal(drawn.sorted_by(each => each.time), 2)
  if rulebook.lone_pairs(copies_of(archives[0]), copies_of(archives[1]), window).is_empty() {
    expect_best_score(grouped_within(window, archives, Effort { limit: 4, radius: 1024 }))
  }
}

test "a window that's too wide to align makes no extra records, if the delay is in the radius" (
  phases: [Phase; 12],
  delays: (Digit, Digit),
) {
  carried = phases.filter(phase => phase.is_first_up or phase.is_second_up)
  expect grouped_within(200, relayed_in_phases(phases, delays), Effort {
    limit: 4,
    radius: 28,
  }).records.size <= carried.sum(phase => 2 + 2 * phase.length)
}
