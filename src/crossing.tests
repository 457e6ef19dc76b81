test "floors and ceilings leave a record the gap between its matched neighbors" {
  places: List<Size?> = [none, some(6), none, some(2)]
  var floors = [0; 4], ceilings = [9; 4]
  raise_floors([3, 2, 1, 0], places, edit floors)
  lower_ceilings([3, 2, 1, 0], places, edit ceilings)
  expect floors == [7, 3, 3, 0] and ceilings == [9, 9, 5, 5]
}

test "the later of two crossing matches is dropped" {
  var places: List<Size?> = [some(1), some(0), none, some(2)]
  drop_crossing([0, 1, 2, 3], edit places)
  expect places == [some(1), none, none, some(2)]
}
