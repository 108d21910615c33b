import ./batch { Batch, practice_number }

test "the wins at each look add up to all the wins" {
  (plan, practice) = (Plan.regular(8, 196), Batch(practice_number))
  expect stops_by_look(plan, practice).map(stops => stops.crowned) == [124, 105, 69, 42, 31]
  expect tally(plan, practice.useless).wins() == 371
}
