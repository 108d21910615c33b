fn at(week: Week) -> Look { Look { week, threshold: 200 } }

test "a plan needs its looks in order, and a final one" {
  expect Plan.of([at(10), at(40)]) is not none
  expect Plan.of([]) is none
  expect Plan.of([at(10)]) is none
  expect Plan.of([at(20), at(10), at(40)]) is none
  expect Plan.of([at(40), at(40)]) is none
}

test "regular looks count back from the last week" {
  expect Plan.regular(40, 200).looks == [at(40)]
  expect Plan.regular(15, 200).looks == [at(10), at(25), at(40)]
  expect Plan.regular(1, 200).looks.size == 40
}
