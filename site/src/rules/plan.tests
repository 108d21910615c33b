fn at(week: Week) -> Look { Look { week, threshold: 200 } }

test "a plan needs its looks in order, and a final one" {
  expect Plan.of([at(10), at(40)]) is not none
  expect Plan.of([]) is none
  expect Plan.of([at(10)]) is none
  expect Plan.of([at(20), at(10), at(40)]) is none
  expect Plan.of([at(40), at(40)]) is none
}

test "regular looks count back from the last week" {
  expect Plan.regular(40, 200).looks == [at(40)]
  expect Plan.regular(15, 200).looks == [at(10), at(25), at(40)]
  expect Plan.regular(1, 200).looks.size == 40
}

test "a look can't pass its neighbors or leave the chart, and the final one keeps its week" {
  var plan = Plan.regular(10, 200)
  plan.move_look(1, 99, 999)
  plan.move_look(0, -5, -5)
  plan.move_look(3, 35, 250)
  expect plan.looks.map(look => (look.week, look.threshold))
    == [(1, 100), (29, 500), (30, 200), (40, 250)]
}

test "a look is added in order, and only to a free week" {
  var plan = Plan.regular(20, 200)
  expect plan.add_look(at(30)) == 1
  expect plan.add_look(at(20)) is none
  expect plan.looks == [at(20), at(30), at(40)]
}

test "any look but the final one can be removed" {
  var plan = Plan.regular(20, 200)
  plan.remove_look(1)
  expect plan.looks == [at(20), at(40)]
  plan.remove_look(0)
  plan.remove_look(0)
  expect plan.looks == [at(40)]
}

test "suggested looks halve the longest wait, until every week has one" {
  var plan = Plan.regular(40, 200)
  expect plan.suggested_look() == at(20)
  for _ in 1..last_week { expect plan.add_look(plan.suggested_look()) is not none }
  expect plan == Plan.regular(1, 200)
}
