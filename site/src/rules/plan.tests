fn at(week: Week) -> Look { Look { week, threshold: 200 } }

test "a plan needs its looks in order, and a final one" {
  expect Plan.of([at(10), at(40)]) is not none
  expect Plan.of([]) is none
  expect Plan.of([at(10)]) is none
  expect Plan.of([at(20), at(10), at(40)]) is none
  expect Plan.of([at(40), at(40)]) is none
}

test "regular looks count back from the last week" {
  expect Plan.regular(40, 200).looks == [at(40)]
  expect Plan.regular(15, 200).looks == [at(10), at(25), at(40)]
  expect Plan.regular(1, 200).looks.size == 40
}

test "a look can't pass its neighbors or leave the chart, and the final one keeps its week" {
  var plan = Plan.regular(10, 200)
  plan.move_look(1, 99, 999)
  plan.move_look(0, -5, -5)
  plan.move_look(3, 35, 250)
  expect plan.looks.map(look => (look.week, look.threshold))
    == [(1, 100), (29, 500), (30, 200), (40, 250)]
}

test "a look is added in order, and only to a free week" {
  var plan = Plan.regular(20, 200)
  expect plan.add_look(at(30)) == 1
  expect plan.add_look(at(20)) is none
  expect plan.looks == [at(20), at(30), at(40)]
}

test "any look but the final one can be removed" {
  var plan = Plan.regular(20, 200)
  plan.remove_look(1)
  expect plan.looks == [at(20), at(40)]
  plan.remove_look(0)
  plan.remove_look(0)
  expect plan.looks == [at(40)]
}

test "suggested looks halve the longest wait, until every week has one" {
  var plan = Plan.regular(40, 200)
  expect plan.suggested_look() == at(20)
  for _ in 1..last_week { expect plan.add_look(plan.suggested_look()) is not none }
  expect plan == Plan.regular(1, 200)
}

fn floors(plan: Plan) -> List<Floor?> { plan.looks.map(look => look.floor) }

test "a floor gets the nearest value that fits, and the final look gets none" {
  var plan = Plan.regular(10, 280)
  for index, floor in [-300, 1, 400, 0] { plan.set_floor(index, floor) }
  expect floors(plan) == [-200, 1, 230, none]
  plan.set_floor(1, none)
  expect floors(plan) == [-200, none, 230, none]
}

test "a threshold pushes its floor down if it must, and never pulls it up" {
  var plan = Plan.regular(15, 300)
  plan.set_floor(0, 200)
  plan.set_floor(1, 0)
  expect floors(plan.raised_by(-50)) == [200, 0, none]
  expect floors(plan.raised_by(-51)) == [199, 0, none]
  expect floors(plan.raised_by(100)) == [200, 0, none]
  plan.move_look(0, 10, -999)
  plan.move_look(0, 10, 300)
  expect floors(plan) == [50, 0, none]
}

test "a floor moves and goes with its look, and a suggested look doesn't copy it" {
  var plan = Plan.regular(20, 200)
  plan.set_floor(0, -50)
  plan.move_look(0, 30, 200)
  expect plan.looks == [Look { week: 30, threshold: 200, floor: -50 }, at(40)]
  expect plan.suggested_look() == at(15)
  plan.remove_look(0)
  expect plan.looks == [at(40)]
}
