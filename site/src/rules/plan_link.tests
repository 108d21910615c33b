test "any plan of up to ten looks reads back as it was written" (
  final: Threshold,
  looks: List<Look>,
) {
  var plan = Plan.regular(40, final)
  for look in looks { _ = plan.add_look(look) }
  if plan.looks.size <= 10 {
    expect read(write(plan)) == plan
  } else {
    expect read(write(plan)) is none
  }
}

test "a damaged link is no plan" {
  expect read(each("", "40", "20-280", "40-99", "41-200", "30-200_20-200_40-200", "40-196_", "x-y"))
    is none
}

test "a link has room for ten looks, and no more" {
  var plan = Plan.regular(4, 200)
  expect plan.looks.size == 10 and read(write(plan)) == plan
  _ = plan.add_look(Look { week: 1, threshold: 200 })
  expect read(write(plan)) is none
}
