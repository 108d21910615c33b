test "any plan reads back as it was written" (final: Threshold, looks: List<Look>) {
  var plan = Plan.regular(40, final)
  for look in looks { _ = plan.add_look(look) }
  expect read(write(plan)) == plan
}

test "a damaged link is no plan" {
  expect read(each("", "40", "20-280", "40-99", "41-200", "30-200_20-200_40-200", "40-196_", "x-y"))
    is none
}
