test "any plan of up to ten looks reads back as it was written" (
  final: Threshold,
  looks: List<Look>,
) {
  var plan = Plan.regular(40, final)
  for look in looks { _ = plan.add_look(look) }
  if plan.looks.size <= 10 {
    expect read(write(plan)) == plan
  } else {
    expect read(write(plan)) is none
  }
}

test "a damaged link is no plan" {
  expect read(each("", "40", "20-280", "40-99", "41-200", "30-200_20-200_40-200", "40-196_", "x-y"))
    is none
}

test "a link has room for ten looks, and no more" {
  var plan = Plan.regular(4, 200)
  expect plan.looks.size == 10 and read(write(plan)) == plan
  _ = plan.add_look(Look { week: 1, threshold: 200 })
  expect read(write(plan)) is none
}

test "a floor follows its threshold after an f" {
  link = "8-456f-100_16-323f0_40-204"
  plan = read(link) else panic("it's a good link")
  expect plan.looks.map(look => (look.week, look.threshold)) == [(8, 456), (16, 323), (40, 204)]
  expect plan.looks.map(look => look.floor) == [-100, 0, none] and write(plan) == link
}

test "a floor may be at either of its limits" {
  floor = each(-200, 230)
  expect read("20-280f{floor}_40-198")?.looks[0].floor == floor
}

test "a link whose floor breaks a rule is no plan" {
  link = each(
    "20-280f231_40-198",
    "20-280f-201_40-198",
    "20-280f_40-198",
    "20-280_40-198f0",
    "20-280f0f0_40-198",
    "20-f0_40-198",
    "20-280f0.5_40-198",
    "20-280f99999999999999999999_40-198",
  )
  expect read(link) is none
}
