import ./batch { Batch, practice_number }

test "five equal looks tune to near Pocock's 2.41, from below or from above" {
  practice = Batch(practice_number)
  expect shift_needed(Plan.regular(8, 196), practice) == 48
  expect shift_needed(Plan.regular(8, 500), practice) == -256
  expect shift_needed(Plan.regular(8, 244), practice) == 0
}

test "even a look in every week can be made safe" {
  practice = Batch(practice_number)
  weekly = Plan.regular(1, lowest_threshold)
  shift = shift_needed(weekly, practice) else panic("it should be tunable")
  expect 118 <= tally(weekly.raised_by(shift), practice.useless).wins() <= 125
}

test "floors make no difference to tuning, however high they are" {
  var plan = Plan.regular(8, 196)
  floor = each(-200, 0, 146)
  for index in 0..4 { plan.set_floor(index, floor) }
  expect shift_needed(plan, Batch(practice_number)) == 48
}
