import random

// The exact figures in this project's tests are worked out by test/reference.py.
test "a seed always gives the same study" {
  var rng = random.new(0)
  expect Study.simulate(:useless, edit rng).scores[..4] == [-2, -30, 69, 9]
}

test "a score converts to minutes by the standard error of its week" {
  study = Study { scores: List.filled(last_week, 200) }
  expect study.minutes_gained(10).is_near(24.0, 0.001)
  expect study.minutes_gained(40).is_near(12.0, 0.001)
}

test "p-values match the tables" {
  expect p_value(0) == 1.0
  expect p_value(196) < 0.05 < p_value(195)
  expect p_value(-258).is_near(0.00988, 0.00001)
}
