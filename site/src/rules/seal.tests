import ./batch { practice_number }

test "even the lowest draw is neither the practice batch nor the one that's open" {
  current = each(practice_number, 7)
  Random.below.answer_next(0)
  expect draw(current) == current + 1
}
