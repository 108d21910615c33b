import ../helpers { call_for, call_in, chance_by_luck }

fn finding_at(count: Int) -> Str { finding(Promise.given(Estimate { count, out_of: 5000 })) }

expect [80, 81, 103, 104, 146, 147, 169, 170].map(count => call_in(finding_at(count))) == [
  "keeps",
  "probably keeps",
  "probably keeps",
  "neither",
  "neither",
  "probably breaks",
  "probably breaks",
  "breaks",
]

expect finding_at(146).contains("consistent") and finding_at(104).contains("consistent")
expect finding_at(80).contains("room to spare")

test "a verdict is as sure as its count allows" {
  for count in 0..=5000 { expect call_in(finding_at(count)) == call_for(count) }
}

test "luck is announced as fact on fewer than one batch in 10,000" {
  expect chance_by_luck(count => call_in(finding_at(count)) is "keeps" | "breaks") < 0.0001
}

test "luck brings each “probably” on about one batch in 40, as the page says" {
  call = each("probably keeps", "probably breaks")
  expect (1.0 / chance_by_luck(count => call_in(finding_at(count)) == call)).is_near(40.0, 5.0)
}
