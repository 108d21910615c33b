fn of(count: Int, out_of: Int) -> Estimate { Estimate { count, out_of } }

test "a rate is shown to a tenth of a percent" {
  expect [of(0, 5000), of(123, 5000), of(1, 2000), of(5000, 5000)].map(rate => rate.text())
    == ["0.0%", "2.5%", "0.1%", "100.0%"]
}

// The examples are from Newcombe, Statistics in Medicine 17 (1998), table 1.
test "intervals match the published ones" {
  expect of(81, 263).interval_text() == "25.5 to 36.6%"
  expect of(15, 148).interval_text() == "6.2 to 16.0%"
  expect of(0, 20).interval_text() == "0.0 to 16.1%"
  expect of(1, 29).interval_text() == "0.6 to 17.2%"
}
