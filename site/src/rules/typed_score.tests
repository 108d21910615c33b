expect ["2,576", "2.575", "2.5749999999999999999999", "1,000", "0.995"].map(read)
  == [258, 258, 257, 100, 100]

expect ["−0.125", "-0.124", "-0.004", "-0.005"].map(read) == [-13, -12, 0, -1]
expect ["3", "3.", "+3", " 3 ", "003", ".5", "-,5"].map(read) == [300, 300, 300, 300, 300, 50, -50]
expect ["٢٫٥", "２．５", "۲.۵", "－２，５"].map(read) == [250, 250, 250, -250]

test "anything else isn't a number" {
  for text in ["", " ", ".", "-", "-.", "high", "1,000.5", "1.2.3", "1 000", "--1", "-+1", "1-"] {
    expect read(text) is none
  }

  for text in ["1e0", "2.5x", "2.500x", "2²", "1_0", "NaN", "∞"] { expect read(text) is none }
}

test "a number of any length is read" {
  expect (read("9".repeat(400)) else 0) > 500 and (read("-" + "9".repeat(400)) else 0) < -200
  expect read("0".repeat(400) + "2.57" + "4".repeat(400)) == 257
}

test "each number with four decimals gets the nearest hundredth, and a half goes away from zero" {
  for units in 0..60_000 {
    text = "{units / 10_000}.{(units % 10_000).zero_pad(4)}"
    score = read(text) else panic("it's a number")
    expect -50 < 100 * score - units <= 50
    expect read("−" + text.replace(".", ",")) == -score
  }
}

test "no text makes it panic" (text: Text) { _ = read(text) }
