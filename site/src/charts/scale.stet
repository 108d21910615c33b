// Where weeks and scores fall on a chart. In its SVG, x is a week and y is a score with its sign
// flipped. What's laid over the SVG is placed in percentages, so that it keeps its size on a phone.
import ../rules/study { Score, last_week }

pub const top_score = 530
pub const bottom_score = -300
pub const score_span = top_score - bottom_score

pub fn percent_across(week: Int) -> F64 { 100.0 * F64(week) / F64(last_week) }

pub fn percent_down(score: Score) -> F64 {
  100.0 * F64(top_score - score.clamp(bottom_score, top_score)) / F64(score_span)
}

// An SVG path from the start of a study through each of these weeks' scores.
pub fn path_through(scores: [Score]) -> Text {
  var path = "M0 0"
  for i, score in scores { path.add("L{i + 1} {-score}") }
  path
}

// How many weeks and how many hundredths a share of the plot's width or height covers.
pub fn weeks_in(share: F64) -> Int { (share * F64(last_week)).round().to_int_clamped(-999, 999) }

pub fn hundredths_in(share: F64) -> Int {
  (share * F64(score_span)).round().to_int_clamped(-9999, 9999)
}

expect path_through([50, -20]) == "M0 0L1 -50L2 20"
expect percent_down(top_score + 1) == 0.0 and percent_down(bottom_score) == 100.0
expect weeks_in(-0.26) == -10 and hundredths_in(0.1) == 83
