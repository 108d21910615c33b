// How numbers are written on the page.
import ./rules/estimate { Estimate }
import ./rules/plan { Plan, usual_threshold }
import ./rules/report { Report }
import ./rules/study { Score, Week, p_value }

pub fn z_text(score: Score) -> Text {
  sign = if score < 0 { "−" } else { "" }
  "{sign}{score.abs() / 100}.{(score.abs() % 100).zero_pad(2)}"
}

// A field has the keyboard's hyphen in place of a minus sign, as if she had typed the score.
pub fn z_field_text(score: Score) -> Text { z_text(score).replace("−", "-") }

// A small p gets a fourth decimal, so that strict thresholds can be told apart.
pub fn p_text(score: Score) -> Text {
  p = p_value(score)
  if p < 0.0001 { return "< 0.0001" }
  p.to_fixed(if p < 0.01 { 4 } else { 3 })
}

// At z = 1.96 a trial is significant, but its p of 0.049996 would round up to 0.050.
pub fn trial_p_text(score: Score) -> Text {
  if score == usual_threshold { "< 0.05" } else { p_text(score) }
}

pub fn minutes_text(minutes: F64) -> Text {
  whole = minutes.round().to_int() else panic("a study's minutes are finite")
  sign = if whole < 0 { "−" } else if whole > 0 { "+" } else { "" }
  "{sign}{whole.abs()} min"
}

pub fn length_text(weeks: F64) -> Text { "{weeks.to_fixed(1)} wk" }

// Both chapters say this of a plan that has floors.
pub fn overruled_text(report: Report) -> Text {
  (judged, obeyed) = (report.false_alarms(), report.false_alarms_if_obeyed())
  "False alarms count as if every floor were overruled: {with_count(judged)}. They’re {with_count(obeyed)} if every floor is obeyed."
}

fn with_count(rate: Estimate) -> Text { "{rate.text()} ({rate.count.with_commas()})" }

// The plan in words that could go in a protocol.
pub fn plan_text(plan: Plan) -> Text {
  thresholds = any_of(plan.looks.map(look => clause(look.threshold, look.week)))
  floors = plan.looks.filter_map(look => look.floor.map(floor => clause(floor, look.week)))
  if plan.looks.size == 1 {
    return "Look once, and declare victory if z reaches {thresholds}."
  }

  winning = "Stop and declare victory the first time that z reaches {thresholds}."
  if floors.is_empty() { winning } else { "{winning} Give up if z is below {any_of(floors)}." }
}

fn clause(score: Score, week: Week) -> Text { "{z_text(score)} in week {week}" }

fn any_of(clauses: [Text]) -> Text {
  final = clauses[clauses.size - 1]
  if clauses.size == 1 { final } else { "{clauses[..clauses.size - 1].join(", ")} or {final}" }
}

expect plan_text(Plan.regular(40, 196))
  == "Look once, and declare victory if z reaches 1.96 in week 40."

expect plan_text(Plan.regular(15, 230))
  .ends_with("2.30 in week 10, 2.30 in week 25 or 2.30 in week 40.")

expect [z_text(196), z_text(-5), z_text(0)] == ["1.96", "−0.05", "0.00"]
expect [196, -5, 0].map(z_field_text) == ["1.96", "-0.05", "0.00"]
expect [p_text(196), p_text(295), p_text(456)] == ["0.050", "0.0032", "< 0.0001"]
expect [195, 196, 197, -196].map(trial_p_text) == ["0.051", "< 0.05", "0.049", "0.050"]

expect [minutes_text(19.6), minutes_text(-0.2), minutes_text(-7.0)]
  == ["+20 min", "0 min", "−7 min"]
