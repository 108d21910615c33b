// The four sides of the trade, each against its goal.
import ../rules/goals { Goal }
import ../rules/report { Report }
import ../wording { length_text, overruled_text }

const near_miss = 0.3

// Each gauge's color, and the reading that fills its meter.
table tone_and_scale(goal: Goal) -> (Literal, F64) {
  :few_false_alarms => ("false-alarm", 10.0)
  :few_misses       => ("missed", 30.0)
  :short_trials     => ("found", 40.0)
  :little_waste     => ("given-up", 40.0)
}

pub view Gauges(report: Report, has_floors: Bool) {
  live goals_met = Goal.all.count(goal => goal.is_met(report))

  <div class="trade">
    <p class="kicker">"Estimates from the practice batch"</p>
    <Gauge goal={:few_false_alarms} report={report} figure={report.false_alarms().text()}>
      "of useless pills are crowned (95% interval {report.false_alarms().interval_text()})"
    </Gauge>
    <Gauge goal={:few_misses} report={report} figure={report.missed_effects().text()}>
      "of working pills are missed (95% interval {report.missed_effects().interval_text()})"
    </Gauge>
    <Gauge goal={:short_trials} report={report} figure={length_text(report.time_to_answer())}>
      "on average if the pill works, and {report.early_answers().text()} of those trials give an early answer"
    </Gauge>
    <Gauge goal={:little_waste} report={report} figure={length_text(report.time_on_useless())}>
      "on average if the pill does nothing"
    </Gauge>
    <p class="note on-floors">
      if has_floors {
        {overruled_text(report)}
      } else {
        "This plan has no floors, so a useless pill runs all 40 weeks unless it’s crowned first."
      }
    </p>
    <p class="progress" class.done={@goals_met == Goal.all.size} role="status">
      if @goals_met == Goal.all.size {
        "All four goals met. But will they hold on new studies?"
      } else {
        "{@goals_met} of {Goal.all.size} goals met"
      }
    </p>
  </div>
}

view Gauge(goal: Goal, report: Report, figure: Str, children: view()) {
  (tone, full_scale) = tone_and_scale(goal)

  <div class="gauge {tone}">
    <h3>{goal.title}</h3>
    <p class="figure">{figure}</p>
    <p class="note meaning">children()</p>
    <div class="meter">
      <span
        class="filled"
        style.width="{min(100.0, 100.0 * goal.measure(report) / full_scale)}%"
      ></span>
      <span class="limit" style.left="{100.0 * goal.limit() / full_scale}%"></span>
    </div>
    <p class="goal" class.met={goal.is_met(report)}>"{standing(goal, report)} {goal.limit_text}"</p>
  </div>
}

// A near miss may round to the limit itself, or be only the luck of this batch.
fn standing(goal: Goal, report: Report) -> Str {
  if goal.is_met(report) { return "✓ Within" }
  if goal.measure(report) <= goal.limit() + near_miss { "≈ Just over" } else { "✗ Over" }
}
