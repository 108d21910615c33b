// What the reader is challenged to do with one plan. No preset manages all three.
import ./report { Report }

// A limit is a percentage of studies, except for the trial's length, where it's in weeks.
pub table Goal     | title: Str       | limit: F64 | limit_text: Str {
  few_false_alarms | "False alarms"   | 2.5        | "2.5%"
  few_misses       | "Missed effects" | 12.0       | "12%"
  short_trials     | "Time to answer" | 27.0       | "27 weeks"
}

pub fn Goal.measure(self, report: Report) -> F64 {
  match self {
    :few_false_alarms => report.false_alarms().percent()
    :few_misses => report.missed_effects().percent()
    :short_trials => report.working.average_weeks()
  }
}

pub fn Goal.is_met(self, report: Report) -> Bool { @measure(report) <= @limit }
