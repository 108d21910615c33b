// What the reader is challenged to do with one plan. No preset manages all four.
import ./batch { Batch, PracticeBatch }
import ./estimate { Estimate }
import ./outcome { outcome, weeks_run }
import ./plan { Plan }
import ./report { Report }
import ./tuning { is_safe }

// A limit is in tenths of a percent, except for a trial's length, where it's in tenths of a week.
pub table Goal     | title: Str               | limit_tenths: Int | limit_text: Str {
  few_false_alarms | "False alarms"           | 25                | "2.5%"
  few_misses       | "Missed effects"         | 120               | "12%"
  short_trials     | "Time to answer"         | 270               | "27 weeks"
  little_waste     | "Time on a useless pill" | 250               | "25 weeks"
}

pub fn Goal.limit(self) -> F64 { F64(@limit_tenths) / 10.0 }

pub fn Goal.measure(self, report: Report) -> F64 {
  match self {
    :few_false_alarms => report.false_alarms().percent()
    :few_misses => report.missed_effects().percent()
    :short_trials => report.time_to_answer()
    :little_waste => report.time_on_useless()
  }
}

// Compares whole numbers, so that rounding can't decide a result that's right at the limit.
pub fn Goal.is_met(self, report: Report) -> Bool {
  (tenths, studies) = match self {
    :few_false_alarms => (1000 * report.overruled.wins(), report.overruled.total())
    :few_misses => (1000 * report.working.losses(), report.working.total())
    :short_trials => (10 * report.working.weeks, report.working.total())
    :little_waste => (10 * report.useless.weeks, report.useless.total())
  }

  tenths <= @limit_tenths * studies
}

// What a batch can show of the promise of 2.5% false alarms.
pub type Promise = kept | probably_kept | too_close_to_tell | probably_broken | broken

// A plan that's exactly at 2.5% has about 125 false alarms. Luck takes it to each "probably" on
// about one batch in 40, and beyond them on fewer than one in 10,000.
pub fn Promise.given(false_alarms: Estimate) -> Promise {
  require false_alarms.out_of == 5000

  match false_alarms.count {
    ..=80 => :kept
    81..=103 => :probably_kept
    104..=146 => :too_close_to_tell
    147..=169 => :probably_broken
    else => :broken
  }
}

// Each goal is judged on its own half of the batch, exactly, and reaching the limit is enough.
pub proof fn goals_mean_what_they_say(plan: Plan, batch: Batch) {
  spec report = Report.of(plan, batch)
  spec crowned = batch.useless.count(study => outcome(plan.without_floors(), study).is_win())
  spec missed = batch.working.count(study => not outcome(plan, study).is_win())
  spec weeks = batch.working.sum(study => weeks_run(plan, study))
  spec wasted = batch.useless.sum(study => weeks_run(plan, study))
  claim Goal.few_false_alarms.is_met(report) == (1000 * crowned <= 25 * batch.useless.size)
  claim Goal.few_misses.is_met(report) == (100 * missed <= 12 * batch.working.size)
  claim Goal.short_trials.is_met(report) == (weeks <= 27 * batch.working.size)
  claim Goal.little_waste.is_met(report) == (wasted <= 25 * batch.useless.size)
}

// So a plan that has just been tuned is never shown as over its goal.
pub proof fn tuning_aims_at_the_goal(plan: Plan, practice: PracticeBatch) {
  claim is_safe(plan, practice) == Goal.few_false_alarms.is_met(Report.of(plan, practice))
}
