// How a plan did on a batch, in the terms of the trade that it makes.
import ./batch { Batch, PracticeBatch }
import ./estimate { Estimate, win_rate }
import ./outcome { Tally, floors_only_cut_studies_short, outcome, tally, weeks_run }
import ./plan { Plan, differ_only_in_floors, overruling_makes_them_one }

// `useless` and `working` obey the floors. `overruled` is the useless drugs again, with every floor
// overruled.
pub data Report { useless: Tally, working: Tally, overruled: Tally }

pub fn Report.of(plan: Plan, batch: Batch) -> Report {
  claim result.useless == tally(plan, batch.useless)
    and result.working == tally(plan, batch.working)
  claim result.overruled == tally(plan.without_floors(), batch.useless)

  useless = tally(plan, batch.useless)
  overruled = if plan.has_floors() { tally(plan.without_floors(), batch.useless) } else { useless }
  Report { useless, working: tally(plan, batch.working), overruled }
}

// What chapter three shows. Its type keeps out any studies but the practice batch's.
pub fn Report.in_practice(plan: Plan, practice: PracticeBatch) -> Report {
  claim result.useless == tally(plan, practice.useless)
  claim result.working == tally(plan, practice.working)
  claim result.overruled == tally(plan.without_floors(), practice.useless)

  Report.of(plan, practice)
}

// Useless drugs that won. A committee may overrule a floor, so a plan gets no credit for its
// floors.
pub fn Report.false_alarms(self) -> Estimate { win_rate(@overruled) }

pub fn Report.false_alarms_if_obeyed(self) -> Estimate { win_rate(@useless) }

// Working drugs that never won, whether they were given up or ran to the end.
pub fn Report.missed_effects(self) -> Estimate {
  Estimate { count: @working.losses(), out_of: @working.total() }
}

// Working drugs that won before the last week.
pub fn Report.early_answers(self) -> Estimate {
  Estimate { count: @working.early_wins, out_of: @working.total() }
}

// The average length of a working drug's study, in weeks.
pub fn Report.time_to_answer(self) -> F64 { @working.average_weeks() }

pub fn Report.time_on_useless(self) -> F64 { @useless.average_weeks() }

// Each rate counts the right studies, out of all those of its kind.
pub proof fn rates_count_what_they_say(plan: Plan, batch: Batch) {
  spec report = Report.of(plan, batch)
  claim report.false_alarms().count
    == batch.useless.count(study => outcome(plan.without_floors(), study).is_win())
  claim report.false_alarms_if_obeyed().count
    == batch.useless.count(study => outcome(plan, study).is_win())
  claim report.missed_effects().count
    == batch.working.count(study => not outcome(plan, study).is_win())
  claim report.early_answers().count
    == batch.working.count(study => outcome(plan, study) == :early_win)
  claim report.false_alarms().out_of == batch.useless.size
  claim report.false_alarms_if_obeyed().out_of == batch.useless.size
  claim report.missed_effects().out_of == batch.working.size
  claim report.early_answers().out_of == batch.working.size
}

// The time is that of the working drugs, whether they were found or missed.
pub proof fn time_is_the_working_average(plan: Plan, batch: Batch) {
  spec report = Report.of(plan, batch)
  claim report.working.weeks == batch.working.sum(study => weeks_run(plan, study))
  claim report.time_to_answer() == F64(report.working.weeks) / F64(batch.working.size)
}

// This time is that of the useless drugs, with every floor obeyed.
pub proof fn time_on_useless_is_their_average(plan: Plan, batch: Batch) {
  spec report = Report.of(plan, batch)
  claim report.useless.weeks == batch.useless.sum(study => weeks_run(plan, study))
  claim report.time_on_useless() == F64(report.useless.weeks) / F64(batch.useless.size)
}

// No floor, added, moved or removed, changes the false alarms that a plan is judged by.
pub proof fn floors_never_change_false_alarms(a: Plan, b: Plan, batch: Batch) {
  require differ_only_in_floors(a, b)
  claim Report.of(a, batch).false_alarms() == Report.of(b, batch).false_alarms()

  overruling_makes_them_one(a, b)
}

// So a committee that obeys the floors is never worse off than the plan's figure says.
pub proof fn obeying_floors_adds_no_false_alarm(plan: Plan, batch: Batch) {
  spec report = Report.of(plan, batch)
  claim report.false_alarms_if_obeyed().count <= report.false_alarms().count

  prove every study in batch.useless {
    if outcome(plan, study).is_win() { outcome(plan.without_floors(), study).is_win() }
  } by {
    floors_only_cut_studies_short(plan, study)
  }
}
