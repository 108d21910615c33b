// The habit of peeking that's being tried on the useless pills.
import ../practice
import ../rules/batch { batch_size }
import ../rules/estimate { Estimate, win_rate }
import ../rules/outcome { first_crossing, tally }
import ../rules/plan { Plan, Threshold, nearest_threshold, usual_threshold }
import ../rules/study { Week }
import ../trial/desk

// Each row keeps all the looks of the row above, so it keeps all of its victories too.
pub table Pace | label: Str         | gap: Week {
  once         | "Once, at the end" | 40
  twice        | "Every 20 weeks"   | 20
  quarterly    | "Every 10 weeks"   | 10
  often        | "Every 5 weeks"    | 5
  weekly       | "Every week"       | 1
}

pub var pace = Pace.weekly
pub var uses_own_threshold = false

pub live own_threshold: Threshold? = desk.convincing_score.map(score => nearest_threshold(score))

pub live threshold: Threshold = if @uses_own_threshold {
  @own_threshold else usual_threshold
} else {
  usual_threshold
}

pub live plan = Plan.regular(@pace.gap, @threshold)

pub fn choose_pace(chosen: Pace) { @pace = chosen }

pub fn use_own_threshold(is_used: Bool) { @uses_own_threshold = is_used }

pub fn false_victories(how_often: Pace, bar: Threshold) -> Estimate {
  win_rate(tally(Plan.regular(how_often.gap, bar), practice.batch.useless))
}

// These are indexes in the batch. The study under the pointer is followed on the chart for as long
// as it's there, and then the one that was picked comes back.
var picked: Int? = none
var pointed_at: Int? = none
pub live followed = if @pointed_at is not none { @pointed_at } else { @picked }

// For each study in turn, the week in which it was crowned.
pub live crowning_weeks: List<Week?> =
  practice.batch.useless.map(study => first_crossing(@plan, study)?.week)

pub fn pick(index: Int) { @picked = index }

pub fn point_at(index: Int?) { @pointed_at = index }

pub fn pick_next_victory() {
  @pointed_at = none
  start = (@picked else -1) + 1
  for step in 0..batch_size {
    index = (start + step) % batch_size
    if @crowning_weeks[index] is not none {
      @picked = index
      return
    }
  }
}
