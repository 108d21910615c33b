// The habit of peeking that's being tried on the useless pills.
import ../practice
import ../rules/batch { batch_size }
import ../rules/estimate { Estimate }
import ../rules/pace { Pace }
import ../rules/plan { Threshold, nearest_threshold, usual_threshold }
import ../rules/stops
import ../trial/desk

pub var pace = Pace.weekly
pub var uses_own_threshold = false

pub live own_threshold: Threshold? = desk.convincing_score.map(score => nearest_threshold(score))

pub live threshold: Threshold = if @uses_own_threshold {
  @own_threshold else usual_threshold
} else {
  usual_threshold
}

pub live plan = @pace.plan(@threshold)

pub fn choose_pace(chosen: Pace) { @pace = chosen }

pub fn use_own_threshold(is_used: Bool) { @uses_own_threshold = is_used }

pub fn false_victories(how_often: Pace, bar: Threshold) -> Estimate {
  how_often.false_victories(bar, practice.batch)
}

// These are indexes in the batch. The study under the pointer is followed on the chart for as long
// as it's there, and then the one that was picked comes back.
var picked: Int? = none
var pointed_at: Int? = none
pub live followed = if @pointed_at is not none { @pointed_at } else { @picked }

pub live crowning_weeks = stops.crowning_weeks(@plan, practice.batch)
pub live crowned_by_look = stops.crowned_by_look(@plan, practice.batch)

// A pointer that's resting on the wall mustn't hide what the keyboard picks.
pub fn pick(index: Int) {
  @picked = index
  @pointed_at = none
}

pub fn point_at(index: Int?) { @pointed_at = index }

pub fn pick_next_victory() {
  start = (@picked else -1) + 1
  for step in 0..batch_size {
    index = (start + step) % batch_size
    if @crowning_weeks[index] is not none {
      pick(index)
      return
    }
  }
}
