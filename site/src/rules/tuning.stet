// Fits a plan's thresholds to the practice batch. Its type keeps any other batch out.
import ./batch { PracticeBatch, batch_size }
import ./outcome { tally }
import ./plan {
  Plan, differ_only_in_floors, highest_threshold, lowest_threshold, overruling_makes_them_one,
}

// One in 40, or 2.5%, which is what a single look at p < 0.05 allows in the drug's favor.
const allowed_false_alarms = batch_size / 40

// A shift this large takes any threshold to its limit.
const widest_shift = highest_threshold - lowest_threshold

// A plan has to be safe even if every floor is overruled.
pub fn is_safe(plan: Plan, practice: PracticeBatch) -> Bool {
  claim result
    == (tally(plan.without_floors(), practice.useless).wins() * 1000 <= 25 * practice.useless.size)

  tally(plan.without_floors(), practice.useless).wins() <= allowed_false_alarms
}

// Gives how far to raise every threshold, or lower it if that's negative, so that the plan is only
// just safe. It's none if even the highest thresholds aren't.
pub fn shift_needed(plan: Plan, practice: PracticeBatch) -> Int? {
  claim (result is none) == not is_safe(plan.raised_by(widest_shift), practice)
  claim if result is some(shift) { is_safe(plan.raised_by(shift), practice) }
  claim if result is some(shift) {
    shift == -widest_shift or not is_safe(plan.raised_by(shift - 1), practice)
  }

  // `is_safe` drops the floors anyway, so this changes no answer. It's for the proof of
  // `floors_never_change_tuning`: plans that differ only in floors now make the very same search.
  bare = plan.without_floors()
  found = search_by_halves(bare, practice)
  proof floors_never_change_safety(plan, bare, widest_shift, practice)
  if found is some(shift) {
    proof floors_never_change_safety(plan, bare, shift, practice)
    proof floors_never_change_safety(plan, bare, shift - 1, practice)
  }

  found
}

fn search_by_halves(plan: Plan, practice: PracticeBatch) -> Int? {
  claim (result is none) == not is_safe(plan.raised_by(widest_shift), practice)
  claim if result is some(shift) {
    -widest_shift <= shift <= widest_shift
      and is_safe(plan.raised_by(shift), practice)
      and (shift == -widest_shift or not is_safe(plan.raised_by(shift - 1), practice))
  }

  if not is_safe(plan.raised_by(widest_shift), practice) { return none }
  var too_low = -widest_shift - 1, enough = widest_shift
  while enough - too_low > 1 {
    // The search closes in from both sides, with a safe plan above.
    invariant is_safe(plan.raised_by(enough), practice)

    // Below is an unsafe one, once the search has found any.
    invariant too_low < -widest_shift or not is_safe(plan.raised_by(too_low), practice)

    middle = too_low + (enough - too_low) / 2
    if is_safe(plan.raised_by(middle), practice) { enough = middle } else { too_low = middle }
  }

  enough
}

// No floor changes the thresholds that tuning gives.
pub proof fn floors_never_change_tuning(a: Plan, b: Plan, practice: PracticeBatch) {
  require differ_only_in_floors(a, b)
  claim shift_needed(a, practice) == shift_needed(b, practice)
  claim every shift in -widest_shift..=widest_shift {
    differ_only_in_floors(a.raised_by(shift), b.raised_by(shift))
  }

  overruling_makes_them_one(a, b)
}

proof fn floors_never_change_safety(a: Plan, b: Plan, shift: Int, practice: PracticeBatch) {
  require differ_only_in_floors(a, b) and shift.abs() <= widest_shift + 1
  claim is_safe(a.raised_by(shift), practice) == is_safe(b.raised_by(shift), practice)

  overruling_makes_them_one(a.raised_by(shift), b.raised_by(shift))
}
