// What becomes of a study under a plan, and how the outcomes of many studies add up.
import ./plan { Look, Plan }
import ./study { Study, Week, last_week }

pub type Outcome = early_win | final_win | no_win

// Gives the look at which the study stops with a win, or none if it ends without one.
pub fn first_crossing(plan: Plan, study: Study) -> Look? {
  claim (result is none) == every look in plan.looks { study.score(look.week) < look.threshold }
  claim if result is some(stop) {
    plan.looks.has(stop) and study.score(stop.week) >= stop.threshold
  }

  claim if result is some(stop) {
    every look in plan.looks {
      if look.week < stop.week { study.score(look.week) < look.threshold }
    }
  }

  plan.looks.first_where(look => study.score(look.week) >= look.threshold)
}

pub fn weeks_run(plan: Plan, study: Study) -> Week {
  // It runs until a look finds it over the threshold, or to the end, and no further.
  claim result == last_week or any look in plan.looks {
    look.week == result and study.score(result) >= look.threshold
  }

  claim every look in plan.looks {
    if study.score(look.week) >= look.threshold { result <= look.week }
  }

  first_crossing(plan, study)?.week else last_week
}

pub fn outcome(plan: Plan, study: Study) -> Outcome {
  claim (result == :early_win) == any look in plan.looks {
    look.week < last_week and study.score(look.week) >= look.threshold
  }

  claim (result == :no_win) == every look in plan.looks { study.score(look.week) < look.threshold }

  stop = first_crossing(plan, study) else return :no_win
  if stop.week < last_week { :early_win } else { :final_win }
}

// `weeks` is the length of all the studies together.
pub data Tally { early_wins: Int, final_wins: Int, no_wins: Int, weeks: Int }

pub fn Tally.wins(self) -> Int { @early_wins + @final_wins }

pub fn Tally.total(self) -> Int { @wins() + @no_wins }

pub fn Tally.average_weeks(self) -> F64 { F64(@weeks) / F64(@total()) }

pub fn tally(plan: Plan, studies: [Study]) -> Tally {
  // Each study is counted once, under its own outcome.
  claim result.early_wins + result.final_wins + result.no_wins == studies.size
  claim result.early_wins == studies.count(study => outcome(plan, study) == :early_win)
  claim result.final_wins == studies.count(study => outcome(plan, study) == :final_win)
  claim result.no_wins == studies.count(study => outcome(plan, study) == :no_win)
  claim result.weeks == studies.sum(study => weeks_run(plan, study))

  var counted = Tally { early_wins: 0, final_wins: 0, no_wins: 0, weeks: 0 }
  for study in studies {
    counted.weeks += weeks_run(plan, study)
    match outcome(plan, study) {
      :early_win => counted.early_wins += 1
      :final_win => counted.final_wins += 1
      :no_win => counted.no_wins += 1
    }
  }

  counted
}

// No study is stopped, or kept going, by results that haven't come in yet.
pub proof fn the_future_changes_nothing(plan: Plan, study: Study, other: Study) {
  require every i in 0..weeks_run(plan, study) { other.scores[i] == study.scores[i] }
  claim first_crossing(plan, other) == first_crossing(plan, study)
}

// Adding looks or lowering thresholds never takes a win away, or makes it come later.
pub proof fn peeking_only_adds_wins(strict: Plan, lax: Plan, study: Study) {
  require every look in strict.looks {
    any other in lax.looks {
      other.week == look.week and other.threshold <= look.threshold
    }
  }

  claim if outcome(strict, study) != :no_win { outcome(lax, study) != :no_win }
  claim weeks_run(lax, study) <= weeks_run(strict, study)
}
