// What becomes of a study under a plan, and how the outcomes of many studies add up.
import ./plan { Look, Plan }
import ./study { Study, Week, last_week }

pub type Outcome = early_win | final_win | given_up | final_loss

pub fn Outcome.is_win(self) -> Bool { self is :early_win | :final_win }

// Reaching a threshold is enough to stop a study, but it has to be strictly below a floor.
spec fn crosses(study: Study, look: Look) -> Bool {
  study.score(look.week) >= look.threshold
    or (look.floor is some(floor) and study.score(look.week) < floor)
}

spec fn gets_to(week: Week, plan: Plan, study: Study) -> Bool {
  every look in plan.looks {
    if look.week < week { not crosses(study, look) }
  }
}

// Gives the look whose threshold or floor stops the study, or none if it crosses neither.
pub fn first_crossing(plan: Plan, study: Study) -> Look? {
  claim (result is none) == every look in plan.looks { not crosses(study, look) }
  claim if result is some(stop) {
    plan.looks.has(stop) and crosses(study, stop) and gets_to(stop.week, plan, study)
  }

  plan.looks.first_where(look => is_over_threshold(study, look) or is_under_floor(study, look))
}

fn is_over_threshold(study: Study, look: Look) -> Bool { study.score(look.week) >= look.threshold }

fn is_under_floor(study: Study, look: Look) -> Bool {
  look.floor is some(floor) and study.score(look.week) < floor
}

// Gives the look at which the study stops with a win, or none if it ends without one.
pub fn winning_look(plan: Plan, study: Study) -> Look? {
  claim (result is not none) == outcome(plan, study).is_win()
  claim if result is some(stop) { plan.looks.has(stop) and stop.week == weeks_run(plan, study) }

  stop = try first_crossing(plan, study)
  if is_over_threshold(study, stop) { stop } else { none }
}

// Gives the look at which the study is given up, or none if it isn't.
pub fn giving_up_look(plan: Plan, study: Study) -> Look? {
  claim (result is not none) == (outcome(plan, study) == :given_up)
  claim if result is some(stop) { plan.looks.has(stop) and stop.week == weeks_run(plan, study) }

  stop = try first_crossing(plan, study)
  if is_under_floor(study, stop) { stop } else { none }
}

pub fn weeks_run(plan: Plan, study: Study) -> Week {
  // It runs until a look finds it over a threshold or under a floor, or to the end, and no further.
  claim result == last_week
    or any look in plan.looks { look.week == result and crosses(study, look) }
  claim gets_to(result, plan, study)

  first_crossing(plan, study)?.week else last_week
}

pub fn outcome(plan: Plan, study: Study) -> Outcome {
  claim (result == :early_win) == any look in plan.looks {
    look.week < last_week
      and study.score(look.week) >= look.threshold
      and gets_to(look.week, plan, study)
  }

  claim (result == :given_up) == any look in plan.looks {
    look.floor is some(floor) and study.score(look.week) < floor and gets_to(look.week, plan, study)
  }

  claim (result == :final_loss) == every look in plan.looks { not crosses(study, look) }

  stop = first_crossing(plan, study) else return :final_loss
  if is_under_floor(study, stop) { return :given_up }
  if stop.week < last_week { :early_win } else { :final_win }
}

// `weeks` is the length of all the studies together.
pub data Tally { early_wins: Int, final_wins: Int, given_up: Int, final_losses: Int, weeks: Int }

pub fn Tally.wins(self) -> Int { @early_wins + @final_wins }

pub fn Tally.losses(self) -> Int { @given_up + @final_losses }

pub fn Tally.total(self) -> Int { @wins() + @losses() }

pub fn Tally.average_weeks(self) -> F64 { F64(@weeks) / F64(@total()) }

pub fn tally(plan: Plan, studies: [Study]) -> Tally {
  // Each study is counted once, under its own outcome.
  claim result.early_wins + result.final_wins + result.given_up + result.final_losses
    == studies.size
  claim result.early_wins == studies.count(study => outcome(plan, study) == :early_win)
  claim result.final_wins == studies.count(study => outcome(plan, study) == :final_win)
  claim result.given_up == studies.count(study => outcome(plan, study) == :given_up)
  claim result.final_losses == studies.count(study => outcome(plan, study) == :final_loss)
  claim result.wins() == studies.count(study => outcome(plan, study).is_win())
  claim result.losses() == studies.count(study => not outcome(plan, study).is_win())
  claim result.weeks == studies.sum(study => weeks_run(plan, study))

  var counted = Tally { early_wins: 0, final_wins: 0, given_up: 0, final_losses: 0, weeks: 0 }
  for study in studies {
    counted.weeks += weeks_run(plan, study)
    match outcome(plan, study) {
      :early_win => counted.early_wins += 1
      :final_win => counted.final_wins += 1
      :given_up => counted.given_up += 1
      :final_loss => counted.final_losses += 1
    }
  }

  counted
}

// No study is stopped, or kept going, by results that haven't come in yet.
pub proof fn the_future_changes_nothing(plan: Plan, study: Study, other: Study) {
  require every i in 0..weeks_run(plan, study) { other.scores[i] == study.scores[i] }
  claim first_crossing(plan, other) == first_crossing(plan, study)
  claim outcome(plan, other) == outcome(plan, study)
}

// Adding looks or lowering thresholds never takes a win away, or makes it come later, so long as no
// floor is added or raised.
pub proof fn peeking_only_adds_wins(strict: Plan, lax: Plan, study: Study) {
  require every look in strict.looks {
    any other in lax.looks {
      other.week == look.week and other.threshold <= look.threshold
    }
  }

  require every other in lax.looks {
    if other.floor is some(floor) {
      any look in strict.looks {
        look.week == other.week and look.floor is some(higher) and higher >= floor
      }
    }
  }

  claim if outcome(strict, study).is_win() { outcome(lax, study).is_win() }
  claim if outcome(strict, study) != :given_up { weeks_run(lax, study) <= weeks_run(strict, study) }
}

// Obeying floors never adds a victory or lengthens a study. It changes only those that it gives up.
pub proof fn floors_only_cut_studies_short(plan: Plan, study: Study) {
  spec overruled = plan.without_floors()
  claim weeks_run(plan, study) <= weeks_run(overruled, study)
  claim if outcome(plan, study) != :given_up {
    outcome(plan, study) == outcome(overruled, study)
      and weeks_run(plan, study) == weeks_run(overruled, study)
  }
}

// With no floors nothing is given up, and a study wins just if it reaches some look's threshold.
pub proof fn thresholds_alone_decide(plan: Plan, study: Study) {
  require not plan.has_floors()
  claim outcome(plan, study) != :given_up
  claim outcome(plan, study).is_win()
    == any look in plan.looks { study.score(look.week) >= look.threshold }
  claim (outcome(plan, study) == :early_win) == any look in plan.looks {
    look.week < last_week and study.score(look.week) >= look.threshold
  }

  claim every look in plan.looks {
    if study.score(look.week) >= look.threshold { weeks_run(plan, study) <= look.week }
  }
}
