import ./batch { Batch, practice_number }

// The score is 0 in every week that isn't listed.
fn study_with(peaks: [(Int, Int)]) -> Study {
  var scores = List.filled(last_week, 0)
  for (week, score) in peaks { scores[week - 1] = score }
  Study { scores }
}

test "a study stops at its first crossing, and reaching the threshold is enough" {
  plan = Plan.regular(10, 196)
  study = study_with([(10, 195), (20, 196), (30, 400)])
  expect weeks_run(plan, study) == 20 and outcome(plan, study) == :early_win
}

test "a peak between looks, or a dive, is no win" {
  plan = Plan.regular(10, 196)
  study = study_with([(15, 400), (20, -400)])
  expect weeks_run(plan, study) == 40 and outcome(plan, study) == :final_loss
}

test "a study that crosses at every look is counted once" {
  studies = [study_with([(20, 300), (40, 300)]), study_with([(40, 300)]), study_with([])]
  expect tally(Plan.regular(20, 196), studies)
    == Tally { early_wins: 1, final_wins: 1, given_up: 0, final_losses: 1, weeks: 100 }
}

// Armitage, McPherson and Rowe (1969) give two-sided rates, of which half are wins.
test "false alarms grow with the looks as the published table says" {
  studies = Batch(practice_number).useless
  for (gap, published) in [(40, 0.050), (20, 0.083), (8, 0.142), (4, 0.193), (2, 0.248)] {
    rate = F64(tally(Plan.regular(gap, 196), studies).wins()) / F64(studies.size)
    expect rate.is_near(published / 2.0, 0.15 * published / 2.0)
  }
}

fn with_floors(floors: [Int]) -> Plan {
  var plan = Plan.regular(10, 196)
  for index, floor in floors { plan.set_floor(index, floor) }
  plan
}

test "a study is given up at the first floor that it's below, and goes on if it's on one" {
  plan = with_floors([-50, 0, 100])
  study = study_with([(10, -50), (15, -400), (20, -1), (30, 400)])
  expect weeks_run(plan, study) == 20 and outcome(plan, study) == :given_up
  expect winning_look(plan, study) is none and outcome(plan.without_floors(), study) == :early_win
}

test "a floor can't take back a win that came before it" {
  (plan, study) = (with_floors([0, 0, 0]), study_with([(20, 196), (30, -400)]))
  expect weeks_run(plan, study) == 20 and outcome(plan, study) == :early_win
}

test "each of the four outcomes is counted, with the weeks that it ran" {
  studies = [[(20, 300)], [(40, 300)], [(10, -1), (20, -1)], [(30, -1)], [(40, -300)]]
  expect tally(with_floors([0, 0, 0]), studies.map(peaks => study_with(peaks)))
    == Tally { early_wins: 1, final_wins: 1, given_up: 2, final_losses: 1, weeks: 140 }
}
