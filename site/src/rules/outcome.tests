import ./batch { Batch, practice_number }

// The score is 0 in every week that isn't listed.
fn study_with(peaks: [(Int, Int)]) -> Study {
  var scores = List.filled(last_week, 0)
  for (week, score) in peaks { scores[week - 1] = score }
  Study { scores }
}

test "a study stops at its first crossing, and reaching the threshold is enough" {
  plan = Plan.regular(10, 196)
  study = study_with([(10, 195), (20, 196), (30, 400)])
  expect weeks_run(plan, study) == 20 and outcome(plan, study) == :early_win
}

test "a peak between looks, or a dive, is no win" {
  plan = Plan.regular(10, 196)
  study = study_with([(15, 400), (20, -400)])
  expect weeks_run(plan, study) == 40 and outcome(plan, study) == :no_win
}

test "a study that crosses at every look is counted once" {
  studies = [study_with([(20, 300), (40, 300)]), study_with([(40, 300)]), study_with([])]
  expect tally(Plan.regular(20, 196), studies)
    == Tally { early_wins: 1, final_wins: 1, no_wins: 1, weeks: 100 }
}

// Armitage, McPherson and Rowe (1969) give two-sided rates, of which half are wins.
test "false alarms grow with the looks as the published table says" {
  studies = Batch(practice_number).useless
  for (gap, published) in [(40, 0.050), (20, 0.083), (8, 0.142), (4, 0.193), (2, 0.248)] {
    rate = F64(tally(Plan.regular(gap, 196), studies).wins()) / F64(studies.size)
    expect rate.is_near(published / 2.0, 0.15 * published / 2.0)
  }
}
