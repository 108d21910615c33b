import ./batch { Batch, practice_number }
import ./plan { Look, Plan }
import ./outcome { Tally }
import ./presets { Preset }

fn goals_met(plan: Plan, batch: Batch) -> List<Bool> {
  report = Report.of(plan, batch)
  Goal.all.map(goal => goal.is_met(report))
}

test "no preset meets every goal" {
  practice = Batch(practice_number)
  expect Preset.all.map(preset => goals_met(preset.plan(), practice)) == [
    [false, true, true, false],
    [false, true, false, false],
    [false, false, true, false],
    [true, true, false, false],
    [false, true, false, false],
    [true, true, false, true],
  ]
}

test "the goals can all be met, but the fourth takes a floor" {
  looks = [(14, 280), (20, 260), (26, 245), (32, 230), (40, 215)]
  var plan =
    Plan.of(looks.map(((week, threshold)) => Look { week, threshold })) else panic("in order")
  expect goals_met(plan, Batch(practice_number)) == [true, true, true, false]
  for index in 0..3 { plan.set_floor(index, 0) }
  expect goals_met(plan, Batch(practice_number)) == [true, true, true, true]
}

fn report_with(false_alarms: Int, misses: Int, weeks: Int, wasted: Int) -> Report {
  Report {
    useless: Tally {
      early_wins: 1,
      final_wins: 0,
      given_up: 4000,
      final_losses: 999,
      weeks: wasted,
    },
    overruled: Tally {
      early_wins: 1,
      final_wins: false_alarms - 1,
      given_up: 0,
      final_losses: 5000 - false_alarms,
      weeks: 200_000,
    },
    working: Tally {
      early_wins: 4000,
      final_wins: 1000 - misses,
      given_up: 100,
      final_losses: misses - 100,
      weeks,
    },
  }
}

test "a goal is met right up to its limit, and its meter agrees" {
  goal = each(Goal.all)
  (at_limit, over) =
    (report_with(125, 600, 135_000, 125_000), report_with(126, 601, 135_001, 125_001))
  expect goal.is_met(at_limit) and goal.measure(at_limit) == goal.limit()
  expect not goal.is_met(over) and goal.measure(over) > goal.limit()
}

test "a verdict takes a side just when the whole interval is on that side of 2.5%" {
  for count in 0..=5000 {
    rate = Estimate { count, out_of: 5000 }
    (low, high) = rate.interval()
    expect (Promise.given(rate) is :kept | :probably_kept) == (high < 2.5)
    expect (Promise.given(rate) is :broken | :probably_broken) == (low > 2.5)
  }
}
