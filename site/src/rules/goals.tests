import ./batch { Batch, practice_number }
import ./plan { Look, Plan }
import ./presets { Preset }

fn goals_met(plan: Plan, batch: Batch) -> List<Bool> {
  report = Report.of(plan, batch)
  Goal.all.map(goal => goal.is_met(report))
}

test "no preset meets every goal" {
  practice = Batch(practice_number)
  expect Preset.all.map(preset => goals_met(preset.plan(), practice)) == [
    [false, true, true],
    [false, true, false],
    [false, false, true],
    [true, true, false],
    [false, true, false],
  ]
}

test "the goals can all be met" {
  looks = [(14, 280), (20, 260), (26, 245), (32, 230), (40, 215)]
  plan = Plan.of(looks.map(((week, threshold)) => Look { week, threshold })) else panic("in order")
  expect goals_met(plan, Batch(practice_number)) == [true, true, true]
}
