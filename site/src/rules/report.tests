import ./batch { practice_number }
import ./presets { Preset }

test "a report takes each rate from the right half of the batch" {
  report = Report.of(Preset.pocock.plan(), Batch(practice_number))
  expect report.false_alarms() == Estimate { count: 132, out_of: 5000 }
  expect report.missed_effects() == Estimate { count: 711, out_of: 5000 }
  expect report.early_answers() == Estimate { count: 3795, out_of: 5000 }
  expect report.time_to_answer() == 24.4096
}

test "false alarms count as if every floor were overruled, and all else obeys the floors" {
  report = Report.of(Preset.with_floors.plan(), Batch(practice_number))
  expect report.false_alarms() == Estimate { count: 125, out_of: 5000 }
  expect report.false_alarms_if_obeyed() == Estimate { count: 117, out_of: 5000 }
  expect report.missed_effects() == Estimate { count: 523, out_of: 5000 }
  expect report.early_answers() == Estimate { count: 3828, out_of: 5000 }
}
