import ./batch { practice_number }
import ./presets { Preset }

test "a report takes each rate from the right half of the batch" {
  report = Report.of(Preset.pocock.plan(), Batch(practice_number))
  expect report.false_alarms() == Estimate { count: 132, out_of: 5000 }
  expect report.missed_effects() == Estimate { count: 711, out_of: 5000 }
  expect report.early_answers() == Estimate { count: 3795, out_of: 5000 }
  expect report.time_to_answer() == 24.4096
}
