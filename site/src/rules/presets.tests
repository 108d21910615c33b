import ./batch { Batch, practice_number }
import ./outcome { tally }

test "each preset is recognized, until it's changed" {
  preset = each(Preset.all)
  expect preset_of(preset.plan()) == preset
  expect preset_of(preset.plan().raised_by(1)) is none
}

test "the published plans keep false alarms near 125 in 5,000, and the naive one doesn't" {
  studies = Batch(practice_number).useless
  expect Preset.all.map(preset => tally(preset.plan(), studies).wins())
    == [371, 130, 132, 125, 133, 117]
}

test "one preset has floors, and is otherwise O’Brien–Fleming" {
  plan = Preset.with_floors.plan()
  expect Preset.all.filter(preset => preset.plan().has_floors()) == [:with_floors]
  expect plan.looks.map(look => look.floor) == [-100, 0, 50, 100, none]
  expect plan.without_floors() == Preset.obrien_fleming.plan()
}
