import ./presets { Preset }

fn false_alarms(ledger: Ledger) -> List<(Int, Bool)> {
  ledger.entries.map(entry => (entry.report.false_alarms().count, entry.is_blind))
}

// On the practice batch these two plans have 132 and 125 false alarms.
test "plans are judged once each on one new batch, until another is drawn for all of them" {
  var ledger = Ledger(Preset.pocock.plan(), 1)
  ledger.add(Preset.obrien_fleming.plan())
  ledger.add(Preset.pocock.plan())
  expect ledger.batch_number() == 1 and false_alarms(ledger) == [(138, true), (136, false)]
  ledger.redraw(2)
  expect ledger.batch_number() == 2 and false_alarms(ledger) == [(123, true), (106, true)]
}

test "a removed plan leaves the others as they were, and the last takes the ledger with it" {
  var ledger = Ledger(Preset.pocock.plan(), 1)
  ledger.add(Preset.obrien_fleming.plan())
  expect ledger.without(Preset.naive.plan())?.entries == ledger.entries
  rest = ledger.without(Preset.pocock.plan()) else panic("one plan should be left")
  expect rest.batch_number() == 1 and false_alarms(rest) == [(136, false)]
  expect rest.without(Preset.obrien_fleming.plan()) is none
}
