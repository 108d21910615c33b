import ./presets { Preset }

fn false_alarms(ledger: Ledger) -> List<(Int, Bool)> {
  ledger.entries.map(entry => (entry.report.false_alarms().count, entry.is_blind))
}

// On the practice batch these two plans have 132 and 125 false alarms.
test "plans are judged once each on one new batch, until another is drawn for all of them" {
  var ledger = Ledger(Preset.pocock.plan(), 1)
  ledger.add(Preset.obrien_fleming.plan())
  ledger.add(Preset.pocock.plan())
  expect ledger.batch_number() == 1 and false_alarms(ledger) == [(138, true), (136, false)]
  ledger.redraw(2)
  expect ledger.batch_number() == 2 and false_alarms(ledger) == [(123, true), (106, true)]
}

test "a removed plan leaves the others as they were, and the last takes the ledger with it" {
  var ledger = Ledger(Preset.pocock.plan(), 1)
  ledger.add(Preset.obrien_fleming.plan())
  expect ledger.without(Preset.naive.plan())?.entries == ledger.entries
  rest = ledger.without(Preset.pocock.plan()) else panic("one plan should be left")
  expect rest.batch_number() == 1 and false_alarms(rest) == [(136, false)]
  expect rest.without(Preset.obrien_fleming.plan()) is none
}

const first_entry = `{"plan":{"looks":[{"week":20,"threshold":280,"floor":0},{"week":40,"threshold":198}]},"is_blind":true}`

const second_entry = `{"plan":{"looks":[{"week":40,"threshold":196}]},"is_blind":false}`
const saved_text = `{"batch_number":1,"entries":[` + "{first_entry},{second_entry}]}"

test "a saved ledger is reopened with its figures, and a peek is still a peek" {
  var ledger = Ledger(Preset.pocock.plan(), 1)
  ledger.add(Preset.with_floors.plan())
  reopened = json.decode<SavedLedger>(json.encode(ledger.saved())).reopen()
  expect reopened.batch_number() == 1 and reopened.entries == ledger.entries
  expect false_alarms(reopened) == [(138, true), (136, false)]
}

expect json.encode(json.decode<SavedLedger>(saved_text)) == saved_text

test "saved text that breaks a rule can't be read" {
  (good, bad) = each(
    (`"batch_number":1`, `"batch_number":0`),
    (`"floor":0`, `"floor":231`),
    (`"threshold":196`, `"threshold":501`),
    (`"week":40`, `"week":39`),
    (`,"is_blind":false`, ""),
    (second_entry, first_entry),
    ("{first_entry},{second_entry}", ""),
  )
  expect json.try_decode<SavedLedger>(saved_text.replace(good, bad)) is none
}
