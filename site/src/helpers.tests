import test_tabs { BrowserTab, css }

// Each of the board's handles, as its threshold and its week.
pub fn handles(tab: BrowserTab) -> List<Text> { tab.texts(css(".handle span")) }

pub fn judge(tab: BrowserTab, preset: Str) {
  tab.click(preset)
  tab.click("Lock this plan and judge it")
}

// Leaves three plans with verdicts in the table, and the third on the board.
pub fn judge_three(tab: BrowserTab) {
  for preset in ["Five naive peeks", "Pocock", "O’Brien–Fleming with floors"] { judge(tab, preset) }
  tab.click("Open a new sealed batch")
}

// The table of judged plans.
pub fn rows(tab: BrowserTab) -> List<Text> { tab.texts(css(".scoreboard tbody tr:has(.name)")) }

pub fn names(tab: BrowserTab) -> List<Text> { tab.texts(css(".scoreboard .name")) }

// How wide each part is, as a rounded percentage of the first element that `whole` matches.
pub fn widths(tab: BrowserTab, parts: Str, whole: Str) -> List<Int> {
  full = tab.bounding_boxes(css(whole))[0].width
  tab.bounding_boxes(css(parts)).map(box => (100.0 * box.width / full).round().to_int_clamped())
}

// What a finding says of the promise of 2.5%, in either chapter's words.
pub fn call_in(finding: Str) -> Text {
  calls = ["probably keeps", "probably breaks", "keeps", "breaks"]
  calls.first_where(call => finding.contains(call)) else "neither"
}

// The owner's table, which both chapters have to follow.
pub table call_for(count: Int) -> Str {
  ..=80     => "keeps"
  81..=103  => "probably keeps"
  104..=146 => "neither"
  147..=169 => "probably breaks"
  else      => "breaks"
}

// The binomial chance that a plan which is exactly at 2.5% gets one of these counts, out of 5,000.
pub fn chance_by_luck(is_counted: fn(Int) -> Bool) -> F64 {
  var total = 0.0, chance = (5000.0 * 0.975.ln()).exp()
  for count in 0..=5000 {
    if is_counted(count) { total += chance }
    chance *= F64(5000 - count) / F64(count + 1) / 39.0
  }

  total
}

expect chance_by_luck(_ => true).is_near(1.0, 0.000_000_001)
