// What more than one file of the page's tests uses. A helper that only one uses stays in that file.
import test_tabs { BoundingBox, BrowserTab, css, open_blank_tab }
import ./rules/pace { Pace }

// Any part of the page

pub fn center(box: BoundingBox) -> (F64, F64) {
  (box.x + box.width / 2.0, box.y + box.height / 2.0)
}

pub fn is_in_window(tab: BrowserTab, target: Str, height: Int) -> Bool {
  box = tab.bounding_box(target)
  box.y >= 0.0 and box.y + box.height <= F64(height)
}

// How wide each part is, as a rounded percentage of the first element that `whole` matches.
pub fn widths(tab: BrowserTab, parts: Str, whole: Str) -> List<Int> {
  full = tab.bounding_boxes(css(whole))[0].width
  tab.bounding_boxes(css(parts)).map(box => (100.0 * box.width / full).round().to_int_clamped())
}

pub fn enter(tab: BrowserTab, field: Str, text: Str) {
  tab.type(field, text)
  tab.press("enter")
}

// Chapters 1 and 2

pub const declare_victory = "Stop and declare victory"
pub const give_up = "Give up on this pill"

pub fn readout(tab: BrowserTab) -> List<Text> { tab.texts(css(".readout dd")) }

pub fn run_weeks(tab: BrowserTab, weeks: Int) {
  for _ in 0..weeks { tab.click("Next week") }
}

pub fn choose(tab: BrowserTab, pace: Pace) { tab.click(css("input[value={pace.name}]")) }

// Chapter 3

pub const list_looks = "List or type the looks"

// The label of each of the board's handles, which is its score and its week.
pub fn handles(tab: BrowserTab) -> List<Text> { tab.texts(css(".handle span")) }

// The score of the handle with this id, whether or not its label is shown.
pub fn score_of(tab: BrowserTab, id: Str) -> Int {
  tab.attribute(css("#{id}"), "aria-valuenow")?.to_int() else panic("it's a slider")
}

// Chapter 4

pub const lock = "Lock this plan and judge it"
pub const new_batch = "Open a new sealed batch"

// Readers' tables are already saved under this key, so the tests don't take it from the page.
pub const table_key = "judged-plans"

pub fn open_with_saved(table: Str) -> BrowserTab {
  tab = open_blank_tab()
  tab.store(:local, table_key, table)
  tab.visit("/")
  tab
}

pub fn judge(tab: BrowserTab, preset: Str) {
  tab.click(preset)
  tab.click(lock)
}

// Leaves three plans with verdicts in the table, and the third on the board.
pub fn judge_three(tab: BrowserTab) {
  for preset in ["Five naive peeks", "Pocock", "O’Brien–Fleming with floors"] { judge(tab, preset) }
  tab.click(new_batch)
}

// The table of judged plans.
pub fn rows(tab: BrowserTab) -> List<Text> { tab.texts(css(".scoreboard tbody tr:has(.name)")) }

pub fn names(tab: BrowserTab) -> List<Text> { tab.texts(css(".scoreboard .name")) }

// The promise of 2.5%

// What a finding says of the promise of 2.5%, in either chapter's words.
pub fn call_in(finding: Str) -> Text {
  calls = ["probably keeps", "probably breaks", "keeps", "breaks"]
  calls.first_where(call => finding.contains(call)) else "neither"
}

// The owner's table, which both chapters have to follow.
pub table call_for(count: Int) -> Str {
  ..=80     => "keeps"
  81..=103  => "probably keeps"
  104..=146 => "neither"
  147..=169 => "probably breaks"
  else      => "breaks"
}

// The binomial chance that a plan which is exactly at 2.5% gets one of these counts, out of 5,000.
pub fn chance_by_luck(is_counted: fn(Int) -> Bool) -> F64 {
  var total = 0.0, chance = (5000.0 * 0.975.ln()).exp()
  for count in 0..=5000 {
    if is_counted(count) { total += chance }
    chance *= F64(5000 - count) / F64(count + 1) / 39.0
  }

  total
}

expect chance_by_luck(_ => true).is_near(1.0, 0.000_000_001)
