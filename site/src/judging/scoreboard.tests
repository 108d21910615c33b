import test_tabs { BrowserTab, css, open_tab }
import ../helpers { handles }

with test_tabs

fn judge(tab: BrowserTab, preset: Str) {
  tab.click(preset)
  tab.click("Lock this plan and judge it")
}

fn rows(tab: BrowserTab) -> List<Text> { tab.texts(css(".scoreboard tbody tr:has(.name)")) }

test "judged plans are listed on one batch, and a new batch judges them all again" {
  tab = open_tab("/")
  judge(tab, "Pocock")
  judge(tab, "O’Brien–Fleming")
  expect rows(tab) == [
    "1. Pocock 2.5% (2.1 to 3.0%) 13.8% (12.9 to 14.8%) 76.8% (75.6 to 77.9%) 23.9 wk Edit",
    "2. O’Brien–Fleming After a peek 2.7% (2.3 to 3.2%) 8.7% (8.0 to 9.5%) 77.3% (76.1 to 78.5%) 28.7 wk Edit",
  ]
  expect not tab.overflows_horizontally(css(".scoreboard td"))
  tab.click("Open a new sealed batch")
  expect rows(tab)[0].starts_with("1. Pocock 2.4% ")
  expect rows(tab)[1].starts_with("2. O’Brien–Fleming 2.3% ")
}

test "a judged plan can be put back on the board, even from a sorted table" {
  tab = open_tab("/")
  judge(tab, "Pocock")
  judge(tab, "No peeking")
  tab.click(css(".scoreboard th button", text: "Missed effects"))
  expect tab.texts(css(".name b")) == ["2. No peeking", "1. Pocock"]
  tab.click("Edit plan 1")
  expect handles(tab)[0] == "2.41 wk 8" and tab.is_focused("Look 1")
}

test "the table sorts by the time to an answer" {
  tab = open_tab("/")
  for preset in ["No peeking", "Pocock", "O’Brien–Fleming"] { judge(tab, preset) }
  tab.click(css(".scoreboard th button", text: "Time to answer"))
  expect tab.texts(css(".name b")) == ["2. Pocock", "3. O’Brien–Fleming", "1. No peeking"]
}

test "a plan's sketch has its looks" {
  tab = open_tab("/")
  judge(tab, "O’Brien–Fleming")
  first = css(".sketch circle:nth-of-type(1)")
  expect tab.count(css(".sketch circle")) == 5 and tab.attribute(first, "cx")?.to_float() == 20.0
  expect (tab.attribute(first, "cy")?.to_float() else 0.0).is_near(100.0 * (5.3 - 4.56) / 8.3, 0.01)
}
