import test_tabs { BrowserTab, css, open_tab }
import ../helpers { handles }

with test_tabs

fn open_schedule() -> BrowserTab {
  tab = open_tab("/")
  tab.click("List or type the looks")
  tab
}

fn column(tab: BrowserTab, number: Int) -> List<Text> {
  tab.texts(css(".schedule tbody td:nth-child({number})"))
}

fn enter(tab: BrowserTab, field: Str, text: Str) {
  tab.type(field, text)
  tab.press("enter")
}

test "the table says how many studies stop at each look" {
  tab = open_schedule()
  tab.click("O’Brien–Fleming")
  expect column(tab, 3) == ["80", "160", "240", "320", "400"]
  expect column(tab, 5) == ["< 0.0001", "0.0012", "0.0085", "0.023", "0.041"]
  expect column(tab, 6) == ["0", "1", "16", "50", "58"]
  expect column(tab, 7) == ["8", "624", "1,754", "1,457", "695"]
}

test "a plan that's typed in can meet three goals without a floor" {
  tab = open_schedule()
  for i, week in ["14", "20", "26"] { enter(tab, "Week of look {i + 1}", week) }
  for i, z in ["2.8", "2.60", "2.45", "2.3", "2.15"] { enter(tab, "Threshold of look {i + 1}", z) }
  expect handles(tab) == ["2.80 wk 14", "2.60 wk 20", "2.45 wk 26", "2.30 wk 32", "2.15 wk 40"]
  expect tab.texts(css(".gauge .figure")) == ["2.4%", "10.7%", "26.4 wk", "39.8 wk"]
  expect tab.is_visible("3 of 4 goals met")
}

test "a number that's out of range goes to the nearest that fits, and nonsense changes nothing" {
  tab = open_schedule()
  enter(tab, "Week of look 2", "9223372036854775807")
  enter(tab, "Week of look 2", "99")
  enter(tab, "Threshold of look 2", "-3")
  expect tab.value("Week of look 2") == "23" and tab.value("Threshold of look 2") == "1.00"
  enter(tab, "Threshold of look 2", "high")
  enter(tab, "Week of look 2", "")
  expect handles(tab)[1] == "1.00 wk 23"
}

test "every look but the final one can be removed" {
  tab = open_schedule()
  tab.click("Remove look 2")
  expect handles(tab) == ["1.96 wk 8", "1.96 wk 24", "1.96 wk 32", "1.96 wk 40"]
  for _ in 0..3 { tab.click("Remove look 1") }
  expect handles(tab) == ["1.96 wk 40"] and tab.count(css(".schedule tbody button")) == 0
}

test "a threshold of 1.96 has a p-value of 0.050" {
  expect column(open_schedule(), 5) == ["0.050", "0.050", "0.050", "0.050", "0.050"]
}
