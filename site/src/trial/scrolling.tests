import test_tabs { BrowserTab, css, open_tab, wait }

with test_tabs

fn week(tab: BrowserTab) -> Text { tab.texts(css(".readout dd"))[0] }

fn scroll_weeks(tab: BrowserTab, weeks: Int) {
  tab.scroll_by(css(".stage"), 0.0, F64(weeks * pixels_per_week))
  wait(100ms)
}

// The button leaves the page at week 2's place on the track.
fn open_at_week_two() -> BrowserTab {
  tab = open_tab("/")
  tab.click("Next week")
  wait(100ms)
  tab
}

test "scrolling runs the trial, and scrolling back doesn't rewind it" {
  tab = open_at_week_two()
  scroll_weeks(tab, 10)
  expect week(tab) == "12 of 40"
  scroll_weeks(tab, -5)
  scroll_weeks(tab, 3)
  expect week(tab) == "12 of 40"
  tab.click("Next week")
  scroll_weeks(tab, 2)
  expect week(tab) == "15 of 40"
  expect tab.bounding_box(css(".stage")).y.is_near(0.0, 1.0)
}

test "scrolling to the end finishes the trial" {
  tab = open_at_week_two()
  scroll_weeks(tab, 38)
  expect week(tab) == "40 of 40" and tab.is_visible("Ran all 40 weeks")
}

test "a stopped trial stays in view and stays stopped" {
  tab = open_at_week_two()
  scroll_weeks(tab, 18)
  tab.click("Stop and declare victory")
  wait(100ms)
  expect tab.bounding_box(css(".stage")).y.is_near(0.0, 1.0)
  expect tab.bounding_box(css("#track")).height == tab.bounding_box(css(".stage")).height
  scroll_weeks(tab, 3)
  expect week(tab) == "20 of 40"
}

test "another trial starts from the top of the track" {
  tab = open_at_week_two()
  scroll_weeks(tab, 38)
  tab.click("Run another trial")
  wait(100ms)
  expect week(tab) == "1 of 40"
  scroll_weeks(tab, 4)
  expect week(tab) == "5 of 40"
}

test "a double click on Stop doesn't skip the verdict" {
  tab = open_at_week_two()
  tab.double_click("Stop and declare victory")
  expect tab.is_visible("Stopped in week 2")
}

test "a double click on Run another trial doesn't stop the new one" {
  tab = open_at_week_two()
  stop = tab.bounding_box("Stop and declare victory")
  tab.click("Stop and declare victory")
  wait(100ms)

  // This brings the button to where Stop will come back.
  tab.scroll_by(css(".stage"), 0.0, tab.bounding_box("Run another trial").y - stop.y)
  wait(100ms)
  tab.double_click("Run another trial")
  expect tab.is_visible("Stop and declare victory")
}

test "reloading in a later chapter doesn't run the first trial" {
  tab = open_at_week_two()
  tab.click("Stop and declare victory")
  wait(100ms)
  tab.scroll_by(css(".stage"), 0.0, tab.bounding_box(css("#judge")).y)
  wait(100ms)
  tab.reload()
  wait(1s)
  expect week(tab) == "1 of 40"
}
