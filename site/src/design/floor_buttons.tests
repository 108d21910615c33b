import test_tabs { css, open_tab }
import ../helpers { center, handles }

with test_tabs

test "a button under a look adds a floor and then removes it, and Undo covers both" {
  tab = open_tab("/?plan=20-280_40-198")
  expect tab.count(css(".floor-buttons button")) == 1
  tab.click("Add a floor in week 20")
  expect handles(tab) == ["2.80 wk 20", "0.00 wk 20", "1.98 wk 40"]
  expect tab.is_focused("Look 1’s floor")
  tab.click("Remove the floor in week 20")
  expect tab.address() == "/?plan=20-280_40-198" and tab.is_focused("Add a floor in week 20")
  tab.click("Undo")
  expect tab.address() == "/?plan=20-280f0_40-198"
  tab.click("Undo")
  expect tab.address() == "/?plan=20-280_40-198"
}

test "each button is under its look" {
  tab = open_tab("/")
  tab.resize(each(390, 1280), 800)
  (buttons, looks) =
    (tab.bounding_boxes(css(".floor-buttons button")), tab.bounding_boxes(css(".handle")))
  expect buttons.size == 4
  for i, button in buttons { expect center(button).0.is_near(center(looks[i]).0, 1.0) }
}

test "looks that are a week apart on a small phone each have a button that can be pressed" {
  weeks = [1, 2, 3, 4, 5, 36, 37, 38, 39]
  tab = open_tab("/?plan={weeks.map(week => "{week}-300").join("_")}_40-200")
  tab.resize(320, 640)
  for week in weeks { tab.click("Add a floor in week {week}") }
  expect tab.count(css(".handle.floor")) == 9 and not tab.overflows_horizontally(css("html"))
  buttons = tab.bounding_boxes(css(".floor-buttons button"))
  for i in 1..buttons.size { expect not buttons[i].overlaps(buttons[i - 1]) }
}
