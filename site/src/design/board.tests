import test_tabs { css, open_tab }
import ./board_helpers { open_plan }

with test_tabs

test "a screen reader is told each knob's name, limits, value and help" {
  tab = open_tab("/?plan=20-280f-50_40-198")
  parts = ["label", "valuemin", "valuemax", "valuenow", "valuetext", "describedby"]
  (look, floor) = (
    parts.map(part => tab.attribute(css("#look-0"), "aria-{part}") else ""),
    parts.map(part => tab.attribute(css("#floor-0"), "aria-{part}") else ""),
  )
  expect look == ["Look 1", "100", "500", "280", "Week 20, z ≥ 2.80", "board-help"]
  expect floor == [
    "Look 1’s floor",
    "-200",
    "230",
    "-50",
    "Week 20, give up if z is below −0.50",
    "floor-help",
  ]
}

test "the sample of studies follows the plan" {
  tab = open_tab("/")
  expect (tab.count(css("#board .useless .won")), tab.count(css("#board .working .won"))) == (6, 59)
  tab.click("Pocock")
  expect (tab.count(css("#board .win.useless")), tab.count(css("#board .win.working"))) == (0, 56)
}

test "the line of a study that's given up ends at its floor, and has no win" {
  tab = open_plan("2-500f0_40-196", 1280)
  expect tab.count(css("#board .useless path:not([d*=L3])")) == 31
  expect tab.count(css("#board .working path:not([d*=L3])")) == 10
  expect tab.count(css("#board path.won:not([d*=L3])")) == 0
}
