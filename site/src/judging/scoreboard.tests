import test_tabs { css, open_tab }
import ../helpers { handles, judge, judge_three, rows }

with test_tabs

test "judged plans are listed on one batch, and a new batch judges them all again" {
  tab = open_tab("/")
  judge(tab, "Pocock")
  judge(tab, "O’Brien–Fleming")
  expect rows(tab) == [
    "1. Pocock 2.5% (2.1 to 3.0%) 13.8% (12.9 to 14.8%) 76.8% (75.6 to 77.9%) 23.9 wk 39.5 wk Edit",
    "2. O’Brien–Fleming After a peek 2.7% (2.3 to 3.2%) 8.7% (8.0 to 9.5%) 77.3% (76.1 to 78.5%) 28.7 wk 39.9 wk Edit",
  ]
  expect not tab.overflows_horizontally(css(".scoreboard td"))
  tab.click("Open a new sealed batch")
  expect rows(tab)[0].starts_with("1. Pocock 2.4% ")
  expect rows(tab)[1].starts_with("2. O’Brien–Fleming 2.3% ")
}

test "a judged plan can be put back on the board, even from a sorted table" {
  tab = open_tab("/")
  judge(tab, "Pocock")
  judge(tab, "No peeking")
  tab.click(css(".scoreboard th button", text: "Missed effects"))
  expect tab.texts(css(".name b")) == ["2. No peeking", "1. Pocock"]
  tab.click("Edit plan 1")
  expect handles(tab)[0] == "2.41 wk 8" and tab.is_focused("Look 1")
}

test "the table sorts by the time to an answer" {
  tab = open_tab("/")
  for preset in ["No peeking", "Pocock", "O’Brien–Fleming"] { judge(tab, preset) }
  tab.click(css(".scoreboard th button", text: "Time to answer"))
  expect tab.texts(css(".name b")) == ["2. Pocock", "3. O’Brien–Fleming", "1. No peeking"]
}

test "a plan's sketch has its looks" {
  tab = open_tab("/")
  judge(tab, "O’Brien–Fleming")
  first = css(".sketch circle:nth-of-type(1)")
  expect tab.count(css(".sketch circle")) == 5 and tab.attribute(first, "cx")?.to_float() == 20.0
  expect (tab.attribute(first, "cy")?.to_float() else 0.0).is_near(100.0 * (5.3 - 4.56) / 8.3, 0.01)
}

test "a plan with floors has them in its sketch, and sorts first by the time on a useless pill" {
  tab = open_tab("/")
  for preset in ["O’Brien–Fleming", "O’Brien–Fleming with floors"] { judge(tab, preset) }
  tab.click(css(".scoreboard th button", text: "Time on a useless pill"))
  expect rows(tab)[0]
    == "2. O’Brien–Fleming with floors After a peek 2.7% (2.3 to 3.2%) 10.0% (9.2 to 10.9%) 77.2% (76.0 to 78.3%) 27.9 wk 22.0 wk Edit"
  (sketch, floors) =
    (tab.bounding_boxes(css(".sketch"))[0], tab.bounding_boxes(css(".sketch rect")))
  expect floors.size == 4
  for i, z in [-1.0, 0.0, 0.5, 1.0] {
    expect (floors[i].y + floors[i].height / 2.0).is_near(
      sketch.y + sketch.height * (5.3 - z) / 8.3,
      1.0,
    )
  }

  for width in [340, 769, 900, 1152, 1280] {
    tab.resize(width, 800)
    button = tab.bounding_box("Edit plan 2")
    expect button.x + button.width <= F64(width - 8)
    expect not tab.overflows_horizontally(css(".scoreboard td"))
  }
}

test "every interval is under its rate" {
  tab = open_tab("/")
  judge_three(tab)
  for width in [390, 900, 1280, 1920] {
    tab.resize(width, 800)
    rates = tab.bounding_boxes(css(".scoreboard b:has(+ .interval)"))
    intervals = tab.bounding_boxes(css(".scoreboard .interval"))
    expect rates.size == 9
    for i, rate in rates { expect intervals[i].y >= rate.y + rate.height }
  }
}
