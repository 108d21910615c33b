import test_tabs { css, open_tab, role, wait }
import ../helpers {
  center, handles, is_in_window, judge, judge_three, lock, names, new_batch, open_with_saved, rows,
}

with test_tabs

test "judged plans are listed on one batch, and a new batch judges them all again" {
  tab = open_tab("/")
  judge(tab, "Pocock")
  judge(tab, "O’Brien–Fleming")
  expect rows(tab) == [
    "1. Pocock 2.5% (2.1 to 3.0%) 13.8% (12.9 to 14.8%) 76.8% (75.6 to 77.9%) 23.9 wk 39.5 wk Edit Remove",
    "2. O’Brien–Fleming After a peek 2.7% (2.3 to 3.2%) 8.7% (8.0 to 9.5%) 77.3% (76.1 to 78.5%) 28.7 wk 39.9 wk Edit Remove",
  ]
  expect not tab.overflows_horizontally(css(".scoreboard td"))
  tab.click(new_batch)
  expect rows(tab)[0].starts_with("1. Pocock 2.4% ")
  expect rows(tab)[1].starts_with("2. O’Brien–Fleming 2.3% ")
}

test "a judged plan can be put back on the board, even from a sorted table" {
  tab = open_tab("/")
  judge(tab, "Pocock")
  judge(tab, "No peeking")
  tab.click(css(".scoreboard th button", text: "Missed effects"))
  expect tab.texts(css(".name b")) == ["2. No peeking", "1. Pocock"]
  tab.click("Edit plan 1")
  expect handles(tab)[0] == "2.41 wk 8" and tab.is_focused("Look 1")
}

test "the table sorts by the time to an answer" {
  tab = open_tab("/")
  for preset in ["No peeking", "Pocock", "O’Brien–Fleming"] { judge(tab, preset) }
  tab.click(css(".scoreboard th button", text: "Time to answer"))
  expect tab.texts(css(".name b")) == ["2. Pocock", "3. O’Brien–Fleming", "1. No peeking"]
}

test "her own plans are named by their looks, and sort by early answers until a reload" {
  tab = open_tab("/?plan=20-280f0_40-198")
  tab.click(lock)
  tab.visit("/?plan=40-200")
  expect tab.is_visible("Look once, and declare victory if z reaches 2.00 in week 40.")
  tab.click(lock)
  judge(tab, "Pocock")
  tab.click(css(".scoreboard th button", text: "Early answers"))
  expect tab.texts(css(".name b")) == ["2. 1 look", "1. 2 looks, 1 floor", "3. Pocock"]
  expect tab.texts(css(".scoreboard td:nth-child(4) b")) == ["0.0%", "34.1%", "76.8%"]
  tab.reload()
  expect tab.texts(css(".name b")) == ["1. 2 looks, 1 floor", "2. 1 look", "3. Pocock"]
}

test "a plan's sketch has its looks" {
  tab = open_tab("/")
  judge(tab, "O’Brien–Fleming")
  first = css(".sketch circle:nth-of-type(1)")
  expect tab.count(css(".sketch circle")) == 5 and tab.attribute(first, "cx")?.to_float() == 20.0
  expect (tab.attribute(first, "cy")?.to_float() else 0.0).is_near(100.0 * (5.3 - 4.56) / 8.3, 0.01)
}

test "a plan with floors has them in its sketch, and sorts first by the time on a useless pill" {
  tab = open_tab("/")
  for preset in ["O’Brien–Fleming", "O’Brien–Fleming with floors"] { judge(tab, preset) }
  tab.click(css(".scoreboard th button", text: "Time on a useless pill"))
  expect rows(tab)[0]
    == "2. O’Brien–Fleming with floors After a peek 2.7% (2.3 to 3.2%) 10.0% (9.2 to 10.9%) 77.2% (76.0 to 78.3%) 27.9 wk 22.0 wk Edit Remove"
  (sketch, floors) =
    (tab.bounding_boxes(css(".sketch"))[0], tab.bounding_boxes(css(".sketch rect")))
  expect floors.size == 4
  for i, z in [-1.0, 0.0, 0.5, 1.0] {
    expect center(floors[i]).1.is_near(sketch.y + sketch.height * (5.3 - z) / 8.3, 1.0)
  }

  for width in [340, 769, 900, 1152, 1280] {
    tab.resize(width, 800)
    button = tab.bounding_box("Edit plan 2")
    expect button.x + button.width <= F64(width - 8)
    expect not tab.overflows_horizontally(css(".scoreboard td"))
  }
}

test "every interval is under its rate" {
  tab = open_tab("/")
  judge_three(tab)
  for width in [390, 900, 1280, 1920] {
    tab.resize(width, 800)
    rates = tab.bounding_boxes(css(".scoreboard b:has(+ .interval)"))
    intervals = tab.bounding_boxes(css(".scoreboard .interval"))
    expect rates.size == 9
    for i, rate in rates { expect intervals[i].y >= rate.y + rate.height }
  }
}

test "a row that has become a card leaves room for each figure's label" {
  tab = open_tab("/")
  tab.click(lock)
  for width in [390, 767, 768] {
    tab.resize(width, 800)
    rate = tab.bounding_boxes(css(".scoreboard b:has(+ .interval)"))[0]
    expect rate.x > tab.bounding_box(css(".scoreboard")).x + 100.0
  }
}

test "each row's buttons are whole and side by side, and nothing scrolls sideways" {
  set_time_limit(120s)
  tab = open_tab("/")
  judge_three(tab)
  for width in [340, 390, 768, 769, 896, 1280] {
    tab.resize(width, 800)
    cells = tab.bounding_boxes(css(".scoreboard td:has(button)"))
    expect cells.size == 3
    for i, cell in cells {
      (left, right) =
        (tab.bounding_box("Edit plan {i + 1}"), tab.bounding_box("Remove plan {i + 1}"))
      expect left.y == right.y and cell.x <= left.x and left.x + left.width < right.x
      expect right.x + right.width <= cell.x + cell.width <= F64(width - 8)
    }

    for part in ["html", ".scoreboard [role=region]", ".scoreboard td", ".row-buttons button"] {
      expect not tab.overflows_horizontally(css(part))
    }
  }
}

test "a plan is removed by the keys alone, and only the numbers of the others change" {
  tab = open_tab("/")
  judge_three(tab)
  (before, board, envelope) = (rows(tab), handles(tab), tab.texts(css(".envelope")))
  for _ in 0..20 {
    if not tab.is_focused(role(:button, "Remove plan 1")) { tab.press("tab") }
  }

  // The second press mustn't reach the next plan's button.
  key = each("enter", "space")
  for _ in 0..2 { tab.press(key) }
  expect names(tab) == ["1. Pocock", "2. O’Brien–Fleming with floors"]
  expect rows(tab) == [before[1].replace("2. ", "1. "), before[2].replace("3. ", "2. ")]
  expect handles(tab) == board and tab.texts(css(".envelope")) == envelope
  expect envelope[0].contains("batch 1,118,999,270")
    and tab.is_focused(css(".scoreboard [role=region]"))
  tab.click("Undo")
  expect handles(tab)[0] == "2.41 wk 8" and rows(tab).size == 2
}

test "a removed plan can be locked again, and is her first once the table has gone" {
  tab = open_tab("/")
  judge_three(tab)
  board = handles(tab)
  tab.click("Remove plan 3")
  expect handles(tab) == board and tab.texts(css("#ruling")) == [lock]
  for _ in 0..2 { tab.click("Remove plan 1") }
  expect tab.count(css(".scoreboard, .freshness")) == 0 and tab.is_focused(css("#ruling"))
  tab.click(lock)
  expect names(tab) == ["1. O’Brien–Fleming with floors"]
  expect tab.has_text(css(".freshness"), "was opened after every plan")
  for seen in ["330,359,801", "1,118,999,270"] { expect not tab.has_text(css(".freshness"), seen) }
}

test "removing the plan that's on the board leaves its lock in sight, and next for the keys" {
  tab = open_tab("/")
  tab.resize(each(1280, 390), 800)
  judge_three(tab)
  tab.press_in("Remove plan 3", "enter")
  wait(1s)
  expect is_in_window(tab, lock, 800)
  tab.press("tab")
  expect tab.is_focused(lock)
}

test "removing can't win a verdict from a batch that she has seen" {
  tab = open_tab("/")
  for preset in ["Pocock", "No peeking"] { judge(tab, preset) }
  tab.click("Remove plan 1")
  judge(tab, "Pocock")
  expect names(tab) == ["1. No peeking After a peek", "2. Pocock After a peek"]
  expect tab.has_text(css("#ruling"), "No verdict yet")
}

test "the right plan is removed from a sorted table" {
  tab = open_tab("/")
  judge_three(tab)
  tab.click(css(".scoreboard th button", text: "False alarms"))
  tab.click("Remove plan 1")
  expect names(tab) == ["2. O’Brien–Fleming with floors", "1. Pocock"]
}

test "removing the only row on a long table's last page shows the page before" {
  entry = `{"plan":{"looks":[{"week":40,"threshold":?}]},"is_blind":true}`
  entries = List.filled_by(26, i => entry.replace("?", "{200 + i}")).join(",")
  tab = open_with_saved(`{"batch_number":1,"entries":[?]}`.replace("?", entries))
  tab.click("Next page")
  tab.press_in("Remove plan 26", "enter")
  expect rows(tab).size == 25 and tab.count(css("#judge :focus")) == 1
}

test "a double click removes one plan" {
  tab = open_tab("/")
  judge_three(tab)
  tab.double_click("Remove plan 1")
  expect names(tab) == ["1. Pocock", "2. O’Brien–Fleming with floors"]
}
