import test_tabs { BrowserTab, css, open_tab }
import ../helpers { choose, declare_victory }

with test_tabs

fn red_dots(tab: BrowserTab) -> List<Text> {
  var dots = List<Text>()
  for week in 1..=last_week {
    target = css(".wall path[data-week='{week}']")
    if tab.count(target) == 0 { continue }
    for dot in (tab.attribute(target, "d") else "").split('M') {
      if not dot.is_empty() { dots.push(dot) }
    }
  }

  dots
}

test "each false victory is one dot, which stays red when looks are added" {
  tab = open_tab("/")
  weekly = red_dots(tab)
  expect weekly.size == 774 and Set.of(weekly).size == 774
  expect weekly.has("0.5 0.5h0") and weekly.has("61.5 24.5h0") and not weekly.has("1.5 0.5h0")
  choose(tab, :once)
  once = red_dots(tab)
  expect once.size == 130 and once.all(dot => weekly.has(dot))
}

test "each look lights up its own victories, which add up to the count" {
  tab = open_tab("/")
  choose(tab, :quarterly)
  paths =
    [10, 20, 30, 40].map(week => tab.attribute(css(".wall [data-week='{week}']"), "d") else "")
  expect paths.map(path => path.bytes.count(byte => byte == 'M')) == [139, 85, 58, 44]
  expect tab.count(css(".wall path")) == 4 and tab.texts(css(".count b")) == ["326"]
}

test "a study can be followed from its dot, through a change of habit" {
  tab = open_tab("/")
  tab.point_at(css(".wall"), 61.5, 24.5)
  expect tab.texts(css(".picked")) == [
    "Study 3,062 was crowned in week 14, at z = 2.29. Left to run, it would have ended at 0.73.",
  ]
  expect (tab.attribute(css(".followed"), "d") else "").ends_with("L13 -190L14 -229")
  tab.pointer_down()
  tab.pointer_up()
  tab.point_at(css(".wall"), 2.5, 1.5)
  expect tab.texts(css(".picked")) == ["Study 128 ran to the end without a win, at z = 0.88."]
  choose(tab, :once)
  expect tab.texts(css(".picked")) == ["Study 3,062 ran to the end without a win, at z = 0.73."]
}

test "the button steps through the false victories" {
  tab = open_tab("/")
  tab.press_in("Follow the next false victory", "enter")
  expect tab.has_text(css(".picked"), "Study 1 was crowned in week 19")
  tab.press("enter")
  expect tab.has_text(css(".picked"), "Study 5 was crowned in week 22")
}

test "from the last dot, the button goes round to the first false victory" {
  tab = open_tab("/")
  tab.point_at(css(".wall"), 124.5, 39.5)
  tab.pointer_down()
  tab.pointer_up()
  expect tab.texts(css(".picked")) == ["Study 5,000 ran to the end without a win, at z = −0.64."]
  tab.click("Follow the next false victory")
  expect tab.texts(css(".picked"))
    == ["Study 1 was crowned in week 19, at z = 2.01. Left to run, it would have ended at 1.17."]
  choose(tab, :once)
  tab.click("Follow the next false victory")
  expect tab.texts(css(".picked")) == ["Study 12 was crowned in week 40, at z = 2.35."]
}

test "the reader's first trial isn't given away until it's over" {
  tab = open_tab("/")
  expect tab.count(css(".first-trial")) == 0
  tab.click(declare_victory)
  expect tab.attribute(css(".first-trial"), "cx") == "61.5"
}

test "a study that wasn't crowned can be followed by the keyboard" {
  tab = open_tab("/")
  tab.focus("Follow the next false victory")
  for key in ["tab", "right", "right"] { tab.press(key) }
  expect tab.has_text(css(".picked"), "Study 2 ran to the end without a win")
}

test "the keys reach any dot that the pointer does, and stop at the wall's edges" {
  set_time_limit(120s)
  (column, row) = each((0, 0), (1, 1), (61, 24), (124, 0), (0, 39), (124, 39))
  tab = open_tab("/")
  tab.point_at(css(".wall"), F64(column) + 0.5, F64(row) + 0.5)
  pointed_at = tab.texts(css(".picked"))

  // With the pointer off the wall, the first key picks the first dot.
  tab.hover(css(".picked"))
  tab.focus("Follow the next false victory")
  for key in ["tab", "left", "left", "up"] { tab.press(key) }
  expect tab.has_text(css(".picked"), "Study 1 was crowned")
  for _ in 0..column + Int(column == columns - 1) { tab.press("right") }
  for _ in 0..row + Int(row == rows - 1) { tab.press("down") }
  expect tab.texts(css(".picked")) == pointed_at
}

test "the keys go on from a dot that was clicked, with the pointer still on it" {
  tab = open_tab("/")
  tab.point_at(css(".wall"), 1.5, 0.5)
  tab.pointer_down()
  tab.pointer_up()
  for key in ["down", "right"] { tab.press(key) }
  expect tab.texts(css(".picked")) == ["Study 128 ran to the end without a win, at z = 0.88."]
}
