import test_tabs { becomes_true, css, open_tab, wait }
import ../helpers { handles }

with test_tabs

test "a copied link opens the same plan" {
  tab = open_tab("/")
  tab.click("O’Brien–Fleming")
  tab.click("Copy link")
  query = "/?plan=8-456_16-323_24-263_32-228_40-204#plan"
  expect (tab.copied() else "").ends_with(query)
  expect handles(open_tab(query, browser: "a friend's")) == handles(tab)
}

test "a shared link opens at the plan" {
  tab = open_tab("/?plan=20-280_40-198#plan")
  wait(1s)
  expect tab.bounding_box(css("#plan")).y.is_near(0.0, 2.0)
}

test "a link with a bad plan, or too many looks, says so and leaves the usual plan" {
  eleven = "1-200_2-200_3-200_4-200_5-200_6-200_7-200_8-200_9-200_10-200_40-200"
  tab = open_tab("/?plan={each("20-280", eleven, "20-280f231_40-198")}")
  expect tab.is_visible("The plan in this link couldn’t be read.") and handles(tab).size == 5
}

test "a reload keeps what she has done to a shared plan" {
  tab = open_tab("/?plan=20-280_40-198")
  tab.press_in("Look 1", "left")
  tab.reload()
  expect handles(tab) == ["2.80 wk 19", "1.98 wk 40"]
}

type Step = preset | add | raise | add_floor | remove | tune | undo | go_to_chapter | go_back

// She has followed a link and made an edit, so there's something for Back and Undo to act on.
test "whatever she does next, a reload leaves the board as it was" {
  set_time_limit(120s)
  tab = open_tab("/")
  tab.click("Plan your looks")
  tab.press_in("Look 2", "left")
  match each(Step.all) {
    :preset => tab.click("Pocock")
    :add => tab.click("Add a look")
    :raise => tab.press_in("Look 1", "up")
    :add_floor => tab.click("Add a floor in week 8")
    :remove => tab.press_in("Look 1", "delete")
    :tune => tab.click("Tune to 2.5%")
    :undo => tab.click("Undo")
    :go_to_chapter => tab.click("Judge the plan")
    :go_back => tab.back()
  }

  before = handles(tab)
  tab.reload()
  expect handles(tab) == before
}

test "keeping the address up to date moves neither the page nor the focus" {
  tab = open_tab("/#repeat")
  tab.focus("Look 1")
  before = tab.bounding_box(css("#board")).y
  tab.press("up")
  wait(1s)
  expect tab.address() == "/?plan=8-201_16-196_24-196_32-196_40-196#repeat"
  expect tab.bounding_box(css("#board")).y == before and tab.is_focused("Look 1")
}

test "Back still returns to where she was, after an edit" {
  tab = open_tab("/")
  tab.click("Plan your looks")
  tab.click("Pocock")
  tab.back()
  expect becomes_true(2s, () => tab.bounding_box(css(".opening")).y == 0.0)
}
