import test_tabs { open_tab }
import ../helpers { handles }

with test_tabs

test "a copied link opens the same plan" {
  tab = open_tab("/")
  tab.click("O’Brien–Fleming")
  tab.click("Copy link")
  query = "/?plan=8-456_16-323_24-263_32-228_40-204#plan"
  expect (tab.copied() else "").ends_with(query)
  expect handles(open_tab(query, browser: "a friend's")) == handles(tab)
}

test "a link with a bad plan, or too many looks, says so and leaves the usual plan" {
  eleven = "1-200_2-200_3-200_4-200_5-200_6-200_7-200_8-200_9-200_10-200_40-200"
  tab = open_tab("/?plan={each("20-280", eleven)}")
  expect tab.is_visible("The plan in this link couldn’t be read.") and handles(tab).size == 5
}

test "a reload keeps what she has done to a shared plan" {
  tab = open_tab("/?plan=20-280_40-198")
  tab.press_in("Look 1", "left")
  tab.reload()
  expect handles(tab) == ["2.80 wk 19", "1.98 wk 40"]
}

type Step = preset | add | raise | remove | tune | undo | go_to_chapter | go_back

test "whatever she does to the board, a reload leaves it as it was" (steps: List<Step>) {
  set_time_limit(120s)
  tab = open_tab("/")
  var links_followed = 0
  for step in steps {
    match step {
      :preset => tab.click("Pocock")
      :add => if tab.is_enabled("Add a look") { tab.click("Add a look") }
      :raise => tab.press_in("Look 1", "up")
      :remove => tab.press_in("Look 1", "delete")
      :tune => tab.click("Tune to 2.5%")
      :undo => if tab.is_enabled("Undo") { tab.click("Undo") }
      :go_to_chapter => if not tab.address().ends_with("#plan") {
        tab.click("Plan your looks")
        links_followed += 1
      }
      :go_back => if links_followed > 0 {
        tab.back()
        links_followed -= 1
      }
    }
  }

  before = handles(tab)
  tab.reload()
  expect handles(tab) == before
}
