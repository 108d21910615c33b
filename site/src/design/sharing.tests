import test_tabs { open_tab }
import ../helpers { handles }

with test_tabs

test "a copied link opens the same plan" {
  tab = open_tab("/")
  tab.click("O’Brien–Fleming")
  tab.click("Copy link")
  query = "/?plan=8-456_16-323_24-263_32-228_40-204#plan"
  expect (tab.copied() else "").ends_with(query)
  expect handles(open_tab(query, browser: "a friend's")) == handles(tab)
}

test "a link with a bad plan, or too many looks, says so and leaves the usual plan" {
  eleven = "1-200_2-200_3-200_4-200_5-200_6-200_7-200_8-200_9-200_10-200_40-200"
  tab = open_tab("/?plan={each("20-280", eleven)}")
  expect tab.is_visible("The plan in this link couldn’t be read.") and handles(tab).size == 5
}

test "a reload keeps what she has done to a shared plan" {
  tab = open_tab("/?plan=20-280_40-198")
  tab.press_in("Look 1", "left")
  tab.reload()
  expect handles(tab) == ["2.80 wk 19", "1.98 wk 40"]
}
