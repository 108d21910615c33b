import test_tabs { css, open_tab, wait }
import ../helpers { widths }

with test_tabs

test "each study is in one outcome, and going back to a plan gives the same counts" {
  tab = open_tab("/")
  counts = tab.texts(css(".outcomes li"))
  expect counts == [
    "340 crowned early",
    "31 crowned at the end",
    "0 given up",
    "4,629 dropped at the end",
    "4,391 found early",
    "302 found at the end",
    "0 given up",
    "307 missed at the end",
  ]
  tab.click("No peeking")
  expect tab.texts(css(".outcomes li b")) == ["0", "130", "0", "4,870", "0", "4,581", "0", "419"]
  tab.click("Five naive peeks")
  expect tab.texts(css(".outcomes li")) == counts
}

test "the bars of outcomes are drawn to scale" {
  tab = open_tab("/")
  expect widths(tab, ".split-useless .shares span", ".shares") == [7, 1, 0, 93]
  expect widths(tab, ".split-working .shares span", ".shares") == [88, 6, 0, 6]
}

test "studies that are given up are a fourth outcome in both bars" {
  tab = open_tab("/")
  tab.click("O’Brien–Fleming with floors")
  expect tab.texts(css(".outcomes li b"))
    == ["66", "51", "4,329", "554", "3,828", "649", "211", "312"]
  wait(1s)
  expect widths(tab, ".split-useless .shares span", ".shares") == [1, 1, 87, 11]
  expect widths(tab, ".split-working .shares span", ".shares") == [77, 13, 4, 6]
}
