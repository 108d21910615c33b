import test_tabs { BrowserTab, css, open_tab }

with test_tabs

const lock = "Lock this plan and judge it"

fn figures(tab: BrowserTab) -> List<Text> { tab.texts(css(".ruling .figure")) }

fn batch_number(tab: BrowserTab) -> Int {
  words = tab.texts(css(".freshness p"))[0].words().list()
  words[2].replace(",", "").to_int() else panic("it should begin with the sealed batch's number")
}

test "a tuned plan is judged on other studies, and the rates are called estimates" {
  tab = open_tab("/")
  tab.click("Tune to 2.5%")
  expect figures(tab).is_empty()
  tab.click(lock)
  expect tab.texts(css(".ruling .rate")) == [
    "False alarms, estimated 2.4% 120 of 5,000, with a 95% interval of 2.0 to 2.9%. On the practice batch it was 2.5%.",
    "Missed effects, estimated 14.7% 734 of 5,000, with a 95% interval of 13.7 to 15.7%. On the practice batch it was 14.8%.",
    "Early answers, estimated 74.8% 3,740 of 5,000, with a 95% interval of 73.6 to 76.0%. On the practice batch it was 74.9%.",
    "Time to answer, estimated 24.6 wk On average, if the pill works. On the practice batch it was 24.8 wk.",
  ]
  expect tab.is_visible("This plan’s false alarms are consistent with 2.5%.")
}

test "a changed plan has no ruling until it's locked, and the old one keeps its own" {
  tab = open_tab("/")
  tab.click(lock)
  expect tab.is_visible("This plan breaks the promise of 2.5% false alarms.")
  tab.press_in("Look 1", "up")
  expect figures(tab).is_empty() and tab.has_text(css(".plan"), "2.01 in week 8, 1.96 in week 16")
  tab.click("Undo")
  expect figures(tab) == ["7.4%", "6.4%", "88.3%", "19.4 wk"]
}

test "a second plan on the same batch is called a peek, until a new batch is opened" {
  tab = open_tab("/")
  tab.click(lock)
  expect tab.has_text(css(".freshness"), "Sealed batch 1 was opened after every plan")
  tab.click("Pocock")
  tab.click(lock)
  expect figures(tab)[0] == "2.8%" and tab.has_text(css(".freshness"), "You’ve peeked.")
  tab.click("Open a new sealed batch")
  expect figures(tab)[0] == "2.5%" and tab.has_text(css(".freshness"), "Sealed batch 2 was opened")
  expect tab.texts(css(".gauge .figure"))[0] == "2.6%"
}

test "a batch that was opened before a reload, or in another tab, isn't offered as sealed" {
  tab = open_tab("/")
  tab.click(lock)
  tab.reload()
  tab.click(lock)
  expect tab.has_text(css(".freshness"), "Sealed batch 2 ") and figures(tab)[0] == "7.1%"
  other = open_tab("/")
  other.click(lock)
  expect other.has_text(css(".freshness"), "Sealed batch 3 ")
  tab.click("Open a new sealed batch")
  expect tab.has_text(css(".freshness"), "Sealed batch 4 ")
}

test "judging works when nothing can be saved, and no batch comes up again after a reload" {
  tab = open_tab("/")
  tab.set_storage_full(true)
  tab.click(lock)
  first = batch_number(tab)
  tab.click("Open a new sealed batch")
  second = batch_number(tab)
  tab.reload()
  tab.click(lock)
  third = batch_number(tab)
  expect second > first and figures(tab).size == 4
  tab.set_storage_full(false)
  tab.reload()
  tab.click(lock)
  expect batch_number(tab) == 1 and Set.of([first, second, third, 1]).size == 4
}

test "a tab that slept through another's batches doesn't open them again" {
  tab = open_tab("/")
  tab.click(lock)
  tab.store(:local, "last-sealed-batch", "5", is_heard: false)
  tab.click("Open a new sealed batch")
  expect batch_number(tab) == 6 and tab.stored(:local, "last-sealed-batch") == "6"
}

test "a damaged record doesn't bring back the first batch" {
  tab = open_tab("/")
  tab.click(lock)
  tab.store(:local, "last-sealed-batch", each("x", "72057594037927936"))
  tab.reload()
  tab.click(lock)
  expect batch_number(tab) > 1
}

test "a plan that's shared after a peek isn't judged on the batch that shaped it" {
  tab = open_tab("/")
  tab.click(lock)
  seen = batch_number(tab)
  tab.click("Pocock")
  tab.click("Copy link")
  query = (tab.copied() else "").cut('?').1 else panic("a link has its plan in the query")
  friend = open_tab("/?{query}", browser: "a friend's")
  friend.click(lock)
  expect batch_number(friend) != seen
}
