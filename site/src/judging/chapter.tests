import test_tabs { BrowserTab, css, open_tab, wait }
import ../helpers { enter, is_in_window, list_looks, lock, names, new_batch }

with test_tabs

const no_verdict = "No verdict yet: you had seen this batch before you locked this plan."
const breaks = "This plan breaks the promise of 2.5% false alarms."

const luck =
  "By luck alone, a plan that’s exactly at 2.5% would be told this on about one batch in 40."

fn figures(tab: BrowserTab) -> List<Text> { tab.texts(css(".ruling .figure")) }

fn heading(tab: BrowserTab) -> Text { tab.texts(css(".ruling h3"))[0] }

fn shows_false_alarms(tab: BrowserTab, count: Int) -> Bool {
  tab.texts(css(".ruling .false-alarm .note"))[0].starts_with("{count} of 5,000")
}

fn batch_number(tab: BrowserTab) -> Int {
  words = tab.texts(css(".freshness p"))[0].words().list()
  words[2].replace(",", "").to_int() else panic("it should begin with the sealed batch's number")
}

test "a tuned plan is judged on other studies, and the rates are called estimates" {
  tab = open_tab("/")
  tab.click("Tune to 2.5%")
  expect figures(tab).is_empty()
  tab.click(lock)
  expect tab.texts(css(".ruling .rate")) == [
    "False alarms, estimated 2.3% 114 of 5,000, with a 95% interval of 1.9 to 2.7%. On the practice batch it was 2.5%.",
    "Missed effects, estimated 14.6% 732 of 5,000, with a 95% interval of 13.7 to 15.6%. On the practice batch it was 14.8%.",
    "Early answers, estimated 75.7% 3,786 of 5,000, with a 95% interval of 74.5 to 76.9%. On the practice batch it was 74.9%.",
    "Time to answer, estimated 24.3 wk On average, if the pill works. On the practice batch it was 24.8 wk.",
    "Time on a useless pill, estimated 39.5 wk On average, if the pill does nothing. On the practice batch it was 39.5 wk.",
  ]
  expect tab.is_visible("This plan’s false alarms are consistent with 2.5%.")
}

test "a changed plan has no ruling until it's locked, and the old one keeps its own" {
  tab = open_tab("/")
  tab.click(lock)
  expect tab.is_visible(breaks)
  tab.press_in("Look 1", "up")
  expect figures(tab).is_empty() and tab.has_text(css(".plan"), "2.01 in week 8, 1.96 in week 16")
  tab.click("Undo")
  expect figures(tab) == ["7.1%", "6.1%", "88.4%", "19.2 wk", "38.5 wk"]
}

test "a second plan on the same batch is called a peek, until a new batch is opened" {
  tab = open_tab("/")
  tab.click(lock)
  expect tab.has_text(css(".freshness"), "Sealed batch 330,359,801 was opened after every plan")
  tab.click("Pocock")
  tab.click(lock)
  expect figures(tab)[0] == "2.5%" and tab.has_text(css(".freshness"), "You’ve peeked.")
  tab.click(new_batch)
  expect figures(tab)[0] == "2.4%"
  expect tab.has_text(css(".freshness"), "Sealed batch 1,118,999,270 was opened")
  expect tab.texts(css(".gauge .figure"))[0] == "2.6%"
}

test "no batch is opened twice, after a reload, in another tab or in another browser" {
  set_time_limit(120s)
  is_storage_full = each(false, true)
  tabs = [open_tab("/"), open_tab("/"), open_tab("/", browser: "phone")]
  var opened = List<Int>()
  for tab in tabs {
    tab.set_storage_full(is_storage_full)
    tab.click(lock)
    opened.push(batch_number(tab))
    tab.click(new_batch)
    opened.push(batch_number(tab))
    tab.reload()
    if not is_storage_full { tab.click("Remove plan 1") }
    tab.click(lock)
    opened.push(batch_number(tab))
    tab.click("Remove plan 1")
  }

  expect Set.of(opened).size == 9
}

test "a plan that's shared after a peek isn't judged on the batch that shaped it" {
  tab = open_tab("/")
  tab.click(lock)
  seen = batch_number(tab)
  tab.click("Pocock")
  tab.click("Copy link")
  query = (tab.copied() else "").cut('?').1 else panic("a link has its plan in the query")
  friend = open_tab("/?{query}", browser: "a friend's")
  friend.click(lock)
  expect batch_number(friend) != seen
}

test "a plan that's fitted to the open batch gets its verdict from the next one" {
  set_time_limit(120s)
  tab = open_tab("/")
  tab.resize(each(1280, 390), 800)
  tab.click(lock)
  expect shows_false_alarms(tab, 354) and tab.texts(css(".finding")) == [breaks]
  tab.click(list_looks)
  for look in 1..=5 { enter(tab, "Threshold of look {look}", "2.35") }
  tab.click(lock)
  expect figures(tab)[0] == "2.9%" and shows_false_alarms(tab, 145)
  expect heading(tab) == no_verdict
  expect not ["consistent", "keeps", "breaks"].any(word => tab.has_text(css("#judge"), word))
  expect is_in_window(tab, css(".ruling h3"), 800) and is_in_window(tab, new_batch, 800)
  tab.click("Edit plan 1")
  expect heading(tab) == breaks
  tab.click("Edit plan 2")
  expect heading(tab) == no_verdict
  tab.click(new_batch)
  expect batch_number(tab) == 1_118_999_270 and shows_false_alarms(tab, 137)
  expect heading(tab) == "This plan’s false alarms are consistent with 2.5%."
  expect tab.is_focused(css("#ruling"))
  tab.click("Pocock")
  tab.click(lock)
  expect shows_false_alarms(tab, 121) and heading(tab) == no_verdict
}

test "a plan that's locked at the foot of the window has the new batch's button in sight" {
  tab = open_tab("/")
  tab.resize(each(1280, 390), 800)
  tab.click(lock)
  tab.click("Pocock")
  tab.focus(lock)
  button = tab.bounding_box(lock)
  tab.scroll_by(css("#judge .plan"), 0.0, button.y + button.height - 795.0)
  wait(1s)
  expect tab.bounding_box(lock).y > 740.0
  tab.press("enter")
  wait(1s)
  expect is_in_window(tab, css(".ruling h3"), 800) and is_in_window(tab, new_batch, 800)
}

test "a new batch can be opened whichever plan is on the board" {
  tab = open_tab("/")
  tab.click(lock)
  tab.click("Pocock")
  tab.click(lock)
  (preset, place) =
    each(("Five naive peeks", ".freshness"), ("Pocock", ".finding"), ("No peeking", ".freshness"))
  tab.click(preset)
  expect tab.count(new_batch) == 1 and tab.texts(css("{place} button")) == [new_batch]
  tab.click(new_batch)
  tab.click("Pocock")
  expect heading(tab) == "This plan’s false alarms are consistent with 2.5%."
}

fn judge_five_at(threshold: Int) -> BrowserTab {
  tab = open_tab("/?plan={[8, 16, 24, 32, 40].map(week => "{week}-{threshold}").join("_")}")
  tab.click(lock)
  tab
}

test "a plan with a few too many false alarms only probably breaks the promise" {
  tab = judge_five_at(230)
  expect shows_false_alarms(tab, 168)
  expect heading(tab) == "This plan probably breaks the promise of 2.5% false alarms."
  expect tab.texts(css(".finding h3 + p")) == [luck]
}

test "a plan with a few false alarms to spare only probably keeps the promise" {
  tab = judge_five_at(250)
  expect shows_false_alarms(tab, 99)
  expect heading(tab) == "This plan probably keeps false alarms under 2.5%."
  expect tab.texts(css(".finding h3 + p")) == [luck]
}

test "floors don't help a verdict, and a plan with one floor fewer is another plan" {
  tab = open_tab("/?plan=8-225f100_16-225f100_24-225f100_32-225f100_40-225")
  tab.click(lock)
  expect batch_number(tab) == 330_359_801
    and shows_false_alarms(tab, 183)
    and heading(tab) == breaks
  expect tab.has_text(
    css(".ruling"),
    "overruled: 3.7% (183). They’re 2.7% (136) if every floor is obeyed.",
  )
  expect figures(tab) == ["3.7%", "35.0%", "62.7%", "14.5 wk", "10.4 wk"]
  expect tab.has_text(css(".ruling .missed"), "1,751 of 5,000")
  tab.click("Remove the floor in week 8")
  expect figures(tab).is_empty()
  tab.click(lock)
  expect shows_false_alarms(tab, 183) and heading(tab) == no_verdict
  expect names(tab) == ["1. 5 looks, 4 floors", "2. 5 looks, 3 floors After a peek"]
  tab.click("Edit plan 1")
  expect heading(tab) == breaks and tab.count(css(".handle.floor")) == 4
}

test "the plan's words gain a sentence for its floors" {
  (link, sentence) = each(
    ("8-456_16-323_40-204", ""),
    ("8-456_16-323f50_40-204", " Give up if z is below 0.50 in week 16."),
    ("8-456f-100_16-323f0_40-204", " Give up if z is below −1.00 in week 8 or 0.00 in week 16."),
  )
  tab = open_tab("/?plan={link}")
  expect tab.texts(css("#judge .plan p"))[1]
    == "Stop and declare victory the first time that z reaches 4.56 in week 8, 3.23 in week 16 or 2.04 in week 40.{sentence}"
  tab.click(lock)
  expect tab.has_text(css("#judge"), "if every floor is obeyed") == (sentence != "")
}
