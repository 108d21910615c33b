import random
import test_tabs { BrowserTab, css, open_tab }
import ../helpers {
  handles, judge, judge_three, lock, names, new_batch, open_with_saved, rows, table_key,
}

with test_tabs

fn chapter(tab: BrowserTab) -> Text { tab.texts(css("#judge"))[0] }

fn has_warning(tab: BrowserTab) -> Bool {
  chapter(tab).contains(
    "This browser wouldn’t save your latest changes, so a reload or another tab may undo them."
  )
}

fn ruling_says(tab: BrowserTab, words: Str) -> Bool { tab.texts(css("#ruling"))[0].contains(words) }

test "a judged plan and its verdict outlast a reload, and the tab" {
  tab = open_tab("/")
  tab.click(lock)
  before = chapter(tab)
  tab.reload()
  expect chapter(tab) == before and before.contains("Sealed batch 330,359,801 was opened")
  expect ruling_says(tab, "This plan breaks the promise of 2.5% false alarms.")
  expect ruling_says(tab, "False alarms, estimated 7.1% 354 of")
  expect ruling_says(tab, "Missed effects, estimated 6.1% 306 of")
  expect names(tab) == ["1. Five naive peeks"]
  tab.close()
  expect chapter(open_tab("/")) == before
}

test "a reload keeps the plans in order, on their newest batch" {
  tab = open_tab("/")
  judge_three(tab)
  before = chapter(tab)
  tab.reload()
  expect chapter(tab) == before and before.contains("Sealed batch 1,118,999,270 was opened")
  expect rows(tab) == [
    "1. Five naive peeks 6.9% (6.3 to 7.7%) 6.5% (5.9 to 7.3%) 87.9% (87.0 to 88.8%) 19.6 wk 38.6 wk Edit Remove",
    "2. Pocock 2.4% (2.0 to 2.9%) 14.5% (13.5 to 15.5%) 75.7% (74.5 to 76.9%) 24.4 wk 39.6 wk Edit Remove",
    "3. O’Brien–Fleming with floors 2.3% (2.0 to 2.8%) 10.4% (9.6 to 11.3%) 76.3% (75.1 to 77.4%) 28.1 wk 21.8 wk Edit Remove",
  ]
  expect tab.count(css(".handle.floor")) == 4 and ruling_says(tab, "consistent with 2.5%")
  expect ruling_says(tab, "overruled: 2.3% (117). They’re 2.2% (110) if every floor is obeyed.")
}

test "a reload doesn't forgive a peek" {
  tab = open_tab("/")
  for preset in ["Pocock", "No peeking"] {
    judge(tab, preset)
    tab.reload()
  }

  expect names(tab) == ["1. Pocock", "2. No peeking After a peek"]
  expect ruling_says(tab, "No verdict yet")
}

test "a removed plan stays gone, and the others can still be edited" {
  tab = open_tab("/")
  judge_three(tab)
  tab.press_in("Remove plan 1", "enter")
  before = chapter(tab)
  tab.reload()
  expect chapter(tab) == before and names(tab) == ["1. Pocock", "2. O’Brien–Fleming with floors"]
  tab.click("Edit plan 1")
  expect handles(tab)[0] == "2.41 wk 8" and ruling_says(tab, "False alarms, estimated 2.4% 121 of")
}

test "a reload doesn't bring back a table that she has emptied" {
  tab = open_tab("/")
  judge_three(tab)
  for number in [3, 2, 1] { tab.click("Remove plan {number}") }
  tab.reload()
  expect tab.count(css(".scoreboard, .freshness")) == 0 and tab.is_visible(lock)
}

test "a link decides what's on the board, and carries no table" {
  tab = open_tab("/")
  judge_three(tab)
  for (browser, expected) in [("tab", rows(tab)), ("a friend's", [])] {
    linked = open_tab("/?plan=20-280f0_40-198", browser)
    expect handles(linked) == ["2.80 wk 20", "0.00 wk 20", "1.98 wk 40"]
    expect linked.is_visible(lock) and rows(linked) == expected
  }
}

test "a table is saved as the text that readers already have, and that text opens" {
  saved = `{"batch_number":330359801,"entries":[{"plan":{"looks":[{"week":20,"threshold":280,"floor":0},{"week":40,"threshold":198}]},"is_blind":true},{"plan":{"looks":[{"week":40,"threshold":200}]},"is_blind":false}]}`
  tab = open_with_saved(saved)
  expect names(tab) == ["1. 2 looks, 1 floor", "2. 1 look After a peek"] and not has_warning(tab)
  judge(tab, "Pocock")
  expect tab.stored(:local, table_key) != saved
  tab.click("Remove plan 3")
  expect tab.stored(:local, table_key) == saved
}

test "if what was saved can't be read, she starts again" {
  on_practice_batch = `{"batch_number":0,"entries":[{"plan":{"looks":[{"week":40,"threshold":196}]},"is_blind":true}]}`
  tab = open_with_saved(each("nonsense", `{}`, on_practice_batch))
  expect tab.count(css(".scoreboard")) == 0
  tab.click(lock)
  tab.reload()
  expect ruling_says(tab, "This plan breaks") and names(tab) == ["1. Five naive peeks"]
}

test "with storage full, plans are judged and removed just the same" {
  tab = open_tab("/")
  tab.set_storage_full(true)
  tab.click(lock)
  expect ruling_says(tab, "This plan breaks") and names(tab) == ["1. Five naive peeks"]
  judge(tab, "Pocock")
  tab.click("Remove plan 1")
  expect names(tab) == ["1. Pocock After a peek"] and tab.stored(:local, table_key) is none
  tab.click("Remove plan 1")
  expect rows(tab).is_empty() and tab.is_visible(lock)
}

test "plans that couldn't be saved stay in the tab, and are saved with the next change" {
  tab = open_tab("/")
  tab.click(lock)
  tab.set_storage_full(true)
  for preset in ["Pocock", "No peeking"] { judge(tab, preset) }
  tab.hide()
  tab.show()
  tab.set_storage_full(false)
  tab.click("Remove plan 1")
  tab.reload()
  expect names(tab) == ["1. Pocock After a peek", "2. No peeking After a peek"]
}

test "she's warned that a removal wasn't saved, until it is" {
  tab = open_tab("/")
  for preset in ["Pocock", "No peeking"] { judge(tab, preset) }
  expect not has_warning(tab)
  tab.set_storage_full(true)
  tab.click("Remove plan 1")
  expect names(tab) == ["1. No peeking After a peek"] and has_warning(tab)
  tab.set_storage_full(false)
  tab.click(new_batch)
  expect not has_warning(tab)
  tab.reload()
  expect names(tab) == ["1. No peeking"]
}

test "two tabs lock, redraw and remove in one table, and keep their own boards" {
  (first, second) = (open_tab("/"), open_tab("/"))
  judge(first, "Pocock")
  judge(second, "No peeking")
  expect names(first) == ["1. Pocock", "2. No peeking After a peek"] and rows(second) == rows(first)
  first.click(new_batch)
  expect names(second) == ["1. Pocock", "2. No peeking"] and rows(second) == rows(first)
  second.click("Remove plan 1")
  expect names(first) == ["1. No peeking"] and rows(second) == rows(first)
  expect first.is_visible(lock) and handles(first)[0] == "2.41 wk 8"
  first.click("Remove plan 1")
  expect rows(second).is_empty() and second.is_visible(lock)
}

test "a tab whose save failed takes the table that another saves, and doesn't erase it" {
  first = open_tab("/")
  judge(first, "Pocock")
  first.set_storage_full(true)
  judge(first, "No peeking")
  expect names(first) == ["1. Pocock", "2. No peeking After a peek"]
  had_warning = has_warning(first)
  first.set_storage_full(false)
  second = open_tab("/")
  judge(second, "Haybittle–Peto")
  for tab in [first, second] {
    expect names(tab) == ["1. Pocock", "2. Haybittle–Peto After a peek"] and not has_warning(tab)
  }

  expect had_warning
  first.click(new_batch)
  expect chapter(first).contains("Sealed batch 1,118,999,270 was opened")
  for tab in [first, second] {
    tab.reload()
    expect names(tab) == ["1. Pocock", "2. Haybittle–Peto"]
    tab.click("Edit plan 1")
    expect ruling_says(tab, "False alarms, estimated 2.4% 121 of")
    tab.click("Edit plan 2")
    expect ruling_says(tab, "False alarms, estimated 2.4% 119 of")
  }
}

test "a tab that missed another's change doesn't save over it, even if its own save failed" {
  set_time_limit(120s)
  (control, expected) = each(
    (lock, "1. Pocock, 2. No peeking After a peek, 3. Haybittle–Peto After a peek"),
    (new_batch, "1. Pocock, 2. No peeking"),
    ("Remove plan 1", "1. Pocock"),
  )
  tab = open_tab("/")
  for preset in ["Pocock", "No peeking"] { judge(tab, preset) }
  both = tab.stored(:local, table_key)
  tab.click("Remove plan 1")
  expect names(tab) == ["1. No peeking After a peek"]
  if each(false, true) {
    tab.set_storage_full(true)
    tab.click(new_batch)
    tab.set_storage_full(false)
  }

  before = names(tab)
  tab.click("Haybittle–Peto")
  tab.store(:local, table_key, both, is_heard: false)
  expect names(tab) == before
  tab.click(control)
  expect names(tab).join(", ") == expected
  tab.reload()
  expect names(tab).join(", ") == expected
}

test "a tab that wakes to find another's plan locked and removed again drops its own copy" {
  tab = open_tab("/")
  judge(tab, "Pocock")
  tab.set_storage_full(true)
  judge(tab, "No peeking")
  tab.set_storage_full(false)
  tab.store(:local, "another-key", "It isn't the table.")
  expect names(tab).size == 2 and has_warning(tab)
  saved = tab.stored(:local, table_key)
  tab.store(:local, table_key, "null", is_heard: false)
  tab.store(:local, table_key, saved)
  expect names(tab) == ["1. Pocock"] and not has_warning(tab)
}

// The table's rows and its batch, whatever is on the board.
fn table_in(tab: BrowserTab) -> List<Text> { rows(tab) + tab.texts(css(".freshness p")) }

// Locks or removes one of a few plans, or opens a new batch.
fn change_table(tab: BrowserTab, choice: Int) {
  before = names(tab)
  preset = ["Pocock", "No peeking", "Haybittle–Peto"][choice % 3]
  if choice == 3 and not before.is_empty() {
    tab.press_in(new_batch, "enter")
    expect names(tab) == before.map(name => name.replace(" After a peek", ""))
  } else if before.find_where(name => name.contains(preset)) is some(index) {
    tab.press_in("Remove plan {index + 1}", "enter")
    expect names(tab).size == before.size - 1
  } else {
    judge(tab, preset)
    expect names(tab)[..before.size] == before and names(tab).size == before.size + 1
  }
}

test "whichever saves fail, a tab has the last saved table, or warns of its own changes since" {
  set_time_limit(120s)
  var rng = random.new(each(0..4)), saved = List<Text>(), shown = [copy saved, copy saved]
  tabs = [open_tab("/"), open_tab("/")]
  for _ in 0..14 {
    (actor, is_full) = (rng.below(2), rng.below(2) == 0)
    tabs[actor].set_storage_full(is_full)
    change_table(tabs[actor], rng.below(4))
    shown[actor] = table_in(tabs[actor])
    if not is_full and shown[actor] != saved {
      saved = shown[actor]
      shown[1 - actor] = saved
    }

    for i, tab in tabs {
      expect table_in(tab) == shown[i] and has_warning(tab) == (shown[i] != saved)
    }
  }

  tabs[0].reload()
  expect table_in(tabs[0]) == saved and not has_warning(tabs[0])
}
