import random
import test_tabs { BrowserTab, becomes_true, css, open_tab, wait }
import ../helpers { declare_victory, give_up, readout }

with test_tabs

fn week(tab: BrowserTab) -> Text { readout(tab)[0] }

fn scroll(tab: BrowserTab, pixels: Int) {
  tab.scroll_by(css(".stage"), 0.0, F64(pixels))
  wait(100ms)
}

fn scroll_weeks(tab: BrowserTab, weeks: Int) { scroll(tab, weeks * pixels_per_week) }

fn resize(tab: BrowserTab, width: Int, height: Int) {
  tab.resize(width, height)
  wait(100ms)
}

fn is_pinned(tab: BrowserTab) -> Bool { tab.bounding_box(css(".stage")).y.is_near(0.0, 1.0) }

fn distance_to_track(tab: BrowserTab) -> Int {
  tab.bounding_box(css("#track")).y.round().to_int_clamped()
}

fn start_and_scroll_to(tab: BrowserTab, wanted: Int) {
  tab.click("Start your trial ↓")
  wait(100ms)
  scroll(tab, distance_to_track(tab))
  scroll_weeks(tab, wanted - 1)
  expect week(tab) == "{wanted} of 40"
}

// The button leaves the page at week 2's place on the track.
fn open_at_week_two() -> BrowserTab {
  tab = open_tab("/")
  tab.click("Next week")
  wait(100ms)
  tab
}

fn position(place: Place, page_above: F64 = 900.0) -> Position {
  Position { place, top: 0.0, bottom: 0.0, page_above }
}

// In a window that's 720 pixels high, ten places make a window.
test "a move is her scrolling only if nothing else explains it" {
  for (before, now, by_itself, with_browser) in [
    (position(5), position(8), Move.scrolling(5), Move.by_browser(5)),
    (position(5), position(8, page_above: 899.5), Move.scrolling(5), Move.by_browser(5)),
    (position(5), position(8, page_above: 899.0), Move.reflow(5), Move.reflow(5)),
    (position(0), position(10), Move.scrolling(0), Move.by_browser(0)),
    (position(0), position(11), Move.jump, Move.by_browser(0)),
    (position(1), position(40), Move.scrolling(1), Move.by_browser(1)),
    (position(1), position(41), Move.jump, Move.by_browser(1)),
  ] {
    expect move_between(before, now, false, 720) == by_itself
    expect move_between(before, now, true, 720) == with_browser
    expect move_between(none, now, true, 720) == :first
  }
}

test "scrolling runs the trial, and scrolling back doesn't rewind it" {
  tab = open_at_week_two()
  scroll_weeks(tab, 10)
  expect week(tab) == "12 of 40"
  scroll_weeks(tab, -5)
  scroll_weeks(tab, 3)
  expect week(tab) == "12 of 40"
  tab.click("Next week")
  scroll_weeks(tab, 2)
  expect week(tab) == "15 of 40"
  expect is_pinned(tab)
}

test "scrolling to the end finishes the trial" {
  tab = open_at_week_two()
  scroll_weeks(tab, 38)
  expect week(tab) == "40 of 40" and tab.is_visible("Ran all 40 weeks")
}

test "a stopped trial stays in view and stays stopped" {
  tab = open_at_week_two()
  scroll_weeks(tab, 18)
  tab.click(each(declare_victory, give_up))
  wait(100ms)
  expect is_pinned(tab)
  expect tab.bounding_box(css("#track")).height == tab.bounding_box(css(".stage")).height
  scroll_weeks(tab, 3)
  expect week(tab) == "20 of 40"
}

test "another trial starts from the top of the track" {
  tab = open_at_week_two()
  scroll_weeks(tab, 38)
  tab.click("Run another trial")
  wait(100ms)
  expect week(tab) == "1 of 40"
  scroll_weeks(tab, 4)
  expect week(tab) == "5 of 40"
}

test "skipping to a later chapter and scrolling back leaves the trial unplayed" {
  tab = open_tab("/")
  tab.click("Repeat it")
  wait(100ms)
  tab.scroll_by(css("#repeat h2"), 0.0, -900.0)
  wait(100ms)
  expect week(tab) == "1 of 40"
}

test "reloading in a later chapter doesn't run the first trial" {
  tab = open_at_week_two()
  tab.click(declare_victory)
  wait(100ms)
  tab.scroll_by(css(".stage"), 0.0, tab.bounding_box(css("#judge")).y)
  wait(100ms)
  tab.reload()
  wait(1s)
  expect week(tab) == "1 of 40"
}

// Each of these moves the page a long way, with no scrolling by the reader.
type Jump = reload | forward | tab_key

test "a jump never runs the trial, wherever it lands" {
  set_time_limit(120s)
  (jump, height, landing) = each(
    (Jump.reload, 800, 20),
    (Jump.reload, 800, 45),
    (Jump.reload, 1800, 5),
    (Jump.forward, 800, 20),
    (Jump.forward, 800, 45),
    (Jump.tab_key, 800, 45),
    (Jump.tab_key, 1800, 45),
  )
  tab = open_tab("/")
  tab.resize(1080, height)

  // She skips the trial, and comes back up to this week's place on the track.
  tab.click("Repeat it")
  wait(100ms)
  tab.scroll_by(css("#repeat h2"), 0.0, tab.bounding_box(css("#track")).y + F64(offset_of(landing)))
  wait(100ms)
  expect week(tab) == "1 of 40"
  match jump {
    :reload => tab.reload()
    :forward => {
      tab.back()
      wait(100ms)
      tab.forward()
    }
    :tab_key => {
      tab.click("Next week")
      wait(100ms)
      tab.press("tab")
    }
  }

  wait(1s)
  expect week(tab) == if jump == :tab_key { "2 of 40" } else { "1 of 40" }
}

test "after a reload on the track, scrolling runs the whole trial from its start" {
  tab = open_at_week_two()
  scroll_weeks(tab, 18)
  tab.reload()
  expect becomes_true(2s, () => tab.bounding_box(css("#track")).y.is_near(0.0, 1.0))
  scroll_weeks(tab, 39)
  expect week(tab) == "40 of 40" and is_pinned(tab)
}

test "turning a phone runs no week, and scrolling then goes on from where she was" {
  tab = open_tab("/")
  resize(tab, 390, 844)
  start_and_scroll_to(tab, 35)
  resize(tab, 844, 390)
  scroll(tab, -5)
  expect week(tab) == "35 of 40"
  resize(tab, 390, 844)
  expect week(tab) == "35 of 40"
  for next in 36..=40 {
    for _ in 0..3 { scroll(tab, pixels_per_week / 3) }
    expect week(tab) == "{next} of 40" and is_pinned(tab)
  }
}

test "shrinking a window runs no week" {
  tab = open_tab("/")
  start_and_scroll_to(tab, 20)
  resize(tab, 1024, 640)
  scroll(tab, -5)
  expect week(tab) == "20 of 40"
}

test "a change in only the window's height runs no week, and leaves the pace as it was" {
  tab = open_tab("/")
  resize(tab, 390, 844)
  start_and_scroll_to(tab, 20)
  for (height, before) in [(760, 20), (844, 21)] {
    resize(tab, 390, height)
    expect week(tab) == "{before} of 40"
    scroll(tab, 72)
    expect week(tab) == "{before + 1} of 40" and is_pinned(tab)
  }
}

test "shrinking a window in a later chapter doesn't pull the page back to the trial" {
  tab = open_tab("/")
  resize(tab, 1280, 800)
  tab.click("Judge the plan")
  wait(1s)
  resize(tab, 1024, 640)
  wait(1s)

  // The reflow may shift the page, but chapter 4 hasn't dropped below the window.
  expect tab.bounding_box(css("#judge")).y < 640.0 and week(tab) == "1 of 40"
}

test "Forward doesn't run a new trial, and scrolling can still finish it" {
  tab = open_tab("/")
  start_and_scroll_to(tab, 27)
  tab.back()
  for control in [give_up, "Run another trial"] {
    wait(1s)
    tab.click(control)
  }

  wait(100ms)
  tab.forward()
  wait(100ms)
  expect week(tab) == "1 of 40"
  scroll_weeks(tab, 39)
  expect week(tab) == "40 of 40" and is_pinned(tab)
}

test "Forward to just past the end of the last trial leaves the new one ready to scroll" {
  tab = open_tab("/")
  start_and_scroll_to(tab, 40)
  scroll_weeks(tab, 2)
  tab.back()
  tab.press_in("Run another trial", "enter")
  wait(100ms)
  tab.forward()
  wait(100ms)
  scroll_weeks(tab, 3)
  expect week(tab) == "4 of 40" and is_pinned(tab)
}

const windows: List<(Int, Int)> = [
  (390, 844), (844, 390), (1280, 800), (1024, 640), (320, 568), (1080, 1800), (1280, 500),
]

type Upset = new_window | new_window_while_away | forward_to_a_new_trial

test "whatever else moves the page, the trial waits for her, and then goes on at its usual pace" {
  set_time_limit(120s)
  seed = each(0..windows.size)
  var rng = random.new(seed), upsets = Upset.all.list() + Upset.all, expected = 1 + rng.below(34)
  rng.shuffle(edit upsets)
  tab = open_tab("/")
  resize(tab, windows[seed].0, windows[seed].1)
  start_and_scroll_to(tab, expected)
  for upset in upsets {
    (width, height) = windows[rng.below(windows.size)]
    if upset != :new_window { tab.back() }
    if upset == :forward_to_a_new_trial {
      for control in [give_up, "Run another trial"] { tab.press_in(control, "enter") }

      expected = 1
    } else {
      tab.resize(width, height)
    }

    wait(100ms)
    if upset != :new_window { tab.forward() }
    wait(100ms)
    scroll(tab, -5)
    expect week(tab) == "{expected} of 40"

    // Forward may have left her above the trial or below it, from where a button brings her back.
    if upset == :new_window_while_away and not is_pinned(tab) {
      tab.press_in("Next week", "enter")
      wait(100ms)
      expected += 1
    }

    weeks = rng.below(max(1, 34 - expected)) + 1
    scroll_weeks(tab, weeks)
    expected += weeks
    expect week(tab) == "{expected} of 40" and is_pinned(tab)
  }

  scroll_weeks(tab, 40 - expected)
  expect week(tab) == "40 of 40"
}

test "in any window, tabbing into the trial and out of it runs no week" {
  set_time_limit(120s)
  (width, height) = windows[each(0..windows.size)]
  tab = open_tab("/")
  resize(tab, width, height)
  tab.click("Start your trial ↓")
  wait(100ms)
  scroll(tab, distance_to_track(tab) - 2 * pixels_per_week)
  for _ in 0..3 {
    tab.press("tab")
    wait(100ms)
  }

  expect tab.is_focused("Next week") and week(tab) == "1 of 40"
  scroll(tab, distance_to_track(tab))
  scroll_weeks(tab, 38)
  tab.press("tab")
  wait(1s)
  expect week(tab) == "39 of 40"
}
