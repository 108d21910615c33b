import random
import test_tabs { BrowserTab, css, open_tab }
import ../helpers { handles, list_looks }

with test_tabs

test "tuning meets the goal for false alarms, and tuning again changes nothing" {
  tab = open_tab("/")
  tab.click("Tune to 2.5%")
  expect tab.is_visible("Raised the thresholds by 0.48.") and handles(tab)[0] == "2.44 wk 8"
  expect tab.texts(css(".gauge .goal"))[0] == "✓ Within 2.5%"
  tab.click("Tune to 2.5%")
  expect tab.is_visible("These thresholds are already tuned.")
  tab.click("Undo")
  expect handles(tab)[0] == "1.96 wk 8"
}

test "tuning says so when a threshold can't go the whole way" {
  tab = open_tab("/?plan=8-480_40-150")
  tab.click("Tune to 2.5%")
  expect handles(tab) == ["5.00 wk 8", "1.97 wk 40"]
  expect tab.is_visible("Raised the thresholds by 0.47, or as far as they go.")
  tab.click("Undo")
  expect handles(tab) == ["4.80 wk 8", "1.50 wk 40"]
}

test "tuning ignores a floor, and pushes it down if it must, in one step to undo" {
  tab = open_tab("/?plan=20-400f300_40-300")
  tab.click(list_looks)
  tab.click("Tune to 2.5%")
  expect tab.address() == "/?plan=20-297f247_40-197"
  expect tab.is_visible("Lowered the thresholds by 1.03.")
  expect tab.has_text(css(".trade"), "overruled: 2.5% (125). They’re 0.2% (12) if every floor")
  tab.click("Undo")
  expect tab.address() == "/?plan=20-400f300_40-300"
}

test "a page that has just been reloaded or opened has nothing to undo" {
  tuned = [4, 8, 16, 24, 32, 40].map(week => "2.52 wk {week}")
  tab = open_tab("/")
  for control in ["Pocock", "Add a look", "Tune to 2.5%"] { tab.click(control) }
  tab.reload()
  expect handles(tab) == tuned and tab.is_disabled("Undo")
  tab.click("No peeking")
  tab.click("Undo")
  expect handles(tab) == tuned and tab.is_disabled("Undo")
  expect open_tab("/?plan=20-280f0_40-198").is_disabled("Undo")
}

type Step = preset | raise | tune | undo | reload | open_link | go_to_chapter_and_back

const links: List<Text> = ["/", "/?plan=20-280f0_40-198", "/?plan=40-250#plan", "/?plan=nonsense"]

fn board(tab: BrowserTab) -> Text { tab.texts(css(".envelope .plan"))[0] }

test "whatever she does, Undo takes back just the changes that she made since the page opened" {
  set_time_limit(120s)
  seed = each(0..4)
  var rng = random.new(seed), steps = Step.all.list() + Step.all, before_each_change = List<Text>()
  rng.shuffle(edit steps)
  tab = open_tab(links[seed])
  for step in steps {
    expect tab.is_disabled("Undo") == before_each_change.is_empty()
    before = board(tab)
    match step {
      :preset => tab.click(["Five naive peeks", "Pocock", "No peeking"][rng.below(3)])
      :raise => tab.press_in("Look 1", "up")
      :tune => tab.press_in("Tune to 2.5%", "enter")
      :undo => if before_each_change.pop() is some(earlier) {
        tab.press_in("Undo", "enter")
        expect board(tab) == earlier
      }
      :reload => tab.reload()
      :open_link => tab.visit(links[rng.below(links.size)])
      :go_to_chapter_and_back => {
        tab.click("Judge the plan")
        tab.back()
      }
    }

    match step {
      :preset | :raise | :tune => if board(tab) != before { before_each_change.push(before) }
      :reload | :open_link => before_each_change.clear()
      :undo | :go_to_chapter_and_back => {}
    }
  }

  for earlier in reverse before_each_change {
    tab.press_in("Undo", "enter")
    expect board(tab) == earlier
  }

  expect tab.is_disabled("Undo")
}
