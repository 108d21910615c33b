import random
import test_tabs { BrowserTab, css, open_tab }
import ../helpers { handles, score_of }
import ../rules/plan { Plan }
import ../rules/plan_link
import ./board_helpers { crowded_looks, naive, open_plan, spot }

with test_tabs

fn point_at(tab: BrowserTab, week: Int, score: Int) {
  (x, y) = spot(tab, week, score)
  tab.point_at(css("#board"), x, y)
}

fn click_at(tab: BrowserTab, week: Int, score: Int) {
  point_at(tab, week, score)
  tab.pointer_down()
  tab.pointer_up()
}

// A pixel is about two hundredths, so a threshold that's pointed at is only that exact.
fn is_at(tab: BrowserTab, index: Int, week: Int, score: Int) -> Bool {
  threshold = score_of(tab, "look-{index}")
  handles(tab)[index].ends_with("wk {week}") and (threshold - score).abs() <= 2
}

fn drag_knob(tab: BrowserTab, week: Int, score: Int, pixels_down: F64) {
  (x, y) = spot(tab, week, score)
  tab.finger_down(css("#board"), x, y)
  tab.finger_move(css("#board"), x, y + pixels_down)
  tab.finger_up()
}

// Clicks

test "a click on the chart adds a look, unless that week has one" {
  tab = open_tab("/")
  click_at(tab, 12, 350)
  expect is_at(tab, 1, 12, 350)
  click_at(tab, 28, -200)
  expect handles(tab)[4] == "1.96 wk 28"
  click_at(tab, 28, 450)
  expect handles(tab).size == 7 and tab.is_visible("Week 28 already has a look.")
}

test "a click on a look changes nothing, and leaves nothing to undo" {
  tab = open_tab("/")
  tab.click("Look 2")
  expect handles(tab) == naive and tab.is_disabled("Undo")
}

test "looks can be added until there are ten" {
  tab = open_tab("/")
  for _ in 0..5 { tab.click("Add a look") }
  expect handles(tab).size == 10 and tab.is_disabled("Add a look")
  click_at(tab, 2, 450)
  expect handles(tab).size == 10 and tab.is_visible("A plan here has room for 10 looks.")
}

// Drags

test "a drag moves one look, ends when it's let go, and is one step to undo" {
  tab = open_tab("/")
  point_at(tab, 16, 196)
  tab.pointer_down()
  point_at(tab, 12, 250)
  point_at(tab, 20, 300)
  tab.pointer_up()
  point_at(tab, 22, 400)
  expect is_at(tab, 1, 20, 300) and handles(tab).size == 5
  tab.click("Undo")
  expect handles(tab) == naive and tab.is_disabled("Undo")
}

test "a look that's dragged off the chart stops at its neighbor, and Escape puts it back" {
  tab = open_tab("/")
  point_at(tab, 16, 196)
  tab.pointer_down()
  point_at(tab, 45, 560)
  expect handles(tab)[1] == "5.00 wk 23"
  tab.press("escape")
  point_at(tab, 20, 300)
  tab.pointer_up()
  expect handles(tab) == naive and tab.is_disabled("Undo")
}

test "a second finger doesn't take over a drag, and an interrupted touch changes nothing" {
  tab = open_tab("/")
  (first, second, high) = (spot(tab, 8, 196), spot(tab, 32, 196), spot(tab, 4, 400))
  tab.finger_down(css("#board"), first.0, first.1)
  tab.finger_down(css("#board"), second.0, second.1, finger: 2)
  tab.finger_move(css("#board"), high.0, high.1)
  tab.finger_move(css("#board"), second.0, high.1, finger: 2)
  tab.finger_up(finger: 2)
  expect is_at(tab, 0, 4, 400) and handles(tab)[1..] == naive[1..]
  tab.cancel_touch()
  expect handles(tab) == naive
}

test "a floor is dragged up and down between its limits, in one step to undo" {
  tab = open_plan("20-280f0_40-198", 1280)
  point_at(tab, 20, 0)
  tab.pointer_down()
  point_at(tab, 25, -290)
  expect handles(tab) == ["2.80 wk 20", "−2.00 wk 20", "1.98 wk 40"]
  point_at(tab, 10, 500)
  tab.pointer_up()
  expect handles(tab) == ["2.80 wk 20", "2.30 wk 20", "1.98 wk 40"]
  tab.click("Undo")
  expect handles(tab) == ["2.80 wk 20", "0.00 wk 20", "1.98 wk 40"]
}

test "Escape puts a dragged floor back, and the rest of that drag does nothing" {
  tab = open_plan("20-280f0_40-198", 1280)
  (x, y) = spot(tab, 20, 0)
  tab.point_at(css("#board"), x, y)
  tab.pointer_down()
  tab.point_at(css("#board"), x, y + 40.0)
  expect score_of(tab, "floor-0") < 0
  tab.press("escape")
  tab.point_at(css("#board"), x, y + 80.0)
  tab.pointer_up()
  expect handles(tab) == ["2.80 wk 20", "0.00 wk 20", "1.98 wk 40"] and tab.is_disabled("Undo")
}

test "a dragged look takes its floor along, and pushes it down only as far as it ends up needing" {
  tab = open_plan("20-280f150_40-198", 1280)
  point_at(tab, 20, 280)
  tab.pointer_down()
  point_at(tab, 12, 0)
  expect handles(tab) == ["1.00 wk 12", "0.50 wk 12", "1.98 wk 40"]
  point_at(tab, 14, 560)
  tab.pointer_up()
  expect handles(tab) == ["5.00 wk 14", "1.50 wk 14", "1.98 wk 40"]
}

// Which knob a press takes

test "a lone knob is caught at each corner of its reach" {
  tab = open_plan("20-280f0_40-198", 390)
  for (score, id) in [(280, "look-0"), (0, "floor-0")] {
    (x, y) = spot(tab, 20, score)
    for (dx, dy) in [(-17.0, -21.0), (17.0, -21.0), (-17.0, 21.0), (17.0, 21.0)] {
      tab.point_at(css("#board"), x + dx, y + dy)
      tab.pointer_down()
      expect tab.attribute(css(".held"), "id") == id
      tab.pointer_up()
    }

    expect tab.attribute(css(".pointed-at"), "id") == id
    tab.point_at(css("#board"), x + 20.0, y)
    expect tab.count(css(".pointed-at")) == 0
  }
}

test "a threshold and a floor that are as close as can be are each caught by a finger" {
  tab = open_plan("20-280f230_40-198", 390)
  tab.focus(each("Look 1", "Look 1’s floor"))
  for (score, held) in [(330, "look-0"), (280, "look-0"), (230, "floor-0"), (180, "floor-0")] {
    (x, y) = spot(tab, 20, score)
    tab.finger_down(css("#board"), x, y)
    expect tab.attribute(css(".held"), "id") == held
    tab.cancel_touch()
  }
}

test "on a phone, each of two close looks is dragged by its own center" {
  tab = open_tab("/?plan=20-280_22-241_40-241")
  tab.resize(390, 844)
  drag_knob(tab, 20, 280, -40.0)
  expect ["look-0", "look-1"].map(id => score_of(tab, id)) == [397, 241]
  tab.click("Undo")
  drag_knob(tab, 22, 241, -40.0)
  expect ["look-0", "look-1"].map(id => score_of(tab, id)) == [280, 358]
}

test "on a phone, a floor is dragged by its own center, and not its neighbor's" {
  tab = open_tab("/?plan=20-280f0_22-280f20_40-241")
  tab.resize(390, 844)
  drag_knob(tab, 20, 0, 30.0)
  expect ["floor-0", "floor-1"].map(id => score_of(tab, id)) == [-87, 20]
}

test "the mouse takes each of two looks a week apart, even when the other has the focus" {
  tab = open_plan("20-241_21-241_40-241", 1280)
  for index in [0, 1] {
    tab.focus("Look {2 - index}")
    point_at(tab, 20 + index, 241)
    tab.pointer_down()
    expect tab.attribute(css(".held"), "id") == "look-{index}"
      and tab.is_focused("Look {index + 1}")
    tab.pointer_up()
  }
}

// The knobs that a press is within reach of, which is 18 pixels across and 22 up or down, each with
// its distance and the nearest first. `slack` is added to the reach.
fn knobs_in_reach(knobs: [(Text, (F64, F64))], x: F64, y: F64, slack: F64) -> List<(F64, Text)> {
  var found = List<(F64, Text)>()
  for (id, middle) in knobs {
    (dx, dy) = ((middle.0 - x).abs(), (middle.1 - y).abs())
    if dx <= 18.0 + slack and dy <= 22.0 + slack { found.push(((dx * dx + dy * dy).sqrt(), id)) }
  }

  found.sort_with((a, b) => a.0 < b.0)
  found
}

test "in any crowd, a press takes the nearest knob that it's within reach of, wherever the focus is" {
  set_time_limit(120s)
  seed = each(0..6)
  var rng = random.new(seed), plan = Plan.of(crowded_looks(seed)) else panic("they're in order")
  for index in 0..9 { plan.set_floor(index, rng.below(700) - 200) }
  tab = open_plan(plan_link.write(plan), [320, 390, 1280][seed / 2])
  knobs = marks_of(plan).map(
    mark => (
      "{if mark.hold.part == :floor { "floor" } else { "look" }}-{mark.hold.index}",
      spot(tab, mark.look.week, mark.score),
    )
  )

  var presses = 0
  while presses < 16 {
    (near, middle) = knobs[rng.below(knobs.size)]
    (x, y) = (middle.0 + 34.0 * rng.float() - 17.0, middle.1 + 42.0 * rng.float() - 21.0)
    (found, surely) = (knobs_in_reach(knobs, x, y, 1.0), knobs_in_reach(knobs, x, y, -1.0))

    // A press that's within a pixel of a tie, or of the edge of a reach, may go either way.
    if found[0] != surely[0] or (found.size > 1 and found[1].0 - found[0].0 < 1.0) { continue }
    presses += 1
    tab.focus(css("#{if rng.below(2) == 0 { near } else { found[found.size - 1].1 }}"))
    if presses % 2 == 0 {
      tab.finger_down(css("#board"), x, y)
      expect tab.attribute(css(".held"), "id") == found[0].1
      tab.finger_up()
    } else {
      tab.point_at(css("#board"), x, y)
      expect tab.attribute(css(".pointed-at"), "id") == found[0].1
      tab.pointer_down()
      expect tab.attribute(css(".held"), "id") == found[0].1
      tab.pointer_up()
    }

    expect tab.is_focused(css("#{found[0].1}"))

    // The chart under the knobs would say this, if it had taken the press for a click of its own.
    expect not tab.is_visible("A plan here has room for 10 looks.")
  }

  expect tab.is_disabled("Undo")
}
