import random
import test_tabs { BoundingBox, BrowserTab, css, open_tab }
import ../helpers { center, handles, list_looks }
import ../rules/plan { Look, Plan }
import ../rules/plan_link
import ../rules/presets { Preset }
import ./board_helpers { crowded_looks, open_plan, spot }

with test_tabs

const every_four_weeks = "4-300_8-300_12-300_16-300_20-300_24-300_28-300_32-300_36-300_40-300"
const two_bunches = "1-100_2-100_3-100_4-100_5-100_36-100_37-100_38-100_39-100_40-100"

fn label_of(tab: BrowserTab, index: Int) -> List<Text> { tab.texts(css("#look-{index} span")) }

fn labels_of(look: Look) -> List<Text> {
  scores: List<Int?> = [look.threshold, look.floor]
  scores.filter_map(score => score.map(z => "{z_text(z)} wk {look.week}"))
}

// A knob is drawn in the middle of its handle, and is 26 pixels across when it's pointed at.
fn knob_in(handle: BoundingBox) -> BoundingBox {
  (x, y) = center(handle)
  BoundingBox { x: x - 13.0, y: y - 13.0, width: 26.0, height: 26.0 }
}

fn distance(label: BoundingBox, handle: BoundingBox) -> F64 {
  (x, y) = center(handle)
  (dx, dy) =
    (x - x.clamp(label.x, label.x + label.width), y - y.clamp(label.y, label.y + label.height))
  (dx * dx + dy * dy).sqrt()
}

// No label meets another, a knob or a number on an axis, or leaves the card that the board is on.
fn expect_readable_labels(tab: BrowserTab) {
  (labels, card) = (tab.bounding_boxes(css(".handle span")), tab.bounding_box(css(".workbench")))
  var taken = tab.bounding_boxes(css(".handle")).map(knob_in)
  taken.extend(tab.bounding_boxes(css("#board .level span, #board .tick")))
  for label in labels {
    expect not taken.any(other => other.overlaps(label))
    expect label.x >= card.x and label.x + label.width <= card.x + card.width
    taken.push(label)
  }

  expect not tab.overflows_horizontally(css(".handle span"))
}

test "every preset shows all of its labels" {
  set_time_limit(120s)
  tab = open_tab("/")
  tab.resize(each(390, 1280), 800)
  for preset in Preset.all {
    tab.click(preset.label)
    expect handles(tab) == preset.plan().looks.flat_map(labels_of)
    expect_readable_labels(tab)
  }
}

test "each label of the preset with floors touches its own knob, and is well clear of any other" {
  tab = open_tab("/")
  tab.resize(each(390, 1280), 800)
  tab.click("O’Brien–Fleming with floors")
  (labels, knobs) = (tab.bounding_boxes(css(".handle span")), tab.bounding_boxes(css(".handle")))
  expect labels.size == 9 and knobs.size == 9
  for i, label in labels {
    for j, knob in knobs {
      expect if i == j { distance(label, knob) < 17.0 } else { distance(label, knob) > 30.0 }
    }
  }
}

test "the labels of a look every four weeks can be read on a phone" {
  tab = open_plan(every_four_weeks, 390)
  expect_readable_labels(tab)
  tab.focus("Look 3")
  expect label_of(tab, 2) == ["3.00 wk 12"] and handles(tab).size == 10
  expect_readable_labels(tab)
}

test "the labels of looks a week apart can be read" {
  tab = open_plan("20-280_21-280_40-198", 1280)
  for look in 1..=3 {
    tab.focus("Look {look}")
    expect handles(tab) == ["2.80 wk 20", "2.80 wk 21", "1.98 wk 40"]
    expect_readable_labels(tab)
  }
}

test "in any crowd of looks, what's shown can be read, and the look with the focus has its label" {
  set_time_limit(120s)
  looks = crowded_looks(each(0..12))
  tab = open_tab("/?plan={looks.map(look => "{look.week}-{look.threshold}").join("_")}")
  for (width, height) in [(320, 640), (390, 800), (1280, 500)] {
    tab.resize(width, height)
    expect_readable_labels(tab)
    for index, look in looks {
      tab.focus("Look {index + 1}")
      expect label_of(tab, index) == ["{z_text(look.threshold)} wk {look.week}"]
      expect_readable_labels(tab)
    }
  }
}

test "in any crowd of floors, what's shown can be read, and the knob with the focus has its label" {
  set_time_limit(120s)
  seed = each(0..6)
  var rng = random.new(seed), plan = Plan.of(crowded_looks(seed)) else panic("they're in order")
  for index in 0..9 { plan.set_floor(index, rng.below(1100) - 400) }
  tab = open_tab("/?plan={plan_link.write(plan)}")
  tab.resize([320, 390, 1280][seed / 2], [640, 800, 500][seed / 2])
  expect_readable_labels(tab)
  for index, look in plan.looks {
    for part, label in labels_of(look) {
      handle = "#{["look", "floor"][part]}-{index}"
      tab.focus(css(handle))
      expect tab.texts(css("{handle} span")) == [label]
      expect_readable_labels(tab)
    }
  }
}

test "a look that's held and another with the focus both get back the labels that were left out" {
  tab = open_plan(two_bunches, 390)
  expect label_of(tab, 4).is_empty() and label_of(tab, 8).is_empty()
  tab.focus("Look 9")
  (x, y) = spot(tab, 5, 100)
  tab.finger_down(css("#board"), x, y)
  expect label_of(tab, 4) == ["1.00 wk 5"] and label_of(tab, 8) == ["1.00 wk 39"]
  expect_readable_labels(tab)
  tab.cancel_touch()
  tab.focus("Pocock")
  expect label_of(tab, 4).is_empty() and label_of(tab, 8).is_empty()
}

test "a look whose label is left out is still listed, and told to a screen reader" {
  tab = open_plan(two_bunches, 390)
  expect handles(tab).size < 10
  tab.click(list_looks)
  for index, week in [1, 2, 3, 4, 5, 36, 37, 38, 39, 40] {
    expect tab.attribute("Look {index + 1}", "aria-valuetext") == "Week {week}, z ≥ 1.00"
    expect tab.value("Threshold of look {index + 1}") == "1.00"
  }
}
