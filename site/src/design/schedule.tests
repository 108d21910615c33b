import random
import test_tabs { BrowserTab, css, open_blank_tab }
import ../helpers { enter, handles, list_looks, score_of }

with test_tabs

const two_looks = "/?plan=20-280_40-198"
const threshold_1 = "Threshold of look 1"
const floor_1 = "Floor of look 1"

fn open_schedule(address: Str = "/", language: Str = "en-US") -> BrowserTab {
  tab = open_blank_tab()
  tab.set_language(language)
  tab.visit(address)
  tab.click(list_looks)
  tab
}

fn column(tab: BrowserTab, number: Int) -> List<Text> {
  tab.texts(css(".schedule tbody td:nth-child({number})"))
}

test "the table says how many studies stop at each look" {
  tab = open_schedule()
  tab.click("O’Brien–Fleming")
  expect column(tab, 3) == ["80", "160", "240", "320", "400"]
  expect column(tab, 5) == ["< 0.0001", "0.0012", "0.0085", "0.023", "0.041"]
  expect column(tab, 6) == ["0", "1", "16", "50", "58"]
  expect column(tab, 7) == ["8", "624", "1,754", "1,457", "695"]
}

test "the table says how many studies are given up at each look" {
  tab = open_schedule()
  tab.click("O’Brien–Fleming with floors")
  expect [1, 2, 3, 4].map(look => tab.value("Floor of look {look}"))
    == ["-1.00", "0.00", "0.50", "1.00"]
  expect tab.count("Floor of look 5") == 0
  expect column(tab, 9) == ["783", "1,786", "1,098", "662", "0"]
  expect column(tab, 10) == ["30", "62", "54", "65", "0"]
}

test "a threshold of 1.96 has a p-value of 0.050" {
  expect column(open_schedule(), 5) == ["0.050", "0.050", "0.050", "0.050", "0.050"]
}

test "no column is cut off, in a window of any width" {
  tab = open_schedule(address: "/?plan=8-456f-100_16-323f0_40-204")
  for width in [340, 768, 769, 800, 1000, 1152, 1280] {
    tab.resize(width, 800)
    for box in tab.bounding_boxes(css(".schedule tbody button, .schedule input")) {
      expect box.x + box.width <= F64(width - 8)
    }
  }
}

test "every look but the final one can be removed" {
  tab = open_schedule()
  tab.click("Remove look 2")
  expect handles(tab) == ["1.96 wk 8", "1.96 wk 24", "1.96 wk 32", "1.96 wk 40"]
  for _ in 0..3 { tab.click("Remove look 1") }
  expect handles(tab) == ["1.96 wk 40"] and tab.count(css(".schedule tbody button")) == 0
}

test "a plan that's typed in can meet three goals without a floor" {
  tab = open_schedule()
  for i, week in ["14", "20", "26"] { enter(tab, "Week of look {i + 1}", week) }
  for i, z in ["2.8", "2.60", "2.45", "2.3", "2.15"] { enter(tab, "Threshold of look {i + 1}", z) }
  expect handles(tab) == ["2.80 wk 14", "2.60 wk 20", "2.45 wk 26", "2.30 wk 32", "2.15 wk 40"]
  expect tab.texts(css(".gauge .figure")) == ["2.4%", "10.7%", "26.4 wk", "39.8 wk"]
  expect tab.is_visible("3 of 4 goals met")
}

test "published thresholds can be typed with their three decimals" {
  tab = open_schedule()
  for i, z in ["4.562", "3.226", "2.634", "2.281", "2.040"] {
    enter(tab, "Threshold of look {i + 1}", z)
  }

  expect handles(tab) == ["4.56 wk 8", "3.23 wk 16", "2.63 wk 24", "2.28 wk 32", "2.04 wk 40"]
  expect [1, 2, 3, 4, 5].map(look => tab.value("Threshold of look {look}"))
    == ["4.56", "3.23", "2.63", "2.28", "2.04"]
  expect tab.texts(css(".presets [aria-pressed=true]")) == ["O’Brien–Fleming"]
  expect column(tab, 6).sum(count => count.to_int() else panic("it's a count")) == 125
}

test "a number that's out of range goes to the nearest that fits, and nonsense changes nothing" {
  tab = open_schedule()
  enter(tab, "Week of look 2", "9223372036854775807")
  enter(tab, "Week of look 2", "99")
  enter(tab, "Threshold of look 2", "-3")
  expect tab.value("Week of look 2") == "23" and tab.value("Threshold of look 2") == "1.00"
  enter(tab, "Threshold of look 2", "high")
  enter(tab, "Week of look 2", "")
  expect handles(tab)[1] == "1.00 wk 23"
}

fn first_given_up(tab: BrowserTab) -> List<Text> { [column(tab, 9)[0], column(tab, 10)[0]] }

test "a typed floor goes to the nearest that fits, and never changes the false alarms" {
  tab = open_schedule(address: "/?plan=20-280f0_40-198")
  expect first_given_up(tab) == ["2,530", "43"]
  enter(tab, floor_1, "0.01")
  expect first_given_up(tab) == ["2,547", "44"]
  for (typed, kept) in [
    ("4", "2.30"), ("−3", "-2.00"), ("9", "2.30"), ("8", "2.30"), ("-3", "-2.00"),
  ] {
    enter(tab, floor_1, typed)
    expect tab.value(floor_1) == kept
    expect tab.has_text(css(".trade"), "overruled: 2.5% (125).")
  }
}

test "a floor is added by typing and removed by clearing, but not by nonsense, and Undo covers it" {
  tab = open_schedule(address: two_looks)
  expect tab.value(floor_1) == ""
  enter(tab, floor_1, "-0.5")
  enter(tab, floor_1, "low")
  tab.focus("Week of look 1")
  expect tab.address() == "/?plan=20-280f-50_40-198"
  enter(tab, floor_1, "")
  expect tab.address() == "/?plan=20-280_40-198"
  tab.click("Undo")
  expect tab.value(floor_1) == "-0.50"
}

test "in English or German, a point or a comma is the decimal mark, and never marks thousands" {
  tab = open_schedule(address: two_looks, language: each("en-US", "de-DE"))
  for (field, typed, shown, plan) in [
    (threshold_1, "2,576", "2.58", "258"),
    (threshold_1, "2.576", "2.58", "258"),
    (threshold_1, "2,5", "2.50", "250"),
    (threshold_1, "2.575", "2.58", "258"),
    (threshold_1, "5.678", "5.00", "500"),
    (floor_1, "1,000", "1.00", "500f100"),
    (floor_1, "−0.125", "-0.13", "500f-13"),
    (floor_1, "-0.004", "0.00", "500f0"),
  ] {
    enter(tab, field, typed)
    expect tab.address() == "/?plan=20-{plan}_40-198" and tab.value(field) == shown
  }
}

test "what isn't a number changes nothing, and gets an example of what to type" {
  tab = open_schedule(address: two_looks, language: each("en-US", "de-DE"))
  enter(tab, floor_1, "0.5")
  for (field, message) in [
    (threshold_1, "Type the threshold as a number, such as 2.576."),
    (floor_1, "Type the floor as a number, such as −0.5, or clear it to have none."),
  ] {
    expect not tab.is_visible(message)
    for typed in ["1,000.5", "high"] {
      enter(tab, field, typed)
      expect tab.address() == "/?plan=20-280f50_40-198" and tab.is_visible(message)
    }
  }

  enter(tab, threshold_1, "")
  expect [tab.value(threshold_1), tab.value(floor_1)] == ["2.80", "0.50"]
}

// Of two hundredths that are as near as each other, this finds the one that's further from zero.
fn nearest_in(low: Int, high: Int, units: Int, units_in_one: Int) -> Int {
  List
      .filled_by(high - low + 1, i => low + i)
      .min_by(score => ((score * units_in_one - units * 100).abs(), -score.abs()))
    else panic("some value fits")
}

test "in any language, a number with any decimals goes to the nearest hundredth that fits" {
  set_time_limit(120s)
  seed = each(0..4)
  var rng = random.new(seed)
  tab = open_schedule(address: two_looks, language: ["en-US", "de-DE", "fr-FR", "ar-EG"][seed])
  for places in reverse 1..=8 {
    one = 10.pow(places)
    for (field, id, low) in [(threshold_1, "look-0", 100), (floor_1, "floor-0", -200)] {
      // Half of them are rounded down to a multiple of 0.005, so that many are ties.
      grain = if rng.below(2) == 0 { max(1, one / 200) } else { 1 }
      units = (rng.below(6 * one) + (low - 100) * one / 100) / grain * grain
      sign = if units < 0 { ["-", "−"][rng.below(2)] } else { "" }
      mark = [".", ","][rng.below(2)]
      enter(tab, field, "{sign}{units.abs() / one}{mark}{(units.abs() % one).zero_pad(places)}")
      high = tab.attribute(css("#{id}"), "aria-valuemax")?.to_int() else panic("it's a slider")
      nearest = nearest_in(low, high, units, one)
      expect score_of(tab, id) == nearest
      expect tab.value(field) == (F64(nearest) / 100.0).to_fixed(2)
    }
  }
}
