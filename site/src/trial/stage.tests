import test_tabs { css, open_tab, wait }
import ../helpers { center, declare_victory, give_up, readout, run_weeks }

with test_tabs

test "the trial shows the weeks so far, and nothing later" {
  tab = open_tab("/")
  expect readout(tab) == ["1 of 40", "10", "−38 min", "0.317"]
  run_weeks(tab, 2)
  expect readout(tab) == ["3 of 40", "30", "+23 min", "0.289"]
  expect tab.attribute(css("path.seen"), "d") == "M0 0L1 100L2 -31L3 -106"
  expect tab.count(css("path.unseen")) == 0 and tab.count(css("#verdict")) == 0
}

test "stopping while ahead reveals a false victory, and the weeks that she cut short" {
  tab = open_tab("/")
  run_weeks(tab, 13)
  expect readout(tab) == ["14 of 40", "140", "+23 min", "0.022"]
  expect tab.has_text(css(".gossip"), "Significant!")
  tab.click(declare_victory)
  expect tab.texts(css("#verdict h3")) == ["You crowned a sugar pill."]
  expect tab.has_text(css(".hindsight"), "You stopped at z = 2.29.")
  expect tab.has_text(css(".hindsight"), "ending at z = 0.73.")
  expect (tab.attribute(css("path.unseen"), "d") else "").ends_with("L39 -91L40 -73")
  expect tab.is_focused(css("#verdict"))
}

test "giving up while ahead is no victory, and shows the truth and the unseen weeks" {
  tab = open_tab("/")
  run_weeks(tab, 14)
  tab.click(give_up)
  expect tab.texts(css("#verdict h3")) == ["You gave up on a sugar pill."]
  expect tab.is_visible("Given up in week 15") and tab.has_text(css("#verdict"), "no effect at all")
  expect tab.has_text(css(".hindsight"), "You gave up at z = 2.78.")
  expect tab.has_text(css(".hindsight"), "ending at z = 0.73.")
  expect tab.count(css("path.unseen")) == 1 and tab.is_focused(css("#verdict"))
  expect tab.count(css(".own")) == 0
  tab.click("Run another trial")
  tab.click(declare_victory)
  expect tab.texts(css(".record li"))[2..] == ["Rightly dropped 1", "Missed effects 0"]
}

test "a trial that's only just significant has a p-value under 0.05" {
  tab = open_tab("/")
  run_weeks(tab, 29)
  expect readout(tab) == ["30 of 40", "300", "+12 min", "0.084"]
  run_weeks(tab, 1)
  expect readout(tab) == ["31 of 40", "310", "+13 min", "< 0.05"]
  expect tab.has_text(css(".gossip"), "Significant!")
  run_weeks(tab, 1)
  expect readout(tab) == ["32 of 40", "320", "+10 min", "0.129"]
}

test "waiting to the end drops the useless pill" {
  tab = open_tab("/")
  run_weeks(tab, 39)
  expect readout(tab) == ["40 of 40", "400", "+4 min", "0.465"]
  expect tab.texts(css("#verdict h3")) == ["You held your nerve. It does nothing."]
}

test "later trials start afresh, have both kinds of pill, and are each recorded once" {
  tab = open_tab("/")
  tab.click(declare_victory)
  expect tab.has_text(css(".panel"), "We picked this first trial")
  var sugar_pills = 1
  for _ in 1..12 {
    tab.click("Run another trial")
    expect readout(tab)[0] == "1 of 40" and tab.count(css("path.unseen")) == 0
    tab.click(declare_victory)
    if tab.has_text(css("#verdict"), "no effect at all") { sugar_pills += 1 }
  }

  expect 1 < sugar_pills < 12 and not tab.has_text(css(".panel"), "We picked this first trial")
  expect tab.texts(css(".record li")) == [
    "False victories {sugar_pills}",
    "True discoveries {12 - sugar_pills}",
    "Rightly dropped 0",
    "Missed effects 0",
  ]
}

test "each pill that she gives up is recorded as rightly dropped or as missed" {
  tab = open_tab("/")
  var sugar_pills = 0
  for trial in 0..8 {
    if trial > 0 { tab.click("Run another trial") }
    tab.click(give_up)
    is_sugar = tab.has_text(css("#verdict"), "no effect at all")
    expect tab.texts(css("#verdict h3")) == [
      if is_sugar { "You gave up on a sugar pill." } else { "You gave up on a pill that works." },
    ]
    sugar_pills += Int(is_sugar)
  }

  expect sugar_pills < 8
  expect tab.texts(css(".record b")) == ["0", "0", "{sugar_pills}", "{8 - sugar_pills}"]
}

test "a pill that's said to work is given a working pill's study" {
  tab = open_tab("/")
  var useless = List<Int>(), working = List<Int>()
  for _ in 0..20 {
    tab.click(declare_victory)
    path = tab.attribute(css("path.unseen"), "d") else ""
    final_score = -(path.cut_last(' ').1?.to_int() else panic("a path ends with a number"))
    if tab.has_text(css("#verdict"), "no effect") {
      useless.push(final_score)
    } else {
      working.push(final_score)
    }

    tab.click("Run another trial")
  }

  expect useless.sum() / useless.size < 150 and working.sum() / working.size > 200
}

test "a double click on Stop doesn't skip the verdict" {
  tab = open_tab("/")
  run_weeks(tab, 1)
  wait(100ms)
  tab.double_click(declare_victory)
  expect tab.is_visible("Stopped in week 2")
}

test "a double click on Run another trial doesn't stop the new one" {
  tab = open_tab("/")
  run_weeks(tab, 1)
  wait(100ms)
  stop = tab.bounding_box(declare_victory)
  tab.click(declare_victory)
  wait(100ms)

  // This brings the button to where Stop will come back.
  tab.scroll_by(css(".stage"), 0.0, tab.bounding_box("Run another trial").y - stop.y)
  wait(100ms)
  tab.double_click("Run another trial")
  expect tab.is_visible(declare_victory)
}

// The axis runs from z = 5.30 down to z = −3.00.
test "the marker and the threshold sit where the axes say" {
  tab = open_tab("/")
  run_weeks(tab, 9)
  (plot, dot) = (tab.bounding_box(css(".stage .plot")), tab.bounding_box(css(".stage .now")))
  expect center(dot).0.is_near(plot.x + plot.width / 4.0, 1.5)
  expect center(dot).1.is_near(plot.y + plot.height * (5.3 - 1.73) / 8.3, 1.5)
  expect tab.bounding_box(css(".stage .bar")).height.is_near(plot.height * (5.3 - 1.96) / 8.3, 1.5)
  expect tab.bounding_box(css(".stage .zero")).y.is_near(plot.y + plot.height * 5.3 / 8.3, 1.5)
}

test "the trial can be read at 400% zoom" {
  tab = open_tab("/")
  tab.resize(320, 256)
  tab.click("Next week")
  expect not tab.bounding_box(css(".stage .plot")).overlaps(tab.bounding_box(css(".panel")))
}

// The stage is pinned, so whatever doesn't fit can't be scrolled to without running the trial.
test "in a window of any shape, the evidence and all three buttons are in view and apart" {
  set_time_limit(120s)
  tab = open_tab("/")
  width = each(320, 390, 430, 520, 580, 700, 840, 1280)
  for height in [256, 340, 400, 470, 490, 560, 600, 800] {
    tab.resize(width, height)
    tab.click("Next week")
    (plot, panel) = (tab.bounding_box(css(".stage .plot")), tab.bounding_box(css(".panel")))
    expect plot.width >= 180.0 and plot.height >= 70.0
    for box in tab.bounding_boxes(css(".readout div, .stage .plot")) {
      expect box.y >= 0.0 and not box.overlaps(panel)
    }

    expect tab.count(css(".actions button")) == 3
      and not tab.overflows_horizontally(css(".actions button"))
    for box in tab.bounding_boxes(css(".actions button")) {
      expect box.y + box.height <= F64(height)
    }

    expect not tab.overflows_horizontally(css(".stage"))
  }
}
