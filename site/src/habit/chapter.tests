import test_tabs { css, open_tab }
import ../helpers { call_for, call_in, center, choose, declare_victory, give_up, run_weeks }

with test_tabs

test "more looks crown more of the same useless pills" {
  tab = open_tab("/")
  expect tab.texts(css(".pace b")) == ["2.6%", "4.2%", "6.5%", "9.4%", "15.5%"]
  expect tab.texts(css(".count p")) == [
    "774 false victories",
    "in 5,000 studies, for an estimated rate of 15.5% (95% interval 14.5 to 16.5%)",
  ]
  for (pace, count) in [(Pace.once, 130), (Pace.often, 468), (Pace.weekly, 774)] {
    choose(tab, pace)
    expect tab.texts(css(".count b")) == ["{count}"]
    expect tab.count(css(".glance")) == 40 / pace.gap
  }
}

test "the bars are in proportion to the rates" {
  tab = open_tab("/")
  full = tab.bounding_boxes(css(".length"))[0].width
  bars = tab.bounding_boxes(css(".length span"))
  for i, percent in [2.6, 4.24, 6.52, 9.36, 15.48] {
    expect bars[i].width.is_near(full * percent / 16.0, 0.1)
  }
}

test "a study's line ends where it was stopped" {
  tab = open_tab("/")
  line = css("#repeat .crowd path:nth-child(16)")
  expect tab.attribute(line, "d") == "M0 0L1 -190L2 -223"
  expect tab.count(css("#repeat path.won")) == 19 and tab.count(css("#repeat .win")) == 19
  choose(tab, :once)
  expect (tab.attribute(line, "d") else "").starts_with("M0 0L1 -190L2 -223L")
  expect tab.count(css("#repeat path.won")) == 4
}

// The fourth victory is study 16's, in week 2 at z = 2.23. The axis runs from 5.30 down to −3.00.
test "a victory's dot is where its study stopped" {
  tab = open_tab("/")
  (plot, dot) = (tab.bounding_box(css("#repeat .plot")), tab.bounding_boxes(css("#repeat .win"))[3])
  expect center(dot).0.is_near(plot.x + plot.width * 2.0 / 40.0, 1.5)
  expect center(dot).1.is_near(plot.y + plot.height * (5.3 - 2.23) / 8.3, 1.5)
}

test "the evidence that convinced the reader is tried as a habit" {
  tab = open_tab("/")
  expect tab.count(css(".own")) == 0
  run_weeks(tab, 13)
  tab.click(declare_victory)
  expect tab.has_text(css(".own"), "stopping at z ≥ 2.29 would crown an estimated 8.1% of")
  expect tab.has_text(css(".own"), "That breaks the promise")
  tab.click("Use my threshold")
  expect tab.texts(css(".count b")) == ["407"] and tab.texts(css("#repeat .bar")) == ["z ≥ 2.29"]
  tab.click("Use my threshold")
  expect tab.texts(css(".count b")) == ["774"]
}

test "her habit is taken from the latest trial that she stopped" {
  tab = open_tab("/")
  tab.click(declare_victory)
  tab.click("Run another trial")
  expect tab.has_text(css(".own"), "You stopped at z = −1.00.")
  tab.click(declare_victory)
  latest = tab.texts(css(".hindsight"))[0].cut_text(" The dotted").0
  expect latest != "You stopped at z = −1.00." and tab.has_text(css(".own"), latest)
}

test "giving up on a later trial leaves her habit as her last victory set it" {
  tab = open_tab("/")
  run_weeks(tab, 20)
  tab.click(declare_victory)
  tab.click("Run another trial")
  tab.click(give_up)
  expect tab.has_text(css(".own"), "You stopped at z = 2.69.")
}

test "stopping while behind is tried with the lowest threshold there is" {
  tab = open_tab("/")
  tab.click(declare_victory)
  expect tab.has_text(css(".own"), "z = −1.00. Looking every week and stopping at z ≥ 1.00 would")
}

test "a reader who waited for strong evidence is told that her bar was high enough" {
  tab = open_tab("/")
  run_weeks(tab, 19)
  tab.click(declare_victory)
  expect tab.has_text(css(".own"), "That keeps the promise")
}

test "her habit is only probably right or wrong where luck could explain its count" {
  (week, count, words) = each(
    (21, 147, "That probably breaks the promise of 2.5%."),
    (18, 239, "That breaks the promise of 2.5%."),
    (17, 89, "That probably keeps the promise of 2.5%, but only if"),
    (20, 76, "That keeps the promise of 2.5%, but only if"),
  )
  tab = open_tab("/")
  run_weeks(tab, week - 1)
  tab.click(declare_victory)
  expect tab.has_text(css(".own"), words) and not tab.has_text(css(".own"), "By luck alone")
  tab.click("Use my threshold")
  expect tab.texts(css(".count b")) == ["{count}"]
}

// That's 141 false victories, with an interval of 2.4 to 3.3%.
test "a habit that's within chance of 2.5% isn't said to break the promise" {
  tab = open_tab("/")
  run_weeks(tab, 15)
  tab.click(declare_victory)
  expect tab.has_text(css(".own"), "z ≥ 2.70 would crown an estimated 2.8%")
  expect tab.has_text(css(".own"), "That’s too close to 2.5% to tell")
}

// A true rate of 2.5% gives 125 in 5,000, with a standard deviation of 11.04, so 95% of batches
// are within 21.6 of that.
test "the promise is called broken or kept only where chance can't explain the count" {
  for count in 0..=5000 {
    words = finding(Estimate { count, out_of: 5000 })
    expect words.contains("breaks") == (count > 146) and words.contains("keeps") == (count < 104)
  }
}

test "a finding is as sure as chapter 4’s verdict on the same count" {
  for count in 0..=5000 {
    expect call_in(finding(Estimate { count, out_of: 5000 })) == call_for(count)
  }
}
