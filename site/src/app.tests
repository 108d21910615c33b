import test_tabs { css, open_tab }
import ./helpers { declare_victory, handles, list_looks, lock }

with test_tabs

test "README.md's example runs as shown" {
  tab = open_tab("/")
  gauges = css(".gauge .figure")
  tab.click("Plan your looks")
  expect handles(tab) == [8, 16, 24, 32, 40].map(week => "1.96 wk {week}")
  expect tab.texts(gauges) == ["7.4%", "6.1%", "19.5 wk", "38.4 wk"]
  tab.click("Tune to 2.5%")
  expect handles(tab) == [8, 16, 24, 32, 40].map(week => "2.44 wk {week}")
  expect tab.texts(gauges) == ["2.5%", "14.8%", "24.8 wk", "39.5 wk"]
  tab.click("Add a floor in week 16")
  expect handles(tab)[2] == "0.00 wk 16"
  expect tab.texts(gauges) == ["2.5%", "15.1%", "24.4 wk", "27.5 wk"]
  tab.click(lock)
  expect tab.has_text(css(".freshness"), "Sealed batch 330,359,801 was opened")
  expect tab.texts(css(".ruling .figure"))[..2] == ["2.3%", "15.0%"]
  expect tab.is_visible("This plan’s false alarms are consistent with 2.5%.")
}

test "the page fits a small phone, with everything open" {
  tab = open_tab("/")
  tab.resize(340, 640)
  tab.click(each("Five naive peeks", "O’Brien–Fleming with floors"))
  tab.click(declare_victory)
  tab.click(list_looks)
  tab.click(lock)
  expect not tab.overflows_horizontally(css("html"))
}

// A rate that's added anywhere else on the page fails this, until it's labeled and listed here.
test "every rate is labeled as an estimate" {
  tab = open_tab("/")
  for control in [
    each("Five naive peeks", "O’Brien–Fleming with floors"),
    declare_victory,
    list_looks,
    lock,
  ] {
    tab.click(control)
  }

  var unlabeled = tab.texts(css("body"))[0]
  for part in [
    ".count",
    ".paces",
    ".own",
    ".trade",
    ".ruling :is(.rate, .on-floors)",
    ".scoreboard",
  ] {
    expect tab.count(css(part)) > 0
    for text in tab.texts(css(part)) {
      expect text.lower_ascii().contains("estimate") and unlabeled.contains(text)
      unlabeled = unlabeled.replace(text, "")
    }
  }

  // All that's left is the promise of 2.5%, and the intervals' 95%.
  expect not unlabeled.replace(" 2.5%", "").replace(" 95%", "").has('%')
}

test "random clicking and typing breaks nothing" {
  set_time_limit(120s)
  open_tab("/").run_random_steps(60)
}
