import test_tabs { css, open_tab }
import ../helpers { widths }

with test_tabs

test "raising the thresholds trades false alarms for missed effects and longer trials" {
  tab = open_tab("/")
  expect tab.texts(css(".gauge .figure")) == ["7.4%", "6.1%", "19.5 wk", "38.4 wk"]
  expect tab.texts(css(".gauge .goal"))
    == ["✗ Over 2.5%", "✓ Within 12%", "✓ Within 27 weeks", "✗ Over 25 weeks"]
  expect tab.texts(css(".gauge .meaning")) == [
    "of useless pills are crowned (95% interval 6.7 to 8.2%)",
    "of working pills are missed (95% interval 5.5 to 6.8%)",
    "on average if the pill works, and 87.8% of those trials give an early answer",
    "on average if the pill does nothing",
  ]
  tab.click("Pocock")
  expect tab.texts(css(".gauge .figure")) == ["2.6%", "14.2%", "24.4 wk", "39.5 wk"]
  expect tab.texts(css(".gauge .goal"))
    == ["≈ Just over 2.5%", "✗ Over 12%", "✓ Within 27 weeks", "✗ Over 25 weeks"]
  expect tab.is_visible("1 of 4 goals met") and tab.is_visible("Estimates from the practice batch")
}

test "the meters are drawn to scale" {
  tab = open_tab("/")
  expect widths(tab, ".meter .filled", ".meter") == [74, 20, 49, 96]
  meter = tab.bounding_box(css(".false-alarm .meter"))
  expect tab.bounding_box(css(".false-alarm .limit")).x.is_near(meter.x + meter.width / 4.0, 1.0)
}

const obeyed = "False alarms count as if every floor were overruled: 2.5% (125). They’re 2.3% (117) if every floor is obeyed."

test "floors save time on useless pills, and get no credit for false alarms" {
  tab = open_tab("/")
  tab.click("O’Brien–Fleming with floors")
  expect tab.texts(css(".gauge .figure")) == ["2.5%", "10.5%", "28.3 wk", "21.7 wk"]
  expect tab.is_visible(obeyed) and tab.is_visible("3 of 4 goals met")
  tab.click("O’Brien–Fleming")
  expect tab.texts(css(".gauge .figure")) == ["2.5%", "9.2%", "29.0 wk", "39.9 wk"]
  expect tab.texts(css(".outcomes .given-up b")) == ["0", "0"]
  expect not tab.has_text(css(".trade"), "obeyed") and tab.is_visible("2 of 4 goals met")
}

test "a linked plan with floors can meet all four goals, and a reload keeps it" {
  tab = open_tab("/?plan=8-301f-100_16-271f0_24-251f50_32-231f100_40-216")
  for _ in 0..2 {
    expect tab.texts(css(".gauge .figure")) == ["2.5%", "11.9%", "26.1 wk", "21.6 wk"]
    expect tab.has_text(css(".progress"), "All four goals met.")
    tab.reload()
  }
}

test "the board and all four gauges fit in the window together" {
  tab = open_tab("/")
  tab.resize(each(390, 1280), 800)
  tab.click("O’Brien–Fleming with floors")
  boxes = tab.bounding_boxes(css(".workbench figure, .trade"))
  expect boxes.size == 2
    and tab.is_visible(obeyed)
    and not tab.overflows_horizontally(css(".gauge"))
  for a in boxes {
    for b in boxes { expect a.y + a.height - b.y <= 800.0 }
  }
}
