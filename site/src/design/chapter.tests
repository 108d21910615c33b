import test_tabs { css, open_tab }
import ../helpers { handles }

with test_tabs

test "a preset replaces the plan, and is marked only while it's unchanged" {
  tab = open_tab("/")
  tab.click("O’Brien–Fleming")
  expect handles(tab) == ["4.56 wk 8", "3.23 wk 16", "2.63 wk 24", "2.28 wk 32", "2.04 wk 40"]
  expect tab.texts(css(".presets [aria-pressed=true]")) == ["O’Brien–Fleming"]
  tab.press_in("Look 1", "up")
  expect tab.count(css(".presets [aria-pressed=true]")) == 0
}

test "a preset is explained only while it's on the board" {
  about = "Haybittle–Peto: stop early only for p ≈ 0.001, and leave the final look as it was."
  tab = open_tab("/")
  tab.click("Haybittle–Peto")
  expect tab.texts(css(".about")) == [about]
  tab.press_in("Look 1", "up")
  expect tab.count(css(".about")) == 0
  tab.press("down")
  expect tab.texts(css(".about")) == [about]
}

test "the board stays still when a plan gains floors" {
  set_time_limit(120s)
  tab = open_tab("/")
  for width in [320, 360, 390, 420, 640, 900, 1280] {
    tab.resize(width, 800)
    offsets = ["Five naive peeks", "O’Brien–Fleming with floors"].map(preset => {
      tab.click(preset)
      tab.bounding_box(css("#board")).y - tab.bounding_box(css(".workbench")).y
    })

    expect offsets[0].is_near(offsets[1], 0.1)
  }
}
