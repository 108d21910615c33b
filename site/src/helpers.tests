import test_tabs { BrowserTab, css }

// Each of the board's handles, as its threshold and its week.
pub fn handles(tab: BrowserTab) -> List<Text> { tab.texts(css(".handle span")) }

// How wide each part is, as a rounded percentage of the first element that `whole` matches.
pub fn widths(tab: BrowserTab, parts: Str, whole: Str) -> List<Int> {
  full = tab.bounding_boxes(css(whole))[0].width
  tab.bounding_boxes(css(parts)).map(box => (100.0 * box.width / full).round().to_int_clamped())
}
