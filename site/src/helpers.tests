import test_tabs { BrowserTab, css }

// Each of the board's handles, as its threshold and its week.
pub fn handles(tab: BrowserTab) -> List<Text> { tab.texts(css(".handle span")) }
