import test_tabs { css, open_tab }

with test_tabs

test "the opening picture counts the victories that it draws" {
  tab = open_tab("/")
  expect tab.texts(css("h1")) == ["Stopping While Ahead"]
  expect tab.texts(css(".opening figcaption b")) == ["17 were declared a success."]
  expect tab.count(css(".opening .crowd path")) == 100 and tab.count(css(".opening .win")) == 17
}
