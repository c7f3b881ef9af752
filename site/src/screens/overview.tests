import test_tabs { css, open_tab }

with test_tabs

test "the chart shows who counted at each vote" {
  tab = open_tab("/")
  expect tab.texts(css(".total")) == ["6", "6", "7", "6", "4"]
  expect tab.texts(css(".total.short")) == ["4"]
  expect tab.count(css(".lanes .mark.counts")) == 29
  expect tab.attribute(css(".lanes .mark.uncertain"), "aria-label")
    == "Motion 4: Grace Adeyemi left in the very minute of the vote."
}
