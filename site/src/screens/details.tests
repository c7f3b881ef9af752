import test_tabs { css, open_tab }

with test_tabs

test "the quorum is worked out from the church's rule, and is kept after a reload" {
  tab = open_tab("/")
  tab.click("Meeting & rules")
  expect tab.texts(css(".worked b")) == ["the quorum is 5"]

  tab.type("Or this share, if that’s more", "at least two thirds of those in office")
  expect tab.texts(css(".worked b")) == ["the quorum is 6"]
  tab.type("Fewest who may decide", "7")
  tab.press("enter")
  expect tab.texts(css(".worked b")) == ["the quorum is 7"]

  tab.reload()
  expect tab.texts(css(".total.short")) == ["6", "6", "6", "4"]
}

test "moving the date changes who was in office" {
  tab = open_tab("/")
  tab.click("Meeting & rules")
  tab.type("Date", "2026-09-30")
  tab.press("enter")
  expect tab.has_text(css(".worked"), "With 9 trustees in office")
  expect tab.is_visible("30 September 2026 · The Vestry, Chapel Lane")
}

test "a doubt shows beside its field until it's settled" {
  tab = open_tab("/")
  tab.click("Meeting & rules")
  tab.type("Closed at", "09:00")
  tab.press("enter")
  expect tab.texts(css("#notes-meeting-closed")) == ["The meeting closes before it opens."]
  tab.type("Closed at", "21:00")
  tab.press("enter")
  expect tab.count(css(".doubted")) == 0
}
