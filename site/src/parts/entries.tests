// These press the keys one at a time, since a date or a time passes through many half-typed states.
import test_tabs { BrowserTab, css, open_tab }

with test_tabs

fn press_keys(part: Str, field: Str, keys: Str) -> BrowserTab {
  tab = open_tab("/")
  tab.click(part)
  tab.focus(field)
  for key in keys.words() { tab.press(key) }
  tab.click(css("h1"))
  tab
}

test "a time that's typed key by key is one step to undo" {
  tab = press_keys("Attendance", "Ruth Calloway: left at", "0 8 0 5")
  expect tab.texts(css(".total")) == ["6", "6", "6", "5", "4"]
  tab.click("Undo")
  expect tab.value("Ruth Calloway: left at") == "20:37" and tab.is_disabled("Undo")
}

test "a departure that's left half typed is pointed out" {
  tab = press_keys("Attendance", "David Pryce: left at", "0 8")
  expect tab.count(css("input:invalid")) == 1
  expect tab.screen().contains("David Pryce: left at: ")
}

test "a date that's rubbed out a piece at a time is cleared in the record" {
  tab = press_keys(
    "Trustees",
    "Arthur Penrose: last day in office",
    "backspace right backspace right backspace",
  )
  expect tab.count(css(".roll .badge.success")) == 9
}
