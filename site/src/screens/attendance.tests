import test_tabs { css, open_tab, role }
import ../page_helpers { doubt_texts, open_on }
import ../rules/example { hall_meeting }

with test_tabs

test "arrivals and departures move the counts" {
  tab = open_tab("/")
  tab.click("Attendance")
  tab.type("Thomas Bell: arrived at", "")
  tab.type("Ruth Calloway: left at", "20:50")
  tab.type("David Pryce: left at", "20:00")
  tab.press("enter")
  expect tab.texts(css(".total")) == ["7", "6", "6", "5", "4"]

  tab.type("Joan Whitlock: attendance", "Present")
  expect tab.texts(css(".total")) == ["8", "7", "7", "6", "5"]
}

test "a break counts nobody until it has both its times, and can be taken away again" {
  tab = open_tab("/")
  tab.click("Attendance")
  tab.click("Add a break for David Pryce")
  expect tab.is_focused("David Pryce: stepped out at")
  tab.type("David Pryce: stepped out at", "20:00")
  tab.press("enter")
  expect tab.texts(css("#notes-break-2-0-came_back"))
    == ["David Pryce steps out, but has no time of return."]
  expect tab.texts(css(".total")) == ["5", "5", "6", "5", "3"]

  tab.type("David Pryce: came back at", "20:15")
  tab.press("enter")
  expect tab.texts(css(".total")) == ["6", "6", "6", "6", "4"]
  expect tab.count(css(".stretch")) == 11

  tab.click("Remove break 1 for David Pryce")
  expect tab.texts(css(".total")) == ["6", "6", "7", "6", "4"]
}

test "a second break is numbered, in its box's label and in its doubt's link" {
  label = "Helen Marsh: stepped out at (break 2)"
  tab = open_tab("/")
  tab.click("Attendance")
  tab.click("Add a break for Helen Marsh")
  expect tab.is_focused(role(:field, label))
  expect doubt_texts(tab)[0] == "Helen Marsh steps out, but no time is given."
  expect tab.texts(css(".doubts a"))[0] == label
}

test "marking the rest present leaves alone those who are marked, or out of office" {
  tab = open_tab("/")
  tab.click("Attendance")
  tab.type("David Pryce: attendance", "Not marked")
  tab.type("Arthur Penrose: attendance", "Not marked")
  tab.click("Mark the rest present")
  expect ["David Pryce", "Arthur Penrose", "Joan Whitlock"].map(
    name => tab.value("{name}: attendance")
  ) == ["present", "", "apologies"]
  expect not tab.is_visible("Mark the rest present")
}

test "the chart doesn't show someone as there throughout when their departure couldn't be read" {
  var meeting = hall_meeting()
  meeting.trustees = meeting.trustees[..1].list()
  expect open_on(meeting).count(css(".stretch")) == 1
  meeting.trustees[0].enter_departure(:unread)
  expect open_on(meeting).count(css(".stretch")) == 0
}
