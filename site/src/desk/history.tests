import test_tabs { css, open_tab, role }

with test_tabs

test "Undo brings back a trustee with their votes, and shows where" {
  tab = open_tab("/")
  expect tab.is_disabled("Undo")
  tab.click("Trustees")
  tab.click("Remove Samuel Ito")
  tab.click("Overview")
  expect tab.texts(css(".total")) == ["5", "5", "6", "5", "4"]

  tab.click("Undo")
  expect tab.value("Samuel Ito: name") == "Samuel Ito"
  tab.click("Overview")
  expect tab.texts(css(".outcomes p"))[1] == "4 for, 1 against and 1 abstaining."
  tab.click("Redo")
  expect tab.texts(css(".total")) == ["5", "5", "6", "5", "4"]
}

test "Ctrl+Shift+Z makes the change again, and shows where it was undone" {
  tab = open_tab("/")
  tab.click("Trustees")
  tab.click("Remove Samuel Ito")
  tab.click("Undo")
  expect tab.is_visible("Remove Samuel Ito")
  tab.click("Overview")
  tab.press("ctrl+shift+z")
  expect tab.texts(css("[role=tab][aria-selected=true]")) == ["Trustees"]
  expect tab.count(css(".roll .badge")) == 8 and not tab.is_visible("Remove Samuel Ito")
}

test "typing in one field is one step, and each vote is a step of its own" {
  tab = open_tab("/")
  tab.click("Lease the car park")
  for title in ["L", "Le", "Let"] { tab.type("Title", title) }
  tab.click("David Pryce: For")
  tab.click("Ruth Calloway: For")
  tab.press("ctrl+z")
  expect tab.count(css(".chair.in_favour")) == 4
  tab.click("Undo")
  expect tab.count(css(".chair.in_favour")) == 3 and tab.value("Title") == "Let"
  tab.click("Undo")
  expect tab.value("Title") == "Lease the car park" and tab.is_disabled("Undo")
}

test "Undo never reaches into another meeting" {
  tab = open_tab("/")
  tab.click("Trustees")
  tab.click("Remove Samuel Ito")
  tab.click("Start your own record")
  expect tab.is_disabled("Undo")
}

test "Undo never overwrites another tab's work" {
  (first, second) = (open_tab("/"), open_tab("/"))
  first.click("Trustees")
  first.click("Remove Samuel Ito")
  expect not first.is_disabled("Undo")
  second.click("Meeting & rules")
  second.type("Secretary", "Ann Other")
  expect first.is_disabled("Undo")
}

test "Undo brings back a wording that was overwritten on a later visit" {
  tab = open_tab("/")
  tab.click("Motions")
  tab.type("Exact wording", "That the report be noted.")
  tab.click("Extracts")
  tab.click("Motions")
  tab.type("Exact wording", "x")
  tab.click("Undo")
  expect tab.value("Exact wording") == "That the report be noted."
}

test "each visit to a box is one step, whatever kind of box it is" {
  set_time_limit(2m)
  (part, field, first, second) = each(
    ("Meeting & rules", "Church", "Zion", "Bethel"),
    ("Meeting & rules", "Date", "2026-11-18", "2026-11-19"),
    ("Meeting & rules", "Fewest who may decide", "5", "6"),
    ("Attendance", "David Pryce: left at", "20:30", "20:40"),
    ("Motions", "Exact wording", "That it be noted.", "x"),
  )

  tab = open_tab("/")
  tab.click(role(:tab, part))
  box = role(:field, field)
  untouched = tab.value(box)
  for text in [first, second] {
    tab.type(box, text)
    tab.click(css("h1"))
  }

  tab.click("Undo")
  expect tab.value(box) == first
  tab.click("Undo")
  expect tab.value(box) == untouched and tab.is_disabled("Undo")
}
