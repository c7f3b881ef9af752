import test_tabs { css, open_tab }

with test_tabs

test "a term's dates decide whether someone was in office, and so whether they count" {
  tab = open_tab("/")
  tab.click("Trustees")
  expect tab.texts(css(".roll .badge:not(.success)")) == ["Term ended"]

  tab.type("Arthur Penrose: last day in office", "2026-11-17")
  tab.type("David Pryce: first day in office", "2026-11-18")
  tab.type("Ruth Calloway: first day in office", "")
  tab.press("tab")
  expect tab.texts(css(".roll .badge:not(.success)")) == ["Not yet in office", "Not known"]

  tab.click("Overview")
  expect tab.texts(css(".total")) == ["5", "5", "6", "5", "4"]
}

test "a new trustee inherits nothing from one who was removed" {
  tab = open_tab("/")
  tab.click("Trustees")
  for name in ["Joan Whitlock", "Arthur Penrose", "Ruth Calloway", "Samuel Ito"] {
    tab.click("Remove {name}")
  }

  tab.type("Add a trustee", "  ")
  expect tab.is_disabled("Add")
  tab.type("Add a trustee", "Nia Reed")
  tab.click("Add")
  expect tab.value("Add a trustee") == "" and tab.is_focused("Add a trustee")
  expect tab.texts(css(".roll .notes p")) == ["Nia Reed’s term has no start."]

  // She has been given Samuel's id, and he had an interest in the last motion.
  tab.click("Overview")
  expect tab.count(css(".lanes .mark.interested")) == 1
}

test "a name that's pasted with a no-break space is still listed twice" {
  tab = open_tab("/")
  tab.click("Trustees")
  tab.type("David Pryce: name", "Margaret\u{a0}Okafor")
  tab.click("Extracts")
  expect tab.count(css(".paper")) == 0 and tab.has_text(css(".doubts"), "is listed twice.")
}

// With Joan left out there are seven in office, and the last motion would have its quorum.
test "a trustee who was typed in, but never added, isn't forgotten" {
  tab = open_tab("/")
  tab.click("Trustees")
  tab.click("Remove Joan Whitlock")
  tab.type("Add a trustee", "Joan Whitlock")
  tab.click("Next: Notice")
  tab.click("Extracts")
  expect tab.count(css(".paper")) == 0

  tab.click("Go to Add a trustee")
  expect tab.is_focused("Add a trustee") and tab.value("Add a trustee") == "Joan Whitlock"
  tab.press("enter")
  expect tab.value("Add a trustee") == "" and tab.value("Joan Whitlock: name") == "Joan Whitlock"
}
