import test_tabs { BrowserTab, css, open_tab }
import ../page_helpers { open_copy, saved_copy, saved_book }

with test_tabs

test "a copy opens in another browser, with the same extracts" {
  tab = open_tab("/")
  tab.click("Meeting & rules")
  tab.type("Church", "Zion Chapel")
  tab.click("Extracts")
  tab.click("Save a copy")
  file = tab.downloads()[0]
  expect file.name == "trustees-meeting-2026-11-17.json"

  lawyer = open_tab("/", browser: "lawyer")
  open_copy(lawyer, file.text())
  lawyer.click("Extracts")
  expect lawyer.texts(css(".paper h2")) == ["Zion Chapel", "Zion Chapel"]
  expect lawyer.texts(css(".paper footer b")) == tab.texts(css(".paper footer b"))
}

test "a copy of a meeting that has no date is named as undated" {
  tab = open_tab("/")
  tab.click("Start your own record")
  tab.click("Save a copy")
  expect tab.downloads().map(it => it.name) == ["trustees-meeting-undated.json"]
}

test "a file that isn't a record changes nothing" {
  tab = open_tab("/")
  open_copy(tab, `{"name":"shopping list"}`)
  expect tab.is_visible("That isn’t a record from this page, or it’s damaged.")
  expect tab.texts(css(".score")) == ["2 of 5 motions carried"]
}

test "a copy with a misspelt key is refused, and the open meeting is as it was" {
  (key, misspelt) = each((`"interests"`, `"interest"`), (`"term_end"`, `"term_ends"`))
  tab = open_tab("/")
  sound = saved_copy(tab)
  tab.click("Meeting & rules")
  tab.type("Church", "Zion Chapel")
  book = saved_book(tab)

  open_copy(tab, sound.replace(key, misspelt))
  expect tab.is_visible("That isn’t a record from this page, or it’s damaged.")
  expect saved_book(tab) == book and tab.value("Church") == "Zion Chapel"

  open_copy(tab, sound)
  expect tab.is_visible("Opened, and added to your meetings.")
  tab.click("Extracts")
  expect tab.texts(css(".paper footer b")) == ["7260-9C40-5D1E", "899B-7207-14D5"]
}
