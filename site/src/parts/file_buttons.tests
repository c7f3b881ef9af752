import test_tabs { BrowserTab, css, open_tab }

with test_tabs

fn open_file(tab: BrowserTab, contents: [u8]) {
  tab.add_file("record.json", "application/json", contents)
  tab.type(css("input[type=file]"), "record.json")
}

test "a copy opens in another browser, with the same extracts" {
  tab = open_tab("/")
  tab.click("Meeting & rules")
  tab.type("Church", "Zion Chapel")
  tab.click("Extracts")
  tab.click("Save a copy")
  file = tab.downloads()[0]
  expect file.name == "trustees-meeting-2026-11-17.json"

  lawyer = open_tab("/", browser: "lawyer")
  open_file(lawyer, file.body)
  lawyer.click("Extracts")
  expect lawyer.texts(css(".paper h2")) == ["Zion Chapel", "Zion Chapel"]
  expect lawyer.texts(css(".paper footer b")) == tab.texts(css(".paper footer b"))
}

test "a file that isn't a record changes nothing" {
  tab = open_tab("/")
  open_file(tab, `{"name":"shopping list"}`.bytes)
  expect tab.is_visible("That isn’t a record from this page, or it’s damaged.")
  expect tab.texts(css(".score")) == ["2 of 5 motions carried"]
}
