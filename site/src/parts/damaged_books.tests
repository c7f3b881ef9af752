import json
import test_tabs { BrowserTab, css, open_tab, role, wait }
import ../rules/book { first_book }

with test_tabs

fn damaged_book() -> Text { json.encode(first_book()).replace(`"David Pryce"`, "7") }

fn open_damaged() -> BrowserTab {
  tab = open_tab("/")
  tab.store(:unsent, "minute-book", damaged_book())
  tab.reload()
  tab
}

fn start_record(tab: BrowserTab) {
  tab.click("Start your own record")
  tab.type("Church", "Zion Chapel")
}

// What each of the notices gives as its download.
fn offered(tab: BrowserTab) -> List<Text> {
  var found = List<Text>()
  for place in 1..=tab.count(css(".damaged")) {
    tab.click(css(".damaged:nth-child({place}) button", text: "Download the text"))
    found.push((tab.downloads().last() else panic("nothing was downloaded")).text())
  }

  found
}

fn discard_first(tab: BrowserTab, answer: Str = "Discard") {
  tab.click(css(".damaged:first-child button", text: "Discard it…"))
  tab.click(role(:button, answer))
}

test "a damaged book can be downloaded until it's discarded" {
  tab = open_damaged()
  start_record(tab)
  tab.reload()
  expect offered(tab) == [damaged_book()]

  discard_first(tab, answer: "Cancel")
  expect offered(tab) == [damaged_book()]

  record = tab.stored(:unsent, "minute-book")
  discard_first(tab)
  expect offered(tab).is_empty()
  tab.reload()
  wait(5s)
  expect offered(tab).is_empty() and tab.texts(css("h1")) == ["Zion Chapel"]
  expect tab.stored(:unsent, "minute-book") == record
}
