import test_tabs { css, open_tab, role }
import ../page_helpers { open_book, saved_copy, saved_book, store_book }
import ../rules/record_file

with test_tabs

test "a change that the browser can't save is reported" {
  tab = open_tab("/")
  tab.click("Trustees")
  expect tab.texts(role(:alert)).join("").is_empty()
  tab.set_storage_full(true)
  tab.type("David Pryce: name", "David Price")
  expect tab.texts(role(:alert)).join("").contains("save")
}

test "an entry for a trustee whom another tab has just removed leaves nothing behind" {
  (first, second) = (open_tab("/"), open_tab("/", browser: "other"))
  first.click("Motions")
  second.click("Trustees")
  second.click("Remove Joan Whitlock")
  store_book(first, saved_book(second), is_heard: false)
  first.type("Proposed by", "Joan Whitlock")

  expect record_file.read(saved_copy(first)) is not none

  // She's given Joan's id.
  first.click("Trustees")
  first.type("Add a trustee", "Nia Reed")
  first.press("enter")
  first.click("Full record")
  expect first.has_text(css(".paper"), "Proposed by Margaret Okafor")
  expect not first.has_text(css(".paper"), "Proposed by Nia Reed")
}

// The example, exactly as it was saved before there were rules for notice and property.
const book_before_notice: Str = embed "book_before_notice.json"

test "a record from before notice was checked has the same verdicts and references" {
  tab = open_book(book_before_notice)
  expect tab.texts(css(".outcomes .stamp"))
    == ["Carried", "Carried", "Lost", "In doubt", "No quorum"]
  expect tab.is_visible("1 doubt to settle")
  tab.click("Extracts")
  expect tab.texts(css(".paper footer b")) == ["0CF1-D7C8-B7A0", "6A8A-A9E6-E2FB"]
  tab.click("Full record")
  expect tab.texts(css(".notices")) == ["Notice wasn’t checked."]
}

// The example, exactly as it was saved before the chair could have a casting vote.
const book_before_casting_vote: Str = embed "book_before_casting_vote.json"

test "a record from before the casting vote has the same verdicts and references" {
  tab = open_book(book_before_casting_vote)
  expect tab.texts(css(".outcomes .stamp"))
    == ["Carried", "Carried", "Lost", "In doubt", "No quorum"]
  tab.click("Extracts")
  expect tab.texts(css(".paper footer b")) == ["7260-9C40-5D1E", "899B-7207-14D5"]

  // A book that couldn't be read would give way to the example, which has the same references.
  expect not tab.is_visible(role(:alert))
  tab.click("Meeting & rules")
  expect not tab.is_checked("The chair has a casting vote")
}
