// What the page tests share: opening the page on a meeting of their own, working its controls, and
// reading back what became of it.
import json
import test_tabs { BrowserTab, css, open_blank_tab, role }
import ./rules/book { first_book }
import ./rules/meeting { Meeting }

// This isn't imported from the page, so that changing the page's key, which would lose everyone's
// meetings, fails the tests.
const book_key = "minute-book"

pub fn saved_book(tab: BrowserTab) -> Text {
  tab.stored(:unsent, book_key) else panic("nothing is saved")
}

// The page takes this for another tab's save.
pub fn store_book(tab: BrowserTab, text: Str, is_heard: Bool = true) {
  tab.store(:unsent, book_key, text, is_heard: is_heard)
}

// Opens the page as it would be if this text had been saved as the book.
pub fn open_book(text: Str, zone: Str = "UTC", has_touch_screen: Bool = false) -> BrowserTab {
  tab = open_blank_tab()
  tab.set_time_zone(zone)
  if has_touch_screen { tab.add_touch_screen() }
  tab.visit("/")
  store_book(tab, text)
  tab.reload()
  tab
}

// `part` is the label of the tab to begin on, if that isn't the overview.
pub fn open_on(
  meeting: Meeting,
  part: Str? = none,
  zone: Str = "UTC",
  has_touch_screen: Bool = false,
) -> BrowserTab {
  var book = first_book()
  book.remove(book.filed[0].id)
  book.change(book.filed[0].id, it => it = meeting)

  tab = open_book(json.encode(book), zone: zone, has_touch_screen: has_touch_screen)
  if part is some(label) { tab.click(role(:tab, label)) }
  tab
}

// Presses the keys one at a time, as in "0 8 tab", and leaves the focus wherever they put it.
pub fn type_keys(tab: BrowserTab, box: Str, keys: Str) {
  tab.focus(box)
  for key in keys.words() { tab.press(key) }
}

pub fn saved_copy(tab: BrowserTab) -> Text {
  tab.click("Save a copy")
  (tab.downloads().last() else panic("nothing was downloaded")).text()
}

pub fn open_copy(tab: BrowserTab, contents: Str) {
  tab.add_file("record.json", "application/json", contents.bytes)
  tab.type(css("input[type=file]"), "record.json")
}

pub fn stamps(tab: BrowserTab) -> List<Text> {
  tab.click(role(:tab, "Overview"))
  tab.texts(css(".outcomes .stamp"))
}

// Each heading in the list of doubts, followed by the doubts under it.
pub fn doubt_list(tab: BrowserTab) -> List<Text> { tab.texts(css(".doubts :is(h3, li p)")) }

// The same list without its headings.
pub fn doubt_texts(tab: BrowserTab) -> List<Text> { tab.texts(css(".doubts li p")) }

// The boxes are found on the page, so that one that's added later is tried too.
pub fn box_ids(tab: BrowserTab, selector: Str) -> List<Text> {
  var ids = List<Text>()
  for piece in tab.screen().split('<') {
    label = piece.cut_text(`: "`).0
    if label.contains("\n") { continue }
    box = css(":is({selector})[aria-label=\"{label}\"]")
    if tab.count(box) == 1 {
      ids.push(tab.attribute(box, "id") else panic("a box has no id"))
    }
  }

  expect ids.size == tab.count(css(selector))
  ids
}
