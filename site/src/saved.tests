// Opens the page on a meeting of a test's own, and reads back what became of it.
import json
import test_tabs { BrowserTab, css, open_blank_tab, role }
import ./rules/book { first_book }
import ./rules/meeting { Meeting }

pub fn open_on(meeting: Meeting, zone: Str = "UTC", has_touch_screen: Bool = false) -> BrowserTab {
  var book = first_book()
  book.remove(book.filed[0].id)
  book.change(book.filed[0].id, it => it = meeting)

  tab = open_blank_tab()
  tab.set_time_zone(zone)
  if has_touch_screen { tab.add_touch_screen() }
  tab.visit("/")
  tab.store(:unsent, "minute-book", json.encode(book))
  tab.reload()
  tab
}

pub fn stamps(tab: BrowserTab) -> List<Text> {
  tab.click(role(:tab, "Overview"))
  tab.texts(css(".outcomes .stamp"))
}

// Each heading in the list of doubts, followed by the doubts under it.
pub fn doubt_list(tab: BrowserTab) -> List<Text> { tab.texts(css(".doubts :is(h3, li p)")) }

// The boxes are found on the page, so that one that's added later is tried too.
pub fn box_ids(tab: BrowserTab, selector: Str) -> List<Text> {
  var ids = List<Text>()
  for piece in tab.screen().split('<') {
    label = piece.cut_text(`: "`).0
    if label.contains("\n") { continue }
    box = css(":is({selector})[aria-label=\"{label}\"]")
    if tab.count(box) == 1 {
      ids.push(tab.attribute(box, "id") else panic("a box has no id"))
    }
  }

  expect ids.size == tab.count(css(selector))
  ids
}
