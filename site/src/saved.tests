// Opens the page on a meeting of a test's own, and reads back what became of it.
import json
import test_tabs { BrowserTab, css, open_blank_tab, role }
import ./rules/book { first_book }
import ./rules/meeting { Meeting }

pub fn open_on(meeting: Meeting, zone: Str = "UTC", has_touch_screen: Bool = false) -> BrowserTab {
  var book = first_book()
  book.remove(book.filed[0].id)
  book.change(book.filed[0].id, it => it = meeting)

  tab = open_blank_tab()
  tab.set_time_zone(zone)
  if has_touch_screen { tab.add_touch_screen() }
  tab.visit("/")
  tab.store(:unsent, "minute-book", json.encode(book))
  tab.reload()
  tab
}

pub fn stamps(tab: BrowserTab) -> List<Text> {
  tab.click(role(:tab, "Overview"))
  tab.texts(css(".outcomes .stamp"))
}

// Each heading in the list of doubts, followed by the doubts under it.
pub fn doubt_list(tab: BrowserTab) -> List<Text> { tab.texts(css(".doubts :is(h3, li p)")) }
