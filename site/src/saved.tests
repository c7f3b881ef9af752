// Opens the page on a meeting of a test's own.
import json
import test_tabs { BrowserTab, open_blank_tab }
import ./rules/book { first_book }
import ./rules/meeting { Meeting }

pub fn open_on(meeting: Meeting, zone: Str = "UTC") -> BrowserTab {
  var book = first_book()
  book.remove(book.filed[0].id)
  book.change(book.filed[0].id, it => it = meeting)

  tab = open_blank_tab()
  tab.set_time_zone(zone)
  tab.visit("/")
  tab.store(:unsent, "minute-book", json.encode(book))
  tab.reload()
  tab
}
