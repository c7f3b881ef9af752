// Opens the page on a meeting of a test's own.
import json
import test_tabs { BrowserTab, open_blank_tab }
import ./rules/book { Book, Filed }
import ./rules/meeting { Meeting }

pub fn open_on(meeting: Meeting) -> BrowserTab {
  tab = open_blank_tab()
  tab.visit("/")
  tab.store(:unsent, "minute-book", json.encode(Book {
    filed: [Filed { id: 1, meeting }],
    next_id: 2,
  }))

  tab.reload()
  tab
}
