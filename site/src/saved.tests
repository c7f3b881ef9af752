// Opens the page on a meeting of a test's own.
import json
import test_tabs { BrowserTab, open_blank_tab }
import ./rules/meeting { Meeting }

pub fn open_on(meeting: Meeting) -> BrowserTab {
  tab = open_blank_tab()
  tab.visit("/")
  tab.store(:unsent, "meeting", json.encode(meeting))
  tab.reload()
  tab
}
