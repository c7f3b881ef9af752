import clock { FakeClock }
import test_tabs { BrowserTab, css, open_tab, role, wait }
import ./page_helpers { open_book, open_on, saved_copy, saved_book, store_book }
import ./rules/example { pm }
import ./rules/record_file
import ./rules/small_meeting { sale, small_meeting }

with test_tabs

test "Undo brings back a trustee with their votes, and shows where" {
  tab = open_tab("/")
  expect tab.is_disabled("Undo")
  tab.click("Trustees")
  tab.click("Remove Samuel Ito")
  tab.click("Overview")
  expect tab.texts(css(".total")) == ["5", "5", "6", "5", "4"]

  tab.click("Undo")
  expect tab.value("Samuel Ito: name") == "Samuel Ito"
  tab.click("Overview")
  expect tab.texts(css(".outcomes p"))[1] == "4 for, 1 against and 1 abstaining."
  tab.click("Redo")
  expect tab.texts(css(".total")) == ["5", "5", "6", "5", "4"]
}

test "Ctrl+Shift+Z makes the change again, and shows where it was undone" {
  tab = open_tab("/")
  tab.click("Trustees")
  tab.click("Remove Samuel Ito")
  tab.click("Undo")
  expect tab.is_visible("Remove Samuel Ito")
  tab.click("Overview")
  tab.press("ctrl+shift+z")
  expect tab.texts(css("[role=tab][aria-selected=true]")) == ["Trustees"]
  expect tab.count(css(".roll .badge")) == 8 and not tab.is_visible("Remove Samuel Ito")
}

test "typing in one field is one step, and each vote is a step of its own" {
  tab = open_tab("/")
  tab.click("Lease the car park")
  for title in ["L", "Le", "Let"] { tab.type("Title", title) }
  tab.click("David Pryce: For")
  tab.click("Ruth Calloway: For")
  tab.press("ctrl+z")
  expect tab.count(css(".chair.in_favour")) == 4
  tab.click("Undo")
  expect tab.count(css(".chair.in_favour")) == 3 and tab.value("Title") == "Let"
  tab.click("Undo")
  expect tab.value("Title") == "Lease the car park" and tab.is_disabled("Undo")
}

test "Undo never reaches into another meeting" {
  tab = open_tab("/")
  tab.click("Trustees")
  tab.click("Remove Samuel Ito")
  tab.click("Start your own record")
  expect tab.is_disabled("Undo")
}

test "Undo never overwrites another tab's work" {
  (first, second) = (open_tab("/"), open_tab("/"))
  first.click("Trustees")
  first.click("Remove Samuel Ito")
  expect not first.is_disabled("Undo")
  second.click("Meeting & rules")
  second.type("Secretary", "Ann Other")
  expect first.is_disabled("Undo")
}

test "a change that the browser can't save is reported" {
  tab = open_tab("/")
  tab.click("Trustees")
  expect tab.texts(role(:alert)).join("").is_empty()
  tab.set_storage_full(true)
  tab.type("David Pryce: name", "David Price")
  expect tab.texts(role(:alert)).join("").contains("save")
}

test "a meeting that's dated tomorrow has its extracts once its votes have been taken" {
  set_time_limit(2m)
  tab = open_tab("/")
  tab.click("Meeting & rules")
  tab.type("Date", "{time.date(Clock.now() + 24h)}")
  tab.click("Overview")
  expect tab.texts(css(".score")) == ["0 of 5 motions carried"]
  wait(25h)  // It's now 10 am on the day.
  expect tab.texts(css(".score")) == ["0 of 5 motions carried"]
  wait(10h)
  expect tab.texts(css(".score")) == ["2 of 5 motions carried"]
}

test "an entry for a trustee whom another tab has just removed leaves nothing behind" {
  (first, second) = (open_tab("/"), open_tab("/", browser: "other"))
  first.click("Motions")
  second.click("Trustees")
  second.click("Remove Joan Whitlock")
  store_book(first, saved_book(second), is_heard: false)
  first.type("Proposed by", "Joan Whitlock")

  expect record_file.read(saved_copy(first)) is not none

  // She's given Joan's id.
  first.click("Trustees")
  first.type("Add a trustee", "Nia Reed")
  first.press("enter")
  first.click("Full record")
  expect first.has_text(css(".paper"), "Proposed by Margaret Okafor")
  expect not first.has_text(css(".paper"), "Proposed by Nia Reed")
}

test "Undo brings back a wording that was overwritten on a later visit" {
  tab = open_tab("/")
  tab.click("Motions")
  tab.type("Exact wording", "That the report be noted.")
  tab.click("Extracts")
  tab.click("Motions")
  tab.type("Exact wording", "x")
  tab.click("Undo")
  expect tab.value("Exact wording") == "That the report be noted."
}

test "each visit to a box is one step, whatever kind of box it is" {
  set_time_limit(2m)
  (part, field, first, second) = each(
    ("Meeting & rules", "Church", "Zion", "Bethel"),
    ("Meeting & rules", "Date", "2026-11-18", "2026-11-19"),
    ("Meeting & rules", "Fewest who may decide", "5", "6"),
    ("Attendance", "David Pryce: left at", "20:30", "20:40"),
    ("Motions", "Exact wording", "That it be noted.", "x"),
  )

  tab = open_tab("/")
  tab.click(role(:tab, part))
  box = role(:field, field)
  untouched = tab.value(box)
  for text in [first, second] {
    tab.type(box, text)
    tab.click(css("h1"))
  }

  tab.click("Undo")
  expect tab.value(box) == first
  tab.click("Undo")
  expect tab.value(box) == untouched and tab.is_disabled("Undo")
}

fn clock_at(moment: Str) -> FakeClock {
  FakeClock { ms: (time.parse(moment) else panic("that isn't a moment")).ms() }
}

fn open_two_votes(zone: Str = "UTC") -> BrowserTab {
  motions: List<Motion> = [sale(1, pm(8, 0)), sale(2, pm(8, 30))]
  open_on(Meeting { ..small_meeting(), motions }, part: "Extracts", zone: zone)
}

test "a vote is in doubt until its minute comes by the device's clock, with no reload" {
  (zone, offset) = each(("UTC", "Z"), ("America/Los_Angeles", "-08:00"), ("Asia/Kolkata", "+05:30"))
  with Clock = clock_at("2026-11-17T20:29:40{offset}") {
    tab = open_two_votes(zone: zone)
    expect tab.texts(css(".paper h3")) == ["Resolution 1: Sell the hall"]
    expect tab.texts(css(".doubts :is(h3, p)")) == [
      "Motion 2: Sell the hall",
      "The vote is at 8:30 pm on 17 November 2026, which hasn’t come yet.",
    ]
    tab.click("Go to Time of the vote")
    expect tab.is_focused(css("#motion-2-voted_at"))

    tab.click("Extracts")
    wait(21s)
    expect tab.count(css(".paper")) == 2 and tab.is_visible("No doubts")
  }
}

test "a vote in the current minute is no doubt, and nor is a closing time that's still to come" {
  with Clock = clock_at("2026-11-17T20:30:00Z") {
    expect open_two_votes().count(css(".paper")) == 2
  }
}

// The example, exactly as it was saved before there were rules for notice and property.
const book_before_notice: Str = embed "book_before_notice.json"

test "a record from before notice was checked has the same verdicts and references" {
  tab = open_book(book_before_notice)
  expect tab.texts(css(".outcomes .stamp"))
    == ["Carried", "Carried", "Lost", "In doubt", "No quorum"]
  expect tab.is_visible("1 doubt to settle")
  tab.click("Extracts")
  expect tab.texts(css(".paper footer b")) == ["0CF1-D7C8-B7A0", "6A8A-A9E6-E2FB"]
  tab.click("Full record")
  expect tab.texts(css(".notices")) == ["Notice wasn’t checked."]
}

// The example, exactly as it was saved before the chair could have a casting vote.
const book_before_casting_vote: Str = embed "book_before_casting_vote.json"

test "a record from before the casting vote has the same verdicts and references" {
  tab = open_book(book_before_casting_vote)
  expect tab.texts(css(".outcomes .stamp"))
    == ["Carried", "Carried", "Lost", "In doubt", "No quorum"]
  tab.click("Extracts")
  expect tab.texts(css(".paper footer b")) == ["7260-9C40-5D1E", "899B-7207-14D5"]

  // A book that couldn't be read would give way to the example, which has the same references.
  expect not tab.is_visible(role(:alert))
  tab.click("Meeting & rules")
  expect not tab.is_checked("The chair has a casting vote")
}
