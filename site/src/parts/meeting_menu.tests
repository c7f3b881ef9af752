import test_tabs { BrowserTab, css, open_tab, role }
import time
import ../page_helpers { doubt_texts, open_book, open_on }
import ../rules/example { hall_meeting }

with test_tabs

fn choose(tab: BrowserTab, item: Str) {
  tab.click("Meetings")
  tab.click(item)
}

fn heading(tab: BrowserTab) -> Text { tab.texts(css("h1")).join("") }

test "a record of one's own goes beside the example, and is the one that reopens" {
  tab = open_tab("/")
  tab.click("Start your own record")
  expect tab.is_focused(css("#meeting-church")) and not tab.is_visible("Start your own record")
  tab.type("Church", "Zion Chapel")
  tab.reload()
  expect heading(tab) == "Zion Chapel"
  choose(tab, "Example, 17 November 2026")
  expect tab.texts(css(".score")) == ["2 of 5 motions carried"]
}

test "the next meeting keeps the rules and the serving trustees, but no attendance or motions" {
  tab = open_on(hall_meeting())
  choose(tab, "Next meeting of these trustees")
  expect tab.value("Date") == "" and tab.value("Fewest who may decide") == "4"
  tab.click("Attendance")
  expect tab.count(css(".roll select.doubted")) == 8
  tab.click("Mark the rest present")
  expect tab.value("Thomas Bell: arrived at") == "" and tab.count(css(".break")) == 0
  tab.click("Motions")
  expect tab.is_visible("Add each motion that was put to the meeting.")
}

test "a meeting is deleted only after a yes, and the last leaves a blank record" {
  tab = open_tab("/")
  choose(tab, "Delete this meeting…")
  tab.press("escape")
  expect heading(tab) == "St Aldhelm’s Free Church, Marlbrook"
  choose(tab, "Delete this meeting…")
  tab.click(role(:button, "Delete"))
  expect heading(tab) == "A new record"
  choose(tab, "Show the example")
  expect tab.texts(css(".score")) == ["2 of 5 motions carried"]
}

test "two tabs keep their own places, and each other's work" {
  (first, second) = (open_tab("/"), open_tab("/"))
  second.click("Start your own record")
  first.click("Meeting & rules")
  first.type("Secretary", "Ann Other")
  second.type("Church", "Zion Chapel")
  first.type("Place", "The hall")
  expect heading(first) == "St Aldhelm’s Free Church, Marlbrook"
    and heading(second) == "Zion Chapel"

  choose(second, "Example, 17 November 2026")
  expect second.value("Secretary") == "Ann Other" and second.value("Place") == "The hall"
}

test "saved text that can't be read is reported" {
  tab = open_book(`{"filed":[],"next_id":1}`)
  expect tab.has_text(css(".alert"), "couldn’t be read")
}

test "a last day that couldn't be read is still a doubt at the next meeting, but a departure isn't" {
  var meeting = hall_meeting()
  meeting.trustees[1].enter_term_end(:unread)
  meeting.trustees[1].enter_departure(:unread)
  tab = open_on(meeting)
  choose(tab, "Next meeting of these trustees")
  tab.click("Attendance")
  tab.click("Mark the rest present")
  expect doubt_texts(tab).filter(it => it.contains("David")) == [
    "David Pryce’s last day in office couldn’t be read. Type the whole date: a day that the month has, the month and a four-digit year.",
  ]
}

test "a saved book in which two trustees share an id is reported, and isn't used" {
  (second_id, alerts) = each((2, 0), (1, 1))
  trustees = `[{"id":1},{"id":` + "{second_id}" + `}]`
  tab = open_book(`{"filed":[{"id":1,"meeting":{"trustees":` + trustees + `}}],"next_id":2}`)
  expect tab.count(css(".alert")) == alerts
}

test "a slip in a date doesn't drop a serving trustee from the next meeting" {
  var meeting = hall_meeting()
  if each(true, false) {
    meeting.trustees[0].term_end = time.Date.parse("2018-03-31")
  } else {
    meeting.date = time.Date.parse("2062-11-17")
  }

  tab = open_on(meeting)
  choose(tab, "Next meeting of these trustees")
  tab.click("Trustees")
  expect tab.is_visible("Remove Margaret Okafor")
}

fn is_welcomed(tab: BrowserTab) -> Bool { tab.is_visible("Start your own record") }

test "the example becomes an ordinary record when its church is changed" {
  tab = open_tab("/")
  tab.click("Meeting & rules")
  tab.type("Church", "Zion Chapel")
  expect not is_welcomed(tab)

  tab.click("Meetings")
  for item in [
    "Zion Chapel, 17 November 2026",
    "Next meeting of these trustees",
    "Show the example",
  ] {
    expect tab.is_visible(item)
  }

  tab.click("Delete this meeting…")
  expect tab.has_text(css("dialog"), "“Zion Chapel, 17 November 2026” will be erased")
  tab.press("escape")
  tab.click("Undo")
  expect is_welcomed(tab)
}

test "settling the example's doubt leaves it the example" {
  tab = open_tab("/")
  tab.click("Attendance")
  tab.type(css("#trustee-5-left"), "20:30")
  tab.press("enter")
  expect tab.is_visible("No doubts") and is_welcomed(tab)
}

test "an example that an earlier version saved is judged by its church's name" {
  (church, is_example) =
    each(("Zion Chapel", false), ("", false), ("st aldhelm's Free Church, Marlbrook ", true))
  filed = `{"id":1,"is_example":true,"meeting":{"church":"` + church + `"}}`
  tab = open_book(`{"filed":[` + filed + `],"next_id":2}`)
  expect is_welcomed(tab) == is_example and tab.count(css(".alert")) == 0
}
