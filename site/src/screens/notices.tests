import test_tabs { BrowserTab, css, open_tab, role }
import ../page_helpers {
  doubt_list, doubt_texts, open_copy, open_on, saved_copy, stamps, type_keys,
}
import ../rules/deed_meeting { deed_meeting, deed_meeting_with, sent_on }
import ../rules/record_file
import ../rules/small_meeting { small_meeting }

with test_tabs

const leave_it = "If that is what happened, leave it as it is. The motion can be put again at a properly called meeting."

test "with no period there's nothing to enter, but a way to add one" {
  tab = open_on(small_meeting(), part: "Notice")
  expect not tab.is_visible("Date of notice")
  tab.click("Enter a notice period")
  expect tab.is_focused(css("#meeting-period"))
  tab.type("Clear days’ notice", each("1", "365"))
  expect stamps(tab) == ["In doubt"]
  tab.click("Go to Date of notice")
  expect tab.is_focused(css("#meeting-notice_date.doubted"))
  tab.type("Date of notice", "2025-11-16")
  expect stamps(tab) == ["Carried"]
}

test "a short notice has advice on screen, but not in print" {
  short = "The notice on 27 October 2026 was short: 21 clear days were needed and 20 given."
  tab = open_on(deed_meeting(), part: "Notice")
  tab.type("Date of notice", "2026-10-27")
  expect stamps(tab) == ["Carried", "In doubt"]
  expect doubt_list(tab) == ["Holding up motion 2", "{short} {leave_it}"]

  tab.click("Full record")
  tab.set_printing(true)
  expect tab.screen().contains(short) and not tab.screen().contains("leave it as it is")
}

test "a trustee is entered as having had no notice, another date, and then a waiver" {
  tab = open_on(deed_meeting(), part: "Notice")
  tab.type("Gus: notice", "None was given")
  expect stamps(tab) == ["In doubt", "In doubt"] and tab.texts(css(".pending")) == ["1"]
  expect doubt_list(tab) == ["Holding up motions 1 and 2", "Gus was given no notice. {leave_it}"]
  tab.click("Go to Gus: notice")
  expect tab.is_focused(css("#trustee-7-notice.doubted"))

  tab.type("Gus: notice", "On another date")
  expect stamps(tab) == ["In doubt", "In doubt"]
  tab.click("Go to Gus: date of notice")
  expect tab.is_focused(css("#trustee-7-notice_date.doubted"))
  tab.type("Gus: date of notice", "2026-11-09")
  expect stamps(tab) == ["Carried", "In doubt"]

  tab.click("Go to Gus: date of notice")
  expect tab.texts(css(".roll td:nth-child(3)"))[5..7]
    == ["26 October 2026 (21 clear days)", "9 November 2026 (7 clear days)"]
  tab.type("Gus: notice", "Waived notice")
  expect stamps(tab) == ["Carried", "Carried"] and tab.is_visible("No doubts")
}

test "a trustee who was appointed after the common date isn't shown as having had it" {
  tab = open_on(deed_meeting())
  tab.click("Trustees")
  tab.type("Flo: first day in office", "2026-10-27")
  expect stamps(tab) == ["In doubt", "In doubt"]
  expect doubt_list(tab) == [
    "Holding up motions 1 and 2",
    "Flo’s term began after the common date, so they may never have been sent the notice. Enter the date when they had notice, that none was given, or that they waived it.",
  ]

  tab.click("Full record")
  expect tab.texts(css(".notices td:nth-child(2)"))[4..6]
    == ["26 October 2026 (21 clear days)", "Not known: appointed after the common date"]
  tab.click("Go to Flo: notice")
  expect tab.is_focused(css("#trustee-6-notice.doubted"))
  tab.type("Flo: notice", "Waived notice")
  expect stamps(tab) == ["Carried", "Carried"]
}

test "business that wasn't named links to its tick" {
  tab = open_on(deed_meeting_with(it => it.motions[1].was_named_in_notice = false))
  expect doubt_list(tab)
    == ["Motion 2: Sell the hall", "The notice didn’t name this property business. {leave_it}"]
  tab.click("Go to The notice named this business")
  expect tab.is_focused(css("#motion-2-named.doubted"))
}

test "a period that's turned down holds up the motions that need it, also after a reload" {
  set_time_limit(2m)
  (label, first) =
    each(("Clear days’ notice", "In doubt"), ("Clear days’ notice for property", "Carried"))
  tab = open_on(deed_meeting())
  tab.click("Meeting & rules")
  tab.type(label, each("x", "0", "366"))
  expect stamps(tab) == [first, "In doubt"]
  tab.reload()
  expect stamps(tab) == [first, "In doubt"]
  expect doubt_list(tab)[1]
    .ends_with("couldn’t be read. Type a whole number from 1 to 365, in digits.")

  tab.click("Go to {label}")
  expect tab.is_focused(label)
  tab.click("Leave it blank ({label})")
  expect stamps(tab) == ["Carried", "Carried"]
}

test "so does one that's typed into an empty box, which Leave it blank then clears" {
  tab = open_on(small_meeting())
  tab.click("Meeting & rules")
  tab.type("Clear days’ notice", each("x", "366"))
  tab.press("enter")
  expect doubt_list(tab) == [
    "Holding up motion 1",
    "The notice period couldn’t be read. Type a whole number from 1 to 365, in digits.",
    "No notice is recorded, as its date is blank. {leave_it}",
  ]
  tab.click("Leave it blank (Clear days’ notice)")
  expect tab.value("Clear days’ notice") == "" and stamps(tab) == ["Carried"]
}

test "31 September isn't taken for a blank, or for the common date" {
  set_time_limit(2m)
  tab = open_on(
    deed_meeting_with(
      it => (it.trustees[6].notice, it.trustees[6].notice_date) = (:own_date, it.notice_date)
    ),
    part: "Notice",
  )
  (label, whose) = each(("Date of notice", ""), ("Gus: date of notice", " to Gus"))
  type_keys(tab, role(:field, label), "0 9 3 1 2 0 2 6")
  if each(true, false) { tab.click(css("h1")) }
  tab.reload()
  expect stamps(tab) == ["In doubt", "In doubt"]
  expect doubt_list(tab)[1]
    .starts_with("The date of notice{whose} couldn’t be read. Type the whole date")
}

test "Leave it blank clears a date of notice that was turned down, and then the date is missing" {
  set_time_limit(2m)
  (label, whose) = each(("Date of notice", ""), ("Bo: date of notice", " to Bo"))
  var meeting = small_meeting()
  (meeting.constitution.notice, meeting.notice_date) = (:given(7), sent_on("2026-10-26"))
  if whose != "" {
    (meeting.trustees[1].notice, meeting.trustees[1].notice_date) = (:own_date, meeting.notice_date)
  }

  tab = open_on(meeting, part: "Notice")
  type_keys(tab, role(:field, label), "0 9 3 1 2 0 2 6 enter")
  tab.click("Leave it blank ({label})")
  expect tab.value(role(:field, label)) == "" and tab.count(css("input:invalid")) == 0
  expect not tab.is_visible("Leave it blank ({label})")
  expect doubt_texts(tab) == ["No notice{whose} is recorded, as its date is blank. {leave_it}"]
  tab.click(role(:tab, "Overview"))
  expect tab.texts(css(".outcomes p")) == ["Waiting on 1 doubt about notice or the rules."]
}

fn varied_meeting() -> Meeting {
  deed_meeting_with(it => {
    it.constitution.property.minimum = :given(4)
    (it.trustees[5].notice, it.trustees[5].notice_date) = (:own_date, :unread)
    (it.trustees[6].notice, it.trustees[6].notice_date) = (:own_date, sent_on("2026-11-09"))
    (it.trustees[7].notice, it.trustees[8].notice) = (:waived, :not_given)
  })
}

test "a copy loses none of the rules, dates or waivers" {
  lawyer = open_tab("/", browser: "lawyer")
  open_copy(lawyer, saved_copy(open_on(varied_meeting())))
  expect record_file.read(saved_copy(lawyer)) == varied_meeting()
}

test "the next meeting keeps the rules, but no date of notice and no waiver" {
  tab = open_on(varied_meeting())
  tab.click("Meetings")
  tab.click("Next meeting of these trustees")
  next = record_file.read(saved_copy(tab)) else panic("the copy doesn't open")
  expect next.constitution == varied_meeting().constitution and next.notice_date is :blank
  expect next.trustees.count(it => it.notice == :common and it.notice_date is :blank) == 9
}
