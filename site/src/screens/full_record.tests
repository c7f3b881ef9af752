import test_tabs { css, open_tab }
import time { Date }
import ../page_helpers { open_on }
import ../rules/constitution { Business }
import ../rules/deed_meeting { deed_meeting_with, sent_on }
import ../rules/example { hall_meeting, pm }
import ../rules/meeting { Totals }
import ../rules/small_meeting { small_meeting }

with test_tabs

test "the record has every trustee and every motion, and owns up to its doubts" {
  tab = open_tab("/")
  tab.click("Full record")
  expect tab.texts(css(".draft")) == ["Draft: 1 doubt to settle"]
  expect tab.texts(css(".minute .stamp")) == ["Carried", "Carried", "Lost", "In doubt", "No quorum"]
  expect tab.count(css(".in_doubt .query")) == 1
  expect tab.texts(css(".roll td:nth-child(3)")) == [
    "Present throughout",
    "Present throughout",
    "Present; out from 7:30 pm to 7:56 pm",
    "Present; arrived at 7:24 pm",
    "Present; left at 8:28 pm",
    "Present; out from 8:39 pm to 8:54 pm",
    "Present; left at 8:37 pm",
    "Present throughout",
    "Apologies",
  ]
  expect tab.texts(css("[aria-label=Trustees] td:nth-child(2)"))[..2]
    == ["From 1 April 2022 to 31 March 2028", "From 1 September 2019"]
  expect tab.texts(css(".no_quorum .counted"))
    == ["Counted: Margaret Okafor, David Pryce, Helen Marsh and Thomas Bell."]
  expect tab.has_text(
    css(".no_quorum .left-out"),
    "Grace Adeyemi had left at 8:28 pm. Samuel Ito had a personal interest",
  )
  expect tab.texts(css(".particulars")) == [
    "The meeting opened at 7:00 pm and closed at 9:00 pm. Margaret Okafor was in the chair. Miriam Lowe kept the record.",
  ]
}

test "a record with no doubts is no longer a draft, and states the rules that were used" {
  var meeting = hall_meeting()
  meeting.trustees[4].left = pm(8, 30)
  tab = open_on(meeting)
  tab.click("Meeting & rules")
  tab.click("A majority is of all eligible trustees present, including those who abstain")
  tab.click("Full record")
  expect tab.count(css(".draft, .query")) == 0
  expect tab.has_text(
    css(".rules"),
    "leave the room for the vote. A majority is of all the eligible trustees present.",
  )
  expect tab.is_visible(
    "Majority. It needed 4 in favour, being at least two thirds of the eligible trustees present (6), and had 4."
  )
}

test "the register doesn't pass off an unread entry as a blank" {
  var meeting = hall_meeting()
  meeting.trustees[1].enter_term_end(:unread)
  meeting.trustees[1].enter_arrival(:unread)
  meeting.trustees[1].enter_departure(:unread)
  tab = open_on(meeting)
  tab.click("Full record")
  expect tab.texts(css("[aria-label=Trustees] td:nth-child(2)"))[1]
    == "From 1 September 2019 to a date that couldn’t be read"
  expect tab.texts(css(".roll td:nth-child(3)"))[1]
    == "Present; arrived at a time that couldn’t be read; left at a time that couldn’t be read"
}

test "the record gives the rules for notice and property, and each trustee's notice" {
  tab = open_on(deed_meeting_with(it => {
    it.trustees[3].notice = :own_date
    (it.trustees[4].notice, it.trustees[4].notice_date) = (:own_date, :unread)
    (it.trustees[5].notice, it.trustees[5].notice_date) = (:own_date, sent_on("2026-11-15"))
    (it.trustees[6].notice, it.trustees[7].notice) = (:waived, :not_given)
    it.trustees[8].term_end = it.trustees[8].term_start
  }))

  tab.click("Full record")
  expect tab.has_text(css(".rules"), "A meeting needs notice of 7 clear days.")
  expect tab.texts(css(".property-rules")) == [
    "Property business has rules of its own as well, taken from clause 20. It needs notice of 21 clear days. Its quorum is at least two thirds of those in office. Its least majority is three quarters. It needs the votes of more than half of those in office.",
  ]
  expect tab.texts(css(".notices td:nth-child(2)"))[2..] == [
    "26 October 2026 (21 clear days)", "No date entered", "A date that couldn’t be read",
    "15 November 2026 (1 clear day)", "Waived notice", "None was given", "Not owed notice",
  ]
  expect tab.is_visible("Property business. Put to the meeting at 8:00 pm.")
}

test "the record says which of the rules for property couldn't be read" {
  var meeting = small_meeting()
  (meeting.constitution.property.source, meeting.motions[0].business) = ("clause 20", :property)
  tab = open_on(meeting, part: "Meeting & rules")
  tab.type("Clear days’ notice for property", "x")
  tab.type("Fewest who may decide on property", "x")
  tab.click("Full record")
  expect tab.texts(css(".property-rules")) == [
    "Property business has rules of its own as well, taken from clause 20. It needs a period of notice that couldn’t be read. Its quorum is a number that couldn’t be read.",
  ]
}

test "a period for property alone doesn't pass as a check of the other motions" {
  (business, said) = each(
    (Business.property, "Notice was checked only for property business."),
    (Business.ordinary, "Notice wasn’t checked."),
  )
  tab = open_on(
    deed_meeting_with(it => (it.constitution.notice, it.motions[1].business) = (:blank, business))
  )
  tab.click("Full record")
  expect tab.texts(css(".notices > p")) == [said]
}

test "with nobody in office, nobody was owed notice, and nobody waived it" {
  var meeting = small_meeting()
  (meeting.constitution.notice, meeting.notice_date) = (:given(7), sent_on("2026-10-26"))
  for edit trustee in meeting.trustees { trustee.term_end = Date.parse("2026-10-31") }
  meeting.motions[0].totals = Totals {}
  tab = open_on(meeting)
  tab.click("Full record")
  expect tab.texts(css(".minute .stamp")) == ["No quorum"]
  expect tab.texts(css(".findings li"))[0]
    == "Notice. It needed notice of 7 clear days. No trustee was in office, so nobody was owed notice."
  expect not tab.screen().contains("waived")
}
