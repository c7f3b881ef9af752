import test_tabs { css, open_tab }
import ../page_helpers { open_on }
import ../rules/deed_meeting { deed_meeting }
import ../rules/example { hall_meeting }
import ../rules/small_meeting { bo }

with test_tabs

test "the chart shows who counted at each vote" {
  tab = open_tab("/")
  expect tab.texts(css(".total")) == ["6", "6", "7", "6", "4"]
  expect tab.texts(css(".total.short")) == ["4"]
  expect tab.count(css(".lanes .mark.counts")) == 29
  expect tab.attribute(css(".lanes .mark.uncertain"), "aria-label")
    == "Motion 4: Grace Adeyemi left in the very minute of the vote."
}

test "the bars are drawn from each trustee's own times" {
  tab = open_tab("/")

  // The track is twelve columns wide: seven for the two hours, and one for each vote. Thomas came
  // after 24 minutes and one vote, and Grace left after 88 minutes and three and a half votes.
  expect tab.attribute(css(".lane:nth-child(5) .stretch"), "style") == "left: 20%; right: 0%;"
  expect tab.attribute(css(".lane:nth-child(6) .stretch"), "style") == "left: 0%; right: 28.1%;"
}

test "each motion has its outcome, and opens from its title" {
  tab = open_tab("/")
  expect tab.texts(css(".score")) == ["2 of 5 motions carried"]
  expect tab.texts(css(".outcomes .figure")) == ["6", "6", "7", "6", "4"]
  expect tab.texts(css(".outcomes p")) == [
    "6 for, 0 against and 0 abstaining.",
    "4 for, 1 against and 1 abstaining.",
    "3 for, 3 against and 1 abstaining. It needed 4 in favour.",
    "Waiting on 1 doubt of its own.",
    "4 of the 8 trustees in office counted, but the quorum is 5.",
  ]

  tab.click("Lease the car park")
  expect tab.value("Title") == "Lease the car park"
}

test "the chart follows the order of the votes, and not of the agenda" {
  var meeting = hall_meeting()
  meeting.motions.reverse()
  tab = open_on(meeting)
  expect tab.texts(css(".head .medal"))
    == ["Motion 5", "Motion 4", "Motion 3", "Motion 2", "Motion 1"]
  expect tab.texts(css(".total")) == ["6", "6", "7", "6", "4"]
}

test "the chart and the round tables show what each motion needed" {
  var meeting = deed_meeting()
  tab = open_on(meeting)
  expect tab.texts(css(".needs :is(.who, .need)")) == ["Quorum", "3", "6", "Votes needed", "4", "5"]
  expect tab.texts(css(".caption")) == ["quorum 3", "4 to carry", "quorum 6", "5 to carry"]
  expect tab.texts(css(".totals .who")) == ["Counted"]

  meeting.motions[1].interests[bo] = "Bo is the buyer"
  short = open_on(meeting)
  expect short.texts(css(".need")) == ["3", "6", "4", "–"]
    and short.texts(css(".total.short")) == ["5"]
  expect short.texts(css(".caption")) == ["quorum 3", "4 to carry", "quorum 6"]
}

test "a blank record says what the chart needs" {
  tab = open_tab("/")
  tab.click("Start your own record")
  tab.click("Overview")
  expect tab.is_visible("Enter the meeting’s times and its trustees, and they’ll be charted here.")
}
