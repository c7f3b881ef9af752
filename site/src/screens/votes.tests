import test_tabs { css, role }
import ../page_helpers { doubt_texts, open_on }
import ../rules/meeting { Totals }
import ../rules/small_meeting { tied_meeting }

with test_tabs

// The chair has a casting vote here, so that a tie's doubt would show if one were raised.
test "with a total that's unread, that's the only doubt, and no sum is given" {
  var meeting = tied_meeting()
  meeting.motions[0].totals = each(Totals {}, Totals { in_favour: 2, against: 2, abstained: 2 })
  tab = open_on(meeting, part: "Motions")
  tab.type(role(:field, "Votes for"), "x")
  tab.click(css("h1"))
  expect doubt_texts(tab)
    == ["The number of votes for couldn’t be read. Type a whole number from 0 to 9999, in digits."]

  for part in ["Motions", "Full record"] {
    tab.click(role(:tab, part))
    expect tab.texts(css(".findings li")) == [
      "Quorum. 6 of the 6 trustees in office counted, and the quorum is 3.",
      "Votes. A total couldn’t be read.",
    ]
  }
}
