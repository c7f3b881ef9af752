import test_tabs { BrowserTab, css, role }
import ../rules/deed_meeting { deed_meeting, deed_meeting_with }
import ../rules/meeting { Totals }
import ../rules/record_file
import ../saved { open_on }

with test_tabs

test "the deed's rules are entered, and then each motion is marked" {
  tab = open_on(deed_meeting_with(it => {
    it.constitution.property = PropertyRules {}
    for edit motion in it.motions { motion.business = none }
  }))

  tab.click("Motions")
  expect not tab.is_visible("Kind of business")
  tab.click("Meeting & rules")
  tab.type("Where the rules for property are written", "clause 20")
  tab.type("Or this share for property, if that’s more", "at least two thirds of those in office")
  tab.type("Least majority for property", "Three quarters")
  tab.type("Share who must vote for it", "more than half of those in office")
  tab.click("Motions")
  tab.type(role(:field, "Kind of business"), "Ordinary business")
  tab.click("Open motion 2")
  tab.type(role(:field, "Kind of business"), "Property business")

  tab.click("Save a copy")
  expect record_file.read(tab.downloads()[0].text()) == deed_meeting()
}

test "the workings tick or cross each rule by itself" {
  tab = open_on(deed_meeting_with(it => it.motions[1].totals = Totals {
    in_favour: 4,
    abstained: 2,
  }))

  expect tab.is_visible("4 for, 0 against and 2 abstaining. It needed 5 in favour.")
  tab.click("Sell the hall")
  expect tab.texts(css(".findings .yes")) == [
    "Quorum. 6 of the 9 trustees in office counted, and the quorum is 6. Any business needs 3, and property business needs 6.",
    "Votes. 4 for, 0 against and 2 abstaining make 6, the number who counted.",
    "Majority. It needed 3 in favour, being more than half of the votes for and against (4), and had 4.",
    "Majority for property. It needed 3 in favour, being at least three quarters of the votes for and against (4), and had 4.",
  ]
  expect tab.texts(css(".findings .no")) == [
    "Support for property. It needed 5 in favour, being more than half of the trustees in office (9), and had 4.",
  ]
}
