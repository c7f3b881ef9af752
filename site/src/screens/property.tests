import test_tabs { css, role }
import ../page_helpers { doubt_list, open_on, saved_copy, stamps }
import ../rules/deed_meeting { deed_meeting, deed_meeting_with }
import ../rules/meeting { Motion, MotionId, Totals }
import ../rules/record_file

with test_tabs

test "the deed's rules are entered, and then each motion is marked" {
  tab = open_on(deed_meeting_with(it => {
    (it.constitution.notice, it.constitution.property) = (:blank, PropertyRules {})
    for edit motion in it.motions {
      (motion.business, motion.was_named_in_notice) = (none, false)
    }
  }))

  tab.click("Motions")
  expect not tab.is_visible("Kind of business")
  tab.click("Meeting & rules")
  tab.type("Where the rules for property are written", "clause 20")
  tab.type("Clear days’ notice", "7")
  tab.type("Clear days’ notice for property", "21")
  tab.type("Or this share for property, if that’s more", "at least two thirds of those in office")
  tab.type("Least majority for property", "Three quarters")
  tab.type("Share who must vote for it", "more than half of those in office")
  tab.click("Motions")
  tab.type(role(:field, "Kind of business"), "Ordinary business")
  tab.click("Open motion 2")
  tab.type(role(:field, "Kind of business"), "Property business")
  expect tab.is_visible("1 doubt to settle")
  tab.click("The notice named this business")

  expect record_file.read(saved_copy(tab)) == deed_meeting()
}

test "the workings tick or cross each rule by itself" {
  tab = open_on(deed_meeting_with(it => it.motions[1].totals = Totals {
    in_favour: 4,
    abstained: 2,
  }))

  expect tab.is_visible("4 for, 0 against and 2 abstaining. It needed 5 in favour.")
  tab.click("Sell the hall")
  expect tab.texts(css(".findings .yes")) == [
    "Notice. It needed notice of 21 clear days. Every trustee in office was given notice on 26 October 2026, which left 21 clear days. The notice named this property business.",
    "Quorum. 6 of the 9 trustees in office counted, and the quorum is 6. Any business needs 3, and property business needs 6.",
    "Votes. 4 for, 0 against and 2 abstaining make 6, the number who counted.",
    "Majority. It needed 3 in favour, being more than half of the votes for and against (4), and had 4.",
    "Majority for property. It needed 3 in favour, being at least three quarters of the votes for and against (4), and had 4.",
  ]
  expect tab.texts(css(".findings .no")) == [
    "Support for property. It needed 5 in favour, being more than half of the trustees in office (9), and had 4.",
  ]
}

test "an unmarked motion is in doubt, with a link to that choice" {
  tab = open_on(deed_meeting_with(it => it.motions[1].business = none))
  expect stamps(tab) == ["Carried", "In doubt"]
  expect doubt_list(tab)
    == ["Motion 2: Sell the hall", "The motion isn’t marked as ordinary or property business."]
  tab.click("Go to Kind of business")
  expect tab.is_focused(css("#motion-2-business.doubted"))
}

test "rules with no source are one doubt, which holds up just the property motions" {
  tab = open_on(deed_meeting_with(it => it.motions.push(Motion {
    ..it.motions[1],
    id: MotionId(3),
  })))

  tab.click("Meeting & rules")
  tab.type("Where the rules for property are written", each("", "\u{200b}"))
  tab.reload()
  expect stamps(tab) == ["Carried", "In doubt", "In doubt"] and tab.texts(css(".pending")) == ["1"]
  expect doubt_list(tab) == ["Holding up motions 2 and 3", "The rules for property have no source."]
  tab.click("Go to Where the rules for property are written")
  expect tab.is_focused(css("#meeting-property_source.doubted"))
  tab.click("Full record")
  expect tab.count(css(".query")) == 2 and tab.count(css(".minute.in_doubt .query")) == 2
}

test "such a doubt stands even if there's no property motion" {
  tab = open_on(
    deed_meeting_with(
      it => (it.constitution.property.source, it.motions[1].business) = ("", :ordinary)
    )
  )
  expect stamps(tab) == ["Carried", "Carried"]
  expect doubt_list(tab) == ["Not holding up any motion", "The rules for property have no source."]
  tab.click("Full record")
  expect tab.texts(css(".query")) == ["Doubt: The rules for property have no source."]
}

test "a quorum for property that's turned down isn't taken for a blank" {
  label = "Fewest who may decide on property"
  tab = open_on(deed_meeting())
  tab.click("Meeting & rules")
  tab.type(label, each("six", "0", "-1", "2.5"))
  expect stamps(tab) == ["Carried", "In doubt"]
  tab.reload()
  expect doubt_list(tab) == [
    "Holding up motion 2",
    "The quorum for property couldn’t be read. Type a whole number of at least 1, in digits.",
  ]

  tab.click("Go to {label}")
  expect tab.is_focused(css("#meeting-property_minimum.doubted"))
  tab.click("Leave it blank ({label})")
  expect stamps(tab) == ["Carried", "Carried"]
}
