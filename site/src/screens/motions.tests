import test_tabs { BrowserTab, css, open_tab, role }
import ../page_helpers { open_on, type_keys }
import ../rules/meeting { Totals }
import ../rules/small_meeting { small_meeting }

with test_tabs

fn open_motion(number: Int) -> BrowserTab {
  tab = open_tab("/")
  tab.click("Motions")
  tab.click("Open motion {number}")
  tab
}

fn outcomes(tab: BrowserTab) -> List<Text> { tab.texts(css(".agenda .item small")) }

test "the roll says who counted for the sale, and why the others didn't" {
  tab = open_motion(2)
  expect outcomes(tab) == ["Carried", "Carried", "Lost", "In doubt", "No quorum"]
  expect tab.count(css(".who .success")) == 6
  expect tab.texts(css(".who .muted")) == [
    "Doesn’t count: had a personal interest, and had left the room",
    "Doesn’t count: had left office on 30 September 2026",
    "Doesn’t count: was absent, and sent apologies",
  ]
  expect tab.texts(css(".vote [aria-pressed=true]"))
    == ["For", "For", "For", "Against", "For", "Abstained"]
}

test "changing a vote changes the outcome, and pressing it again takes it back" {
  tab = open_motion(2)
  tab.click("Thomas Bell: Against")
  expect outcomes(tab)[1] == "Lost"  // Three out of five isn't two thirds.
  tab.type("Majority needed", "More than half")
  expect outcomes(tab)[1] == "Lost"  // The deed still asks two thirds for property.
  tab.type(role(:field, "Kind of business"), "Ordinary business")
  expect outcomes(tab)[1] == "Carried"
  tab.click("Thomas Bell: Against")
  expect outcomes(tab)[1] == "In doubt" and tab.is_visible("No vote is entered for Thomas Bell.")
}

test "an interest that comes to light puts a vote in doubt until it's struck out" {
  tab = open_tab("/")
  tab.click("Meeting & rules")
  tab.click("An interested trustee must leave the room for the vote")
  tab.click("Motions")
  tab.click("Open motion 3")
  tab.type(role(:field, "Kind of business"), "Ordinary business")
  tab.click("David Pryce has an interest")
  expect tab.is_focused("David Pryce: interest")
  tab.type("David Pryce: interest", "He is a town councillor")
  expect outcomes(tab)[2] == "In doubt"
  tab.click("Strike out this vote (Against)")
  expect outcomes(tab)[2] == "Carried"

  tab.click("David Pryce has an interest")
  expect tab.is_visible("No vote is entered for David Pryce.")
}

test "totals have to add up to those who counted" {
  tab = open_motion(1)
  tab.type("Votes against", "1")
  tab.press("enter")
  expect tab.is_visible("The votes add up to 7, but 6 eligible trustees were present.")
  tab.type("Votes for", "3")
  tab.type("Abstentions", "2")
  tab.press("enter")
  expect outcomes(tab)[0] == "Carried"
  tab.click("By name")
  expect outcomes(tab)[0] == "In doubt"
}

test "a motion is added, voted on and removed" {
  tab = open_motion(1)
  tab.click("Add a motion")
  expect tab.is_focused("Title")
  tab.type("Title", "Thank the surveyor")
  tab.type("Exact wording", "That the surveyor be thanked.")
  tab.type("Time of the vote", "20:00")
  tab.type(role(:field, "Kind of business"), "Ordinary business")
  tab.click("Grace Adeyemi: Abstained")
  tab.click("The rest voted for")
  expect tab.count(css(".vote .in_favour[aria-pressed=true]")) == 6
  expect outcomes(tab)[5] == "Carried"

  for _ in 0..6 { tab.click("Remove this motion") }
  expect tab.is_visible("Add each motion that was put to the meeting.")
}

test "the workings give the notice, the quorum, the sum and the majority" {
  given = "Joan Whitlock waived notice. Every other trustee in office was given notice on 3 November 2026, which left 13 clear days."
  tab = open_motion(2)
  expect tab.texts(css(".findings .yes")) == [
    "Notice. It needed notice of 10 clear days. {given} The notice named this property business.",
    "Quorum. 6 of the 8 trustees in office counted, and the quorum is 6. Any business needs 5, and property business needs 6.",
    "Votes. 4 for, 1 against and 1 abstaining make 6, the number who counted.",
    "Majority. It needed 4 in favour, being at least two thirds of the votes for and against (5), and had 4.",
    "Majority for property. It needed 4 in favour, being at least two thirds of the votes for and against (5), and had 4.",
    "Support for property. It needed 4 in favour, being at least half of the trustees in office (8), and had 4.",
  ]
  expect tab.texts(css(".chair.in_favour")) == ["MO", "DP", "TB", "SI"]
  expect tab.texts(css(".chair.against")) == ["GA"]
    and tab.texts(css(".chair.interested")) == ["HM"]

  tab.click("Open motion 3")
  expect tab.texts(css(".findings .no")) == [
    "Majority. It needed 4 in favour, being more than half of the votes for and against (6), and had 3.",
    "Majority for property. It needed 4 in favour, being at least two thirds of the votes for and against (6), and had 3.",
    "Support for property. It needed 4 in favour, being at least half of the trustees in office (8), and had 3.",
  ]
  tab.click("Open motion 4")
  expect tab.count(css(".findings .open")) == 4
  tab.click("Open motion 5")
  expect tab.texts(css(".findings li")) == [
    "Notice. It needed notice of 7 clear days. {given}",
    "Quorum. 4 of the 8 trustees in office counted, but the quorum is 5.",
  ]
}

test "until the quorum is entered, the workings give only the count" {
  var meeting = small_meeting()
  meeting.constitution.minimum = none
  tab = open_on(meeting)
  expect tab.texts(css(".outcomes p")) == ["Waiting on the doubts about the meeting."]
  tab.click("Motions")
  expect tab.texts(css(".findings li"))
    == ["Quorum. 6 of the 6 trustees in office counted. The quorum hasn’t been entered."]
}

test "if everyone abstains, the motion is lost because nobody voted for or against" {
  var meeting = small_meeting()
  meeting.motions[0].totals = Totals { abstained: 6 }
  tab = open_on(meeting, part: "Motions")
  expect outcomes(tab) == ["Lost"]
  expect tab.texts(css(".findings .no")) == ["Majority. Nobody voted for or against."]
}

test "moving a motion down the agenda renumbers it, and keeps it open" {
  tab = open_tab("/")
  tab.click("Motions")
  type_keys(tab, "Move Accept the surveyor’s report", "space right right space")
  expect tab.texts(css(".agenda .title"))[..3]
    == ["Sell the church hall", "Lease the car park", "Accept the surveyor’s report"]
  expect tab.is_visible("Motion 3") and tab.value("Title") == "Accept the surveyor’s report"
}

test "the table shows nobody's vote when only totals were taken" {
  tab = open_motion(2)
  tab.click("Totals only")
  expect tab.count(css(".chair.counts")) == 6 and tab.count(css(".chair.in_favour")) == 0
}

test "wherever a unanimous majority is described, it's of everyone who counts" {
  rule = "A unanimous motion needs a vote for it from every trustee who counts."
  tab = open_motion(2)
  expect not tab.is_visible(rule)
  tab.type("Majority needed", "Unanimous")
  tab.click("Grace Adeyemi: For")
  expect tab.is_visible(rule)
  expect tab.texts(css(".findings .no")) == [
    "Majority. It needed 6 in favour, being all of the eligible trustees present (6), and had 5.",
  ]

  tab.click("Meeting & rules")
  expect tab.has_text(css(".part"), rule)
  tab.click("Full record")
  expect tab.has_text(css(".rules"), "unless the motion has to be unanimous. {rule}")
}
