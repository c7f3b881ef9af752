import test_tabs { BrowserTab, css }
import ../rules/constitution { PropertyRules }
import ../rules/meeting { CastingVote, Totals }
import ../rules/small_meeting { ann, tied_meeting }
import ../saved { open_on, stamps }

with test_tabs

const three_each = "3 for, 3 against and 0 abstaining."
const used_for = "The chair used the casting vote for the motion."
const carried_by_ann = "Under rule 9, the chair has a casting vote. Ann was in the chair, and Ann’s casting vote carried the resolution."

fn clauses(tab: BrowserTab) -> List<Text> {
  tab.click("Extracts")
  tab.texts(css(".paper li"))
}

test "the overview, the workings and the full record give the answer" {
  (answer, stamp, mark, said) = each(
    (CastingVote.in_favour, "Carried", "yes", used_for),
    (CastingVote.against, "Lost", "no", "The chair used the casting vote against the motion."),
    (CastingVote.unused, "Lost", "no", "The chair didn’t use the casting vote."),
  )

  tab = open_on(tied_meeting(answer: answer))
  expect stamps(tab) == [stamp] and tab.texts(css(".outcomes p")) == ["{three_each} {said}"]
  expect clauses(tab).is_empty() == (stamp == "Lost")

  had = if stamp == "Carried" { "3 and the chair’s casting vote" } else { "3" }
  for part in ["Motions", "Full record"] {
    tab.click(part)
    expect tab.texts(css(".findings .{mark}:nth-child(n + 3)")) == [
      "Tie. {said}",
      "Majority. It needed 4 in favour, being more than half of the votes for and against (6), and had {had}.",
    ]
  }

  expect tab.has_text(css(".rules"), "The chair has a casting vote.")
}

test "the extract says whose casting vote carried it, and under what, as does its copied text" {
  tab = open_on(tied_meeting(answer: :in_favour))
  paper = clauses(tab)
  expect paper[2..] == [
    "The resolution needed more than half of the votes for and against, and was tied with {three_each}",
    carried_by_ann,
  ]

  tab.click("Copy resolution 1")
  copied = tab.copied() else ""
  expect paper.all(it => copied.contains(it))
}

test "the answer of a chair who doesn't count isn't printed" {
  var meeting = tied_meeting(answer: :in_favour)
  meeting.motions[0].interests[ann] = "Ann is the buyer"
  meeting.motions[0].totals = Totals { in_favour: 2, against: 2, abstained: 1 }
  tab = open_on(meeting)
  said = "The chair didn’t count, so had no casting vote."
  expect tab.texts(css(".outcomes p")) == ["2 for, 2 against and 1 abstaining. {said}"]
  tab.click("Full record")
  expect tab.is_visible("Tie. {said}") and not tab.screen().contains(used_for)
}

test "a tie that's short of a rule for property says why the casting vote didn't carry it" {
  var meeting = tied_meeting(answer: :in_favour)
  meeting.constitution.property = PropertyRules { source: "clause 20", support: :over_half }
  meeting.motions[0].business = :property
  tab = open_on(meeting)
  expect stamps(tab) == ["Lost"]
  expect tab.texts(css(".outcomes p"))
    == ["{three_each} {used_for} That isn’t enough under the rules for property."]
  expect clauses(tab).is_empty()
  tab.click("Full record")
  expect tab.texts(css(".findings .no")) == [
    "Support for property. It needed 4 in favour, being more than half of the trustees in office (6), and had 3.",
  ]
}
