import test_tabs { BrowserTab, css, open_tab, role }
import ../navigation { Part }
import ../page_helpers { doubt_list, doubt_texts, open_copy, open_on, saved_copy, stamps }
import ../rules/constitution { PropertyRules }
import ../rules/meeting { CastingVote, Meeting, Totals }
import ../rules/small_meeting { ann, tied_meeting }

with test_tabs

const tick = "The chair has a casting vote"
const question = "How the chair used the casting vote"
const three_each = "3 for, 3 against and 0 abstaining."
const used_for = "The chair used the casting vote for the motion."
const carried_by_ann = "Under rule 9, the chair has a casting vote. Ann was in the chair, and Ann’s casting vote carried the resolution."

fn clauses(tab: BrowserTab) -> List<Text> {
  tab.click("Extracts")
  tab.texts(css(".paper li"))
}

test "the overview, the workings and the full record give the answer" {
  (answer, stamp, mark, said) = each(
    (CastingVote.in_favour, "Carried", "yes", used_for),
    (CastingVote.against, "Lost", "no", "The chair used the casting vote against the motion."),
    (CastingVote.unused, "Lost", "no", "The chair didn’t use the casting vote."),
  )

  tab = open_on(tied_meeting(answer: answer))
  expect stamps(tab) == [stamp] and tab.texts(css(".outcomes p")) == ["{three_each} {said}"]
  expect clauses(tab).is_empty() == (stamp == "Lost")

  had = if stamp == "Carried" { "3 and the chair’s casting vote" } else { "3" }
  for part in ["Motions", "Full record"] {
    tab.click(part)
    expect tab.texts(css(".findings .{mark}:nth-child(n + 3)")) == [
      "Tie. {said}",
      "Majority. It needed 4 in favour, being more than half of the votes for and against (6), and had {had}.",
    ]
  }

  expect tab.has_text(css(".rules"), "The chair has a casting vote.")
}

test "the extract says whose casting vote carried it, and under what, as does its copied text" {
  tab = open_on(tied_meeting(answer: :in_favour))
  paper = clauses(tab)
  expect paper[2..] == [
    "The resolution needed more than half of the votes for and against, and was tied with {three_each}",
    carried_by_ann,
  ]

  tab.click("Copy resolution 1")
  copied = tab.copied() else ""
  expect paper.all(it => copied.contains(it))
}

test "the answer of a chair who doesn't count isn't asked for or printed" {
  var meeting = tied_meeting(answer: :in_favour)
  meeting.motions[0].interests[ann] = "Ann is the buyer"
  meeting.motions[0].totals = Totals { in_favour: 2, against: 2, abstained: 1 }
  tab = open_on(meeting)
  said = "The chair didn’t count, so had no casting vote."
  expect tab.texts(css(".outcomes p")) == ["2 for, 2 against and 1 abstaining. {said}"]
  tab.click("Full record")
  expect tab.is_visible("Tie. {said}") and not tab.screen().contains(used_for)
  expect not is_asked(tab)
}

test "a tie that's short of a rule for property says why the casting vote didn't carry it" {
  var meeting = tied_meeting(answer: :in_favour)
  meeting.constitution.property = PropertyRules { source: "clause 20", support: :over_half }
  meeting.motions[0].business = :property
  tab = open_on(meeting)
  expect stamps(tab) == ["Lost"]
  expect tab.texts(css(".outcomes p"))
    == ["{three_each} {used_for} That isn’t enough under the rules for property."]
  expect clauses(tab).is_empty()
  tab.click("Full record")
  expect tab.texts(css(".findings .no")) == [
    "Support for property. It needed 4 in favour, being more than half of the trustees in office (6), and had 3.",
  ]
}

fn is_asked(tab: BrowserTab) -> Bool {
  tab.click(role(:tab, "Motions"))
  tab.is_visible(role(:field, question))
}

test "with the tick, a tie is in doubt and links to the question, until that's answered" {
  var meeting = tied_meeting()
  meeting.constitution.has_casting_vote = false
  tab = open_on(meeting)
  expect stamps(tab) == ["Lost"] and not is_asked(tab)

  tab.click("Meeting & rules")
  tab.click(tick)
  expect stamps(tab) == ["In doubt"]
  expect doubt_list(tab)
    == ["Motion 1: Sell the hall", "The vote was tied. How did the chair use the casting vote?"]
  tab.click("Go to {question}")
  expect tab.is_focused(css("#motion-1-casting_vote.doubted"))

  for (answer, stamp) in [
    ("For", "Carried"), ("Against", "Lost"), ("Not at all", "Lost"), ("Not answered", "In doubt"),
  ] {
    expect is_asked(tab)
    tab.type(role(:field, question), answer)
    expect stamps(tab) == [stamp]
  }
}

// These are typed in the motion's form, or in the rules.
fn enter(tab: BrowserTab, entries: [(Str, Str)]) {
  for (label, text) in entries {
    is_a_rule = label == tick or label == "Fewest who may decide"
    tab.click(role(:tab, if is_a_rule { "Meeting & rules" } else { "Motions" }))
    if label == tick { tab.click(tick) } else { tab.type(role(:field, label), text) }
    tab.click(css("h1"))
  }
}

test "an answer that no longer applies isn't read or printed, but comes back with the tie" {
  tab = open_on(tied_meeting(answer: :in_favour))
  tie: List<(Str, Str)> = [("Votes for", "3"), ("Votes against", "3"), ("Abstentions", "0")]
  (stamp, change, undoing): (Str, List<(Str, Str)>, List<(Str, Str)>) = match each(0..6) {
    0 => ("Lost", [("Votes for", "2"), ("Votes against", "4")], tie)
    1 => ("Lost", [("Votes for", "0"), ("Votes against", "0"), ("Abstentions", "6")], tie)
    2 => ("Lost", [("Majority needed", "Two thirds")], [("Majority needed", "More than half")])
    3 => ("Lost", [(tick, "")], [(tick, "")])
    4 => ("No quorum", [("Fewest who may decide", "7")], [("Fewest who may decide", "3")])
    else => ("Carried", [("Votes for", "4"), ("Votes against", "2")], tie)
  }

  enter(tab, change)
  expect stamps(tab) == [stamp] and not is_asked(tab)
  for part in ["Overview", "Motions", "Extracts", "Full record"] {
    tab.click(role(:tab, part))
    expect not tab.screen().replace("{tick}.", "").contains("casting")
  }

  enter(tab, undoing)
  expect stamps(tab) == ["Carried"] and clauses(tab).has(carried_by_ann)
}

test "a tie with no chair links to that choice, and then asks" {
  tab = open_on(Meeting { ..tied_meeting(), chair: none })
  expect stamps(tab) == ["In doubt"] and not is_asked(tab)
  expect doubt_list(tab)[1]
    == "The vote on “Sell the hall” was tied, but no chair is chosen to have the casting vote."
  tab.click("Go to In the chair")
  expect tab.is_focused(css("#meeting-chair.doubted"))
  tab.type(role(:field, "In the chair"), "Bo")
  expect is_asked(tab)
  tab.type(role(:field, question), "For")
  expect clauses(tab).has(carried_by_ann.replace("Ann", "Bo"))
}

test "the tick and the answer survive a reload and a copy, and the next meeting has the tick" {
  tab = open_on(tied_meeting())
  tab.click("Go to {question}")
  tab.type(role(:field, question), "For")
  tab.reload()
  expect clauses(tab).has(carried_by_ann)

  lawyer = open_tab("/", browser: "lawyer")
  open_copy(lawyer, saved_copy(tab))
  expect clauses(lawyer).has(carried_by_ann)

  tab.click("Meetings")
  tab.click("Next meeting of these trustees")
  tab.click(role(:tab, "Meeting & rules"))
  expect tab.value(role(:field, "Date")) == "" and tab.is_checked(tick)
}

test "the example and a new record have no tick" {
  tab = open_tab("/")
  expect stamps(tab)[2] == "Lost"
  tab.click("Meeting & rules")
  expect not tab.is_checked(tick)
  tab.click("Start your own record")
  expect not tab.is_checked(tick)
}

test "nothing speaks of a tie until the votes add up, and an answer is kept meanwhile" {
  answer: CastingVote? = each(none, CastingVote.in_favour)
  var meeting = tied_meeting(answer: answer)
  meeting.motions[0].totals = Totals { in_favour: 2, against: 2 }
  tab = open_on(meeting)
  expect doubt_texts(tab) == ["The votes add up to 4, but 6 eligible trustees were present."]
  for part in Part.all {
    tab.click(role(:tab, part.label))
    words = tab.screen().replace(tick, "").lower_ascii().replace(".", " ")
    expect not words.words().list().any(it => it is "tie" | "tied" | "casting")
  }

  enter(tab, [("Abstentions", "2")])
  expect is_asked(tab) and stamps(tab) == [if answer is none { "In doubt" } else { "Carried" }]
}
