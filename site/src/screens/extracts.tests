import test_tabs { BrowserTab, css, open_tab }
import ../page_helpers { open_on }
import ../rules/any_meeting { likely_sketch }
import ../rules/deed_meeting { deed_meeting, deed_meeting_with, sent_on }
import ../rules/example { hall_meeting, helen, pm }
import ../rules/meeting { Meeting, Motion, Totals }
import ../rules/plain_model
import ../rules/small_meeting { bo, sale, sale_to_bo, small_meeting }

with test_tabs

fn titles(tab: BrowserTab) -> List<Text> { tab.texts(css(".paper h3")) }

fn reference(tab: BrowserTab) -> Text { tab.texts(css(".paper footer b"))[1] }

test "only the motions that were carried have extracts" {
  tab = open_tab("/")
  tab.click("Extracts")
  expect titles(tab)
    == ["Resolution 1: Accept the surveyor’s report", "Resolution 2: Sell the church hall"]
  expect tab.count(css(".withheld li")) == 3
}

test "the extract for the sale says who counted, who didn't and how they voted" {
  tab = open_tab("/")
  tab.click("Extracts")
  tab.type("Extracts to show and print", "Resolution 2")
  clauses = tab.texts(css(".paper li"))
  expect clauses == [
    "Under clause 14 of the Trust Deed of 1923, the meeting needed notice of 7 clear days. Under clause 22 of the Trust Deed of 1923, property business needed notice of 10 clear days. Joan Whitlock waived notice. Every other trustee in office was given notice on 3 November 2026, which left 13 clear days. The notice named this property business.",
    "Under clause 14 of the Trust Deed of 1923, the quorum is 4 trustees or more than half of those in office, whichever is greater. With 8 trustees in office, it was 5.",
    "Under clause 22 of the Trust Deed of 1923, the quorum for property business is at least two thirds of those in office. With 8 trustees in office, it was 6.",
    "At the vote, at 7:48 pm, 6 trustees were in office, in the room and free of any declared interest: Margaret Okafor, David Pryce, Thomas Bell, Grace Adeyemi, Samuel Ito and Ruth Calloway.",
    "The others were not counted, in the quorum or in the vote. Helen Marsh had a personal interest, and had left the room. The interest declared was: “Her brother is a director of the buyer”. Arthur Penrose had left office on 30 September 2026. Joan Whitlock was absent, and sent apologies.",
    "Proposed by Margaret Okafor and seconded by Thomas Bell.",
    "The resolution needed at least two thirds of the votes for and against, and was carried with 4 for, 1 against and 1 abstaining.",
    "Under clause 22 of the Trust Deed of 1923, as property business, it needed 4 in favour, being at least two thirds of the votes for and against (5), and had 4.",
    "Under clause 22 of the Trust Deed of 1923, as property business, it needed 4 in favour, being at least half of the trustees in office (8), and had 4.",
    "For: Margaret Okafor, David Pryce, Thomas Bell and Samuel Ito. Against: Grace Adeyemi. Abstained: Ruth Calloway.",
  ]
  expect tab.texts(css(".paper blockquote")) == [hall_meeting().motions[1].wording]
  expect tab.texts(css(".signature b")) == ["Margaret Okafor", "Miriam Lowe"]

  tab.click("Copy resolution 2")
  copied = tab.copied() else ""
  expect (clauses + tab.texts(css(".paper :is(h2, h3, blockquote, footer b)"))).all(
    it => copied.contains(it)
  )
}

test "a changed vote changes the reference, or withdraws the extract" {
  tab = open_tab("/")
  tab.click("Extracts")
  before = reference(tab)
  tab.click("Motions")
  tab.click("Open motion 2")
  tab.click("Ruth Calloway: Against")
  tab.click("See the extracts")
  expect reference(tab) != before

  tab.click("Motions")
  tab.click("Samuel Ito: Against")
  tab.click("Extracts")
  expect titles(tab) == ["Resolution 1: Accept the surveyor’s report"]
}

test "a chair with an interest isn't asked to sign for that motion" {
  tab = open_on(Meeting { ..hall_meeting(), chair: helen })
  tab.click("Extracts")
  expect tab.texts(css(".signature b")) == ["Helen Marsh", "Miriam Lowe", "Miriam Lowe"]
  expect tab.is_visible("A trustee who was counted (sign, and print your name)")
}

test "names that were entered before a switch to totals stay out of the extract" {
  var meeting = hall_meeting()
  meeting.motions[0].votes[helen] = :against
  tab = open_on(meeting)
  tab.click("Extracts")
  expect tab.count(css(".paper li"), showing: "Against:") == 1
}

test "a doubt about the meeting leaves nothing to print" {
  tab = open_on(Meeting { ..hall_meeting(), secretary: "" })
  tab.click("Extracts")
  expect titles(tab).is_empty() and tab.is_visible("0 extracts ready to sign")
  expect not tab.is_visible("Print")
}

test "a printout has the extracts and nothing else" {
  tab = open_tab("/")
  tab.click("Extracts")
  expect tab.is_visible("Print")
  tab.set_printing(true)
  expect tab.screen().trim() == "at /\n{tab.texts(css(".paper")).join("\n")}"
  expect titles(tab).size == 2 and not tab.screen().contains("Motion 4")
}

// test/sheets.py checks that this block is never split between sheets.
test "the block that's signed names its resolution, the church and the date" {
  tab = open_tab("/")
  tab.click("Extracts")
  held = "St Aldhelm’s Free Church, Marlbrook. Held on 17 November 2026 at The Vestry, Chapel Lane"
  expect tab.texts(css(".signing .subject > *")) == [
    "Resolution 1: Accept the surveyor’s report",
    held,
    "Resolution 2: Sell the church hall",
    held,
  ]
  expect tab.texts(css(".paper footer b")) == ["7260-9C40-5D1E", "899B-7207-14D5"]
}

test "the papers for generated meetings read as a plain model says" {
  set_time_limit(2m)
  var printed = 0
  for seed in 0..25 {
    sketch = likely_sketch(seed)
    carried = [0, 1, 2].filter(it => plain_model.outcome(sketch, sketch.items[it]) == :carried)
    items = carried.map(it => sketch.items[it])
    tab = open_on(sketch.meeting())
    tab.click("Extracts")
    expect titles(tab) == carried.map(it => "Resolution {it + 1}: Sell lot {it}")
    expect tab.texts(css(".paper blockquote")) == carried.map(it => "That lot {it} be sold.")
    expect tab.texts(css(".paper li")) == items.flat_map(it => plain_model.clauses(sketch, it))
    expect tab.texts(css(".signature b")) == items.flat_map(it => plain_model.signers(sketch, it))
    expect tab.count(css(".withheld li")) == 3 - carried.size
    printed += carried.size
    tab.close()
  }

  expect printed >= 10
}

test "a resolution whose wording can't be seen has no extract" {
  tab = open_tab("/")
  tab.click("Motions")
  tab.type("Exact wording", "\u{200b}")
  tab.click("Extracts")
  expect titles(tab) == ["Resolution 2: Sell the church hall"]
}

test "an interest is quoted without its outer spaces or its own full stop" {
  var meeting = Meeting { ..small_meeting(), motions: [sale_to_bo(1, pm(8, 0))] }
  meeting.motions[0].interests[bo] = " Bo is the buyer. "
  expect open_on(meeting, part: "Extracts").texts(css(".paper li"))[2]
    == "The others were not counted, in the quorum or in the vote. Bo had a personal interest, and stayed in the room. The interest declared was: “Bo is the buyer”."
}

test "a unanimous motion is lost if anyone abstains" {
  var meeting = small_meeting()
  in_favour = each(1, 5)
  meeting.motions[0].majority = :unanimous
  meeting.motions[0].totals = Totals { in_favour, abstained: 6 - in_favour }
  tab = open_on(meeting, part: "Extracts")
  expect titles(tab).is_empty() and tab.texts(css(".withheld .stamp")) == ["Lost"]
}

test "a unanimous motion needs no vote from a trustee who doesn't count" {
  var meeting = small_meeting()
  in_favour = each(5, 6)
  if in_favour == 5 { meeting.motions = [sale_to_bo(1, pm(8, 0))] }
  meeting.motions[0].majority = :unanimous
  expect open_on(meeting, part: "Extracts").is_visible(
    "The resolution needed all of the eligible trustees present, and was carried with {in_favour} for, 0 against and 0 abstaining."
  )
}

test "abstentions are still left out of the other majorities" {
  var meeting = small_meeting()
  meeting.motions[0].majority = :two_thirds
  meeting.motions[0].totals = Totals { in_favour: 2, against: 1, abstained: 3 }
  expect titles(open_on(meeting, part: "Extracts")) == ["Resolution 1: Sell the hall"]
}

const another = "Another person who was at the meeting and has no interest in this resolution"

fn signers(tab: BrowserTab) -> List<Text> { tab.texts(css(".signature div:first-child")) }

test "a secretary who signs as chair doesn't sign again" {
  var meeting = Meeting { ..small_meeting(), secretary: "ANN" }
  expect signers(open_on(meeting, part: "Extracts"))
    == ["Ann, Chair of the meeting", "{another} (sign, and print your name)"]

  meeting.trustees[0].left = pm(7, 30)
  meeting.motions[0].totals.in_favour = 5
  expect signers(open_on(meeting, part: "Extracts"))
    == ["A trustee who was counted (sign, and print your name)", "ANN, Secretary"]
}

test "a secretary doesn't certify her own sale, on paper or in the copied text" {
  motions: List<Motion> = [sale_to_bo(1, pm(8, 0)), sale(2, pm(8, 30))]
  tab = open_on(Meeting { ..small_meeting(), secretary: "Bo", motions }, part: "Extracts")
  expect tab.is_visible("No doubts")
  expect signers(tab) == [
    "Ann, Chair of the meeting", "{another} (sign, and print your name)",
    "Ann, Chair of the meeting", "Bo, Secretary",
  ]

  tab.click("Copy resolution 1")
  copied = tab.copied() else ""
  expect copied.contains("Name: ____________, {another}") and not copied.contains("Secretary")
  tab.click("Copy resolution 2")
  expect (tab.copied() else "").contains("Bo, Secretary")
}

test "a secretary whose initials are spaced another way doesn't sign twice, or for her own sale" {
  blank = "{another} (sign, and print your name)"
  var six = Meeting { ..small_meeting(), secretary: "A.B. Lee" }
  six.trustees[0].name = "A. B. Lee"
  expect signers(open_on(six, part: "Extracts")) == ["A. B. Lee, Chair of the meeting", blank]

  var hall = Meeting { ..hall_meeting(), secretary: "H.M. Marsh" }
  hall.trustees[2].name = "H. M. Marsh"
  chair = "Margaret Okafor, Chair of the meeting"
  expect signers(open_on(hall, part: "Extracts")) == [chair, "H.M. Marsh, Secretary", chair, blank]
}

fn clauses_of(tab: BrowserTab, number: Int) -> List<Text> {
  tab.texts(css("article:nth-of-type({number}) li"))
}

const seven_days = "Under rule 9, the meeting needed notice of 7 clear days."
const three_weeks = "Under clause 20, property business needed notice of 21 clear days."

test "an extract cites each rule that applied to it and how it was met, as does its copied text" {
  tab = open_on(deed_meeting(), part: "Extracts")
  given = "Every trustee in office was given notice on 26 October 2026, which left 21 clear days."
  expect clauses_of(tab, 1)[0] == "{seven_days} {given}"
  expect not tab.texts(css(".paper"))[0].contains("clause 20")
  expect clauses_of(tab, 2) == [
    "{seven_days} {three_weeks} {given} The notice named this property business.",
    "Under rule 9, the quorum is 3 trustees. With 9 trustees in office, it was 3.",
    "Under clause 20, the quorum for property business is at least two thirds of those in office. With 9 trustees in office, it was 6.",
    "At the vote, at 8:00 pm, 6 trustees were in office, in the room and free of any declared interest: Ann, Bo, Cy, Di, Ed and Flo.",
    "The others were not counted, in the quorum or in the vote. Gus was absent, and sent apologies. Hal was absent, and sent apologies. Ivy was absent, and sent apologies.",
    "The resolution needed more than half of the votes for and against, and was carried with 6 for, 0 against and 0 abstaining.",
    "Under clause 20, as property business, it needed 5 in favour, being at least three quarters of the votes for and against (6), and had 6.",
    "Under clause 20, as property business, it needed 5 in favour, being more than half of the trustees in office (9), and had 6.",
  ]

  certified = "We certify that this is a true extract, that the meeting was duly convened, and that the resolution was duly passed."
  expect tab.texts(css(".signing p")) == [certified, certified]
  for number in [1, 2] {
    tab.click("Copy resolution {number}")
    copied = tab.copied() else ""
    expect copied.contains(certified) and clauses_of(tab, number).all(it => copied.contains(it))
  }
}

test "it gives the latest date that was relied on, and who waived" {
  var meeting = deed_meeting()
  (meeting.trustees[6].notice, meeting.trustees[6].notice_date) = (:own_date, sent_on("2026-11-09"))
  expect clauses_of(open_on(meeting, part: "Extracts"), 1)[0]
    == "{seven_days} Every trustee in office was given notice on or before 9 November 2026, which left 7 clear days."

  meeting.trustees[6].notice = :waived
  waived = "Gus waived notice. Every other trustee in office was given notice on 26 October 2026"
  expect open_on(meeting, part: "Extracts").count(css(".paper li"), showing: waived) == 2
}

test "if everyone waived, it doesn't say that notice was given or that it named anything" {
  var meeting = deed_meeting()
  for edit trustee in meeting.trustees { trustee.notice = :waived }
  if each(true, false) {
    (meeting.notice_date, meeting.motions[1].was_named_in_notice) = (:blank, false)
  }

  waived = "Every trustee in office waived notice: Ann, Bo, Cy, Di, Ed, Flo, Gus, Hal and Ivy."
  expect open_on(meeting, part: "Extracts")
      .texts(css(".paper li"))
      .filter(it => it.contains("notice"))
    == ["{seven_days} {waived}", "{seven_days} {three_weeks} {waived}"]
}

test "only an extract whose notice was checked says duly convened" {
  papers = open_on(deed_meeting_with(it => it.constitution.notice = :blank), part: "Extracts")
    .texts(css(".paper"))
  expect papers.map(it => it.contains("duly convened")) == [false, true]
  expect papers.map(it => it.contains("notice")) == [false, true]
}
