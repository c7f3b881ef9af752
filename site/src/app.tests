import test_tabs { BoundingBox, BrowserTab, css, open_tab, role }
import ./page_helpers { box_ids, doubt_texts, open_on }
import ./rules/deed_meeting { sent_on }
import ./rules/example { hall_meeting, pm }
import ./rules/meeting { Meeting, Motion, MotionId, Totals, Trustee, TrusteeId }

with test_tabs

fn fill(tab: BrowserTab, entries: [(Str, Str)]) {
  for (label, text) in entries { tab.type(role(:field, label), text) }
}

// This is the worked example in README.md, so change them together.
test "a secretary goes from a blank record to an extract" {
  set_time_limit(2m)
  tab = open_tab("/")
  tab.click("Start your own record")
  fill(tab, [
    ("Church", "Zion Chapel"),
    ("Place", "the schoolroom"),
    ("Date", "2026-01-05"),
    ("Opened at", "10:00"),
    ("Closed at", "12:30"),
    ("Secretary", "Eve Lamb"),
    ("Where the rules are written", "rule 9"),
    ("Fewest who may decide", "2"),
  ])

  tab.click("Next: Trustees")
  for name in ["Ann", "Ben", "Cy"] {
    tab.type("Add a trustee", name)
    tab.press("enter")
    tab.type("{name}: first day in office", "2025-01-01")
  }

  tab.click("Next: Notice")
  tab.click("Next: Attendance")
  tab.click("Mark the rest present")
  tab.click("Next: Motions")
  tab.click("Add a motion")
  fill(tab, [
    ("Title", "Sell the hall"), ("Exact wording", "That it be sold."),
    ("Time of the vote", "12:05"),
  ])
  tab.click("Cy has an interest")
  tab.type("Cy: interest", "He is the buyer")
  expect doubt_texts(tab) == ["No vote is entered for Ann or 1 other."]
  tab.click("The rest voted for")
  expect tab.is_visible("No doubts")
  tab.click("Next: Extracts")

  expect tab.texts(css(".paper li")) == [
    "Under rule 9, the quorum is 2 trustees. With 3 trustees in office, it was 2.",
    "At the vote, at 12:05 pm, 2 trustees were in office, in the room and free of any declared interest: Ann and Ben.",
    "The others were not counted, in the quorum or in the vote. Cy had a personal interest, and stayed in the room. The interest declared was: “He is the buyer”.",
    "The resolution needed more than half of the votes for and against, and was carried with 2 for, 0 against and 0 abstaining.",
    "For: Ann and Ben.",
  ]

  // The reference is a digest of all the rest of the text.
  tab.click("Copy resolution 1")
  expect (tab.copied() else "").ends_with("\nReference 0138-A6B9-0C74\n")
}

test "every part fits a phone, whether it's full or empty" {
  set_time_limit(2m)
  tab = open_on(each(hall_meeting(), Meeting {}))
  tab.resize(360, 740)
  for part in Part.all {
    tab.click(role(:tab, part.label))
    expect not tab.overflows_horizontally(css("html"))
  }
}

test "nothing that's clicked or typed breaks the page" {
  set_time_limit(3m)
  tab = open_tab("/")
  tab.click(role(:tab, each("Meeting & rules", "Trustees", "Attendance", "Motions")))
  tab.run_random_steps(60)
}

// Forty trustees, of whom one more has gone home at each of thirty votes, two minutes apart.
fn large_meeting() -> Meeting {
  var meeting = hall_meeting()
  (first_trustee, first_motion) = (meeting.trustees[0], meeting.motions[0])
  meeting.trustees = List.filled_by(40, at => Trustee {
    ..first_trustee,
    id: TrusteeId(at + 1),
    name: "Trustee Number {at + 1}",
    left: pm(8, 19) - 2 * at,
  })

  meeting.motions = List.filled_by(30, at => Motion {
    ..first_motion,
    id: MotionId(at + 1),
    voted_at: pm(7, 2) + 2 * at,
    totals: Totals { in_favour: 39 - at },
  })

  meeting
}

test "a large meeting loses its quorum at the right vote, and lists every trustee" {
  set_time_limit(2m)
  tab = open_on(large_meeting())
  expect tab.texts(css(".score")) == ["19 of 30 motions carried"]
  tab.click("Trustees")
  expect tab.count(css(".roll .badge")) == 40
}

test "in a large meeting, each trustee's short notice is listed once for each period" {
  set_time_limit(2m)
  var meeting = large_meeting()
  for edit trustee in meeting.trustees {
    (trustee.notice, trustee.notice_date) = (:own_date, sent_on("2026-11-16"))
  }

  for at in 0..30 by 2 {
    (meeting.motions[at].business, meeting.motions[at].was_named_in_notice) = (:property, true)
  }

  tab = open_on(meeting)
  expect tab.texts(css(".score")) == ["0 of 30 motions carried"]
  expect tab.texts(css(".pending")) == ["80"] and tab.count(css(".doubts h3")) == 2
}

test "in a large meeting, the chair settles each tie until she has gone home" {
  set_time_limit(2m)
  var meeting = large_meeting()
  (meeting.constitution.has_casting_vote, meeting.chair) = (true, TrusteeId(30))
  for at, edit motion in meeting.motions {
    counted = 39 - at
    motion.totals = Totals { in_favour: counted / 2, against: counted / 2, abstained: counted % 2 }
    motion.casting_vote = :in_favour
  }

  // She leaves at 7:21 pm, after the tenth vote.
  tab = open_on(meeting)
  expect tab.texts(css(".score")) == ["10 of 30 motions carried"] and tab.is_visible("No doubts")
  tab.click("Extracts")
  expect tab.count(css(".paper li"), showing: "Trustee Number 30’s casting vote carried") == 10
}

test "whatever is typed in a text box is still there after a reload" {
  set_time_limit(2m)
  var meeting = hall_meeting()
  meeting.motions[0].interests[meeting.trustees[0].id] = "Owns shares"
  tab = open_on(meeting)
  var tried = 0
  for part in Part.all {
    tab.click(role(:tab, part.label))
    ids = box_ids(tab, "input:not([type]), textarea")
    for index, id in ids { tab.type(css("#{id}"), "{100 + index}") }
    tab.click(css("h1"))
    tab.reload()
    tab.click(role(:tab, part.label))
    for index, id in ids {
      expect (id, tab.value(css("#{id}"))) == (id, "{100 + index}")
    }

    tried += ids.size
  }

  expect tried >= 20
}

fn is_within(inner: BoundingBox, outer: BoundingBox) -> Bool {
  outer.x <= inner.x
    and inner.x + inner.width <= outer.x + outer.width
    and outer.y <= inner.y
    and inner.y + inner.height <= outer.y + outer.height
}

test "the count of the example's doubt is on the Attendance tab" {
  tab = open_tab("/")
  expect is_within(tab.bounding_box(css(".pending")), tab.bounding_box(role(:tab, "Attendance")))
}

test "a count of any size is within its own tab, and moves no tab, at any width" {
  set_time_limit(2m)
  var meeting = large_meeting()
  meeting.place = ""
  for edit trustee in meeting.trustees { (trustee.term_start, trustee.attendance) = (none, none) }
  meeting.motions = List.filled_by(34, at => Motion { id: MotionId(at + 1) })

  (width, boxes) = (each(360, 768, 1280), css("[role=tab]"))
  calm = open_on(Meeting { ..hall_meeting(), motions: [] })
  calm.resize(width, 800)
  places = calm.bounding_boxes(boxes).map(it => it.x.round())
  calm.close()

  tab = open_on(meeting)
  tab.resize(width, 800)
  expect tab.texts(css(".pending")) == ["1", "40", "40", "136"]
  tabs_now = tab.bounding_boxes(boxes)
  expect tabs_now.map(it => it.x.round()) == places
  doubted = [Part.details, :trustees, :attendance, :motions]
  for index, count in tab.bounding_boxes(css(".pending")) {
    expect is_within(count, tabs_now[Int(doubted[index])])
  }
}
