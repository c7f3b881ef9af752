import ./any_meeting { weeks_later }
import ./constitution { PropertyRules }
import ./deed_meeting { deed_meeting, deed_meeting_with, outcomes_of, sent_on }
import ./doubt_groups { group_business_doubts }
import ./meeting { Notice }
import ./small_meeting { bo }
import ./verdict { Outcome, judge_all }

fn after(change: fn(edit Meeting)) -> List<Outcome> { outcomes_of(deed_meeting_with(change)) }

// Each business doubt, after the numbers of the motions that it holds up.
fn listed_doubts(meeting: Meeting) -> List<Text> {
  group_business_doubts(meeting, judge_all(meeting, weeks_later)).flat_map(
    group => group.doubts.map(doubt => "{group.held_up.map(it => "{it} ").join("")}{doubt.text}")
  )
}

test "clear days leave out the day of the notice and the day of the meeting" {
  expect after(_ => {}) == [:carried, :carried]
  expect after(it => it.notice_date = sent_on("2026-10-27")) == [:carried, :in_doubt]
  expect after(it => it.notice_date = sent_on("2026-11-09")) == [:carried, :in_doubt]
  late = sent_on(each("2026-11-10", "2026-11-17", "2026-11-18", "9999-12-31"))
  expect after(it => it.notice_date = late) == [:in_doubt, :in_doubt]
}

test "a leap day is a clear day" {
  (year, outcome) = each((2024, Outcome.carried), (2025, Outcome.in_doubt))
  expect after(it => (it.notice_date, it.date) = (sent_on("{year}-02-22"), Date.of(year, 3, 1)))[0]
    == outcome
}

test "a short notice gives the days needed and the days given" {
  expect listed_doubts(deed_meeting_with(it => it.notice_date = sent_on("2026-10-27")))
    == ["2 The notice on 27 October 2026 was short: 21 clear days were needed and 20 given."]
  expect listed_doubts(deed_meeting_with(it => it.notice_date = sent_on("2026-11-18"))) == [
    "1 The notice on 18 November 2026 came after the meeting: 7 clear days were needed and 0 given.",
    "2 The notice on 18 November 2026 came after the meeting: 21 clear days were needed and 0 given.",
  ]
}

test "everyone in office is owed notice, whether present, absent, interested or new" {
  var meeting = deed_meeting()
  meeting.motions[1].interests[bo] = "Bo is the buyer"
  meeting.motions[1].totals.in_favour = 5
  meeting.trustees[8] = Trustee {
    ..meeting.trustees[8],
    term_start: meeting.date,
    notice: :own_date,
    notice_date: meeting.notice_date,
  }

  (place, name) = each((0, "Ann"), (1, "Bo"), (6, "Gus"), (8, "Ivy"))
  meeting.trustees[place].notice = :not_given
  expect outcomes_of(meeting) == [:in_doubt, :in_doubt]
  expect listed_doubts(meeting) == ["1 2 {name} was given no notice."]
}

test "nobody else is" {
  var meeting = deed_meeting()
  (meeting.trustees[6].notice, meeting.trustees[6].term_end) = (:not_given, Date.of(2026, 11, 16))
  expect outcomes_of(meeting) == [:carried, :carried] and listed_doubts(meeting).is_empty()
}

test "a trustee's own date takes the common date's place, and a waiver excuses it" {
  var meeting = deed_meeting()
  (meeting.trustees[6].notice, meeting.trustees[6].notice_date) = (:own_date, sent_on("2026-11-09"))
  expect outcomes_of(meeting) == [:carried, :in_doubt]
  expect listed_doubts(meeting)
    == ["2 The notice to Gus on 9 November 2026 was short: 21 clear days were needed and 7 given."]

  meeting.trustees[6].notice = :waived
  expect outcomes_of(meeting) == [:carried, :carried]
}

const new_flo =
  "Flo’s term began after the common date, so they may never have been sent the notice."

test "a trustee whose term began after the common date can't rely on it" {
  var meeting = deed_meeting_with(it => it.trustees[5].term_start = Date.of(2026, 10, 26))
  meeting.motions.truncate(1)
  expect outcomes_of(meeting) == [:carried]

  meeting.trustees[5].term_start = Date.of(2026, 10, 27)
  expect outcomes_of(meeting) == [:in_doubt] and listed_doubts(meeting) == ["1 {new_flo}"]

  (meeting.trustees[5].notice, meeting.trustees[5].notice_date) = each(
    (Notice.waived, sent_on("2026-11-16")),
    (Notice.own_date, sent_on("2026-10-26")),
    (Notice.own_date, sent_on("2026-11-09")),
  )
  expect outcomes_of(meeting) == [:carried] and listed_doubts(meeting).is_empty()
}

test "that holds up only the motions that need notice, and only if they're in office" {
  var meeting = deed_meeting_with(it => it.trustees[5].term_start = it.date)
  expect listed_doubts(meeting) == ["1 2 {new_flo}"]
  meeting.constitution.notice = :blank
  expect listed_doubts(meeting) == ["2 {new_flo}"]
  meeting.constitution.property.notice = :blank
  expect outcomes_of(meeting) == [:carried, :carried] and listed_doubts(meeting).is_empty()

  expect after(it => it.trustees[8].term_start = Date.of(2026, 11, 18)) == [:carried, :carried]
}

test "a common date that nobody can rely on isn't measured" {
  var meeting = deed_meeting_with(it => it.notice_date = sent_on("2026-11-15"))
  for edit trustee in meeting.trustees { trustee.notice = :waived }
  (meeting.trustees[5].notice, meeting.trustees[5].term_start) = (:common, meeting.date)
  expect listed_doubts(meeting) == ["1 2 {new_flo}"]
}

test "business that wasn't named needs everyone's waiver, and then no date is needed" {
  var meeting = deed_meeting_with(it => it.motions[1].was_named_in_notice = false)
  for place in 0..9 {
    expect outcomes_of(meeting) == [:carried, :in_doubt]
    meeting.trustees[place].notice = :waived
  }

  meeting.notice_date = :blank
  expect outcomes_of(meeting) == [:carried, :carried] and listed_doubts(meeting).is_empty()

  meeting.trustees[8].notice = :common
  expect listed_doubts(meeting) == ["1 2 No notice is recorded, as its date is blank."]
}

test "property business needs the longer period, and naming if there's either" {
  expect after(
    it => (it.constitution.notice, it.constitution.property.notice) = (:given(22), :given(1))
  ) == [:in_doubt, :in_doubt]

  var meeting = deed_meeting_with(it => it.motions[1].was_named_in_notice = false)
  match each(0..3) {
    0 => meeting.constitution.notice = :blank
    1 => meeting.constitution.property.notice = :blank
    else => meeting.constitution.property = PropertyRules {}
  }

  expect outcomes_of(meeting) == [:carried, :in_doubt]
  (meeting.constitution.notice, meeting.constitution.property.notice) = (:blank, :blank)
  (meeting.notice_date, meeting.trustees[6].notice) = (:unread, :not_given)
  expect outcomes_of(meeting) == [:carried, :carried] and listed_doubts(meeting).is_empty()
}

test "an unread date that nobody relies on is a doubt, but holds up nothing" {
  var meeting = deed_meeting_with(it => it.notice_date = :unread)
  for edit trustee in meeting.trustees { trustee.notice = :waived }
  meeting.trustees[6] = Trustee {
    ..meeting.trustees[6],
    term_end: Date.of(2026, 11, 16),
    notice: :own_date,
    notice_date: :unread,
  }

  expect outcomes_of(meeting) == [:carried, :carried]
  expect listed_doubts(meeting)
    == ["The date of notice couldn’t be read.", "The date of notice to Gus couldn’t be read."]
}

test "a fault that will hold up every motion is shown before there are any" {
  expect listed_doubts(Meeting { ..deed_meeting(), motions: [], notice_date: :blank })
    == ["No notice is recorded, as its date is blank."]
}

test "no doubt about notice hides a wrong sum" {
  var meeting = deed_meeting()
  for edit motion in meeting.motions { motion.totals.in_favour = 5 }
  match each(0..5) {
    0 => meeting.notice_date = sent_on("2026-11-10")
    1 => meeting.trustees[1].notice = :not_given
    2 => (meeting.trustees[1].notice, meeting.trustees[1].notice_date) = (:own_date, :unread)
    3 => meeting.constitution.notice = :unread
    else => meeting.motions[1].was_named_in_notice = false
  }

  for verdict in judge_all(meeting, weeks_later) {
    expect verdict.motion_doubts.any(
      it => it.text == "The votes add up to 5, but 6 eligible trustees were present."
    )
  }
}
