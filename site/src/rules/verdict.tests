import time { Date }
import ./any_meeting { likely_sketch, weeks_later }
import ./deed_meeting { outcomes_of }
import ./example { arthur, david, grace, hall_meeting, helen, joan, pm, ruth, samuel, thomas }
import ./field { Field }
import ./meeting { Break, MotionId, Totals, Trustee, TrusteeId }

const sale = MotionId(2)

// The doubts that one change brings to the sale of the hall.
fn sale_doubts(change: fn(edit Motion)) -> List<Doubt> {
  var meeting = hall_meeting()
  change(edit meeting.motions[1])
  judge(meeting, 1, weeks_later).motion_doubts
}

test "the example's motions end in every way" {
  expect outcomes_of(hall_meeting()) == [:carried, :carried, :lost, :in_doubt, :no_quorum]
}

test "a doubt about the meeting holds up every motion" {
  expect outcomes_of(Meeting { ..hall_meeting(), church: "" }).all(it => it == :in_doubt)
}

test "leaving in the minute of a vote is a doubt, which a minute either way settles" {
  var meeting = hall_meeting()
  expect judge(meeting, 3, weeks_later).motion_doubts == [
    Doubt(
      "Grace Adeyemi left in the very minute of the vote on “Instruct solicitors”. Which came first?",
      :trustee(grace, :left),
      other: :motion(MotionId(4), :voted_at),
    ),
  ]

  meeting.trustees[4].left = pm(8, 29)
  expect outcomes_of(meeting)[3] == :carried

  meeting.trustees[4].left = pm(8, 27)
  expect judge(meeting, 3, weeks_later).motion_doubts == [
    Doubt(
      "Grace Adeyemi has a vote entered, but had left at 8:27 pm.",
      :seat(MotionId(4), grace, :vote),
      other: :trustee(grace, :left),
      advice: :breach,
    ),
  ]
}

test "a vote from someone who doesn't count is queried, along with the reason" {
  expect sale_doubts(it => it.votes[arthur] = :against) == [
    Doubt(
      "Arthur Penrose has a vote entered, but had left office on 30 September 2026.",
      :seat(sale, arthur, :vote),
      other: :trustee(arthur, :term_end),
      advice: :breach,
    ),
  ]
  expect sale_doubts(it => it.votes[helen] = :abstained).map(it => it.other)
    == [Field.seat(sale, helen, :interest)]
  expect sale_doubts(it => it.votes[joan] = :in_favour).map(it => it.other)
    == [Field.trustee(joan, :attendance)]
}

test "votes that don't add up are queried" {
  expect sale_doubts(it => it.votes.retain((id, _) => id != ruth))
    == [Doubt("No vote is entered for Ruth Calloway.", :seat(sale, ruth, :vote))]
  expect sale_doubts(it => it.votes = Map()).map(it => it.text)
    == ["No vote is entered for Margaret Okafor or 5 others."]

  hands = each(5, 7)
  expect sale_doubts(it => (it.method, it.totals) = (:by_totals, Totals { in_favour: hands })) == [
    Doubt(
      "The votes add up to {hands}, but 6 eligible trustees were present.",
      :motion(sale, :in_favour),
    ),
  ]
}

test "a motion with no quorum needs no votes" {
  var meeting = hall_meeting()
  meeting.motions[4].votes = Map()
  expect outcomes_of(meeting)[4] == :no_quorum
}

test "a proposer and a seconder have to be two trustees who count" {
  expect sale_doubts(it => it.seconder = it.proposer).map(it => it.field)
    == [Field.motion(sale, :seconder)]
  expect sale_doubts(it => it.proposer = helen).map(it => it.text)
    == ["Helen Marsh proposed the motion, but had a personal interest, and had left the room."]
  expect sale_doubts(it => it.seconder = joan).map(it => it.text)
    == ["Joan Whitlock seconded the motion, but was absent, and sent apologies."]
  expect sale_doubts(it => (it.proposer, it.seconder) = (none, none)).is_empty()
}

test "a proposer or a seconder who is no longer listed is queried" {
  text = "The motion was proposed or seconded by someone who isn’t listed."
  expect sale_doubts(it => it.proposer = TrusteeId(10)) == [Doubt(text, :motion(sale, :proposer))]
  expect sale_doubts(it => it.seconder = TrusteeId(10)) == [Doubt(text, :motion(sale, :seconder))]
}

test "an interested trustee may stay in the room only if the rules allow it" {
  var meeting = hall_meeting()
  meeting.trustees[2].breaks = []
  expect judge(meeting, 1, weeks_later).motion_doubts.map(it => it.text)
    == ["Helen Marsh had a personal interest and stayed in the room, which the rules forbid."]

  meeting.constitution.requires_withdrawal = false
  verdict = judge(meeting, 1, weeks_later)
  expect verdict.outcome == :carried and verdict.count.eligible == 6
}

test "blank entries in a motion are queried" {
  expect sale_doubts(it => it.interests[helen] = " ").map(it => it.field)
    == [Field.seat(sale, helen, :interest)]
  expect sale_doubts(it => (it.title, it.wording, it.voted_at) = ("", "", none)).map(it => it.field)
    == [Field.motion(sale, :title), :motion(sale, :wording), :motion(sale, :voted_at)]
}

test "an interested trustee who came or went in the minute of the vote may not have withdrawn" {
  var meeting = hall_meeting()
  meeting.motions[1].voted_at = pm(7, 30)
  expect judge(meeting, 1, weeks_later).motion_doubts.map(it => it.field)
    == [Field.spell(helen, 0, :went_out)]
  meeting.motions[1].voted_at = pm(7, 56)
  expect judge(meeting, 1, weeks_later).motion_doubts.map(it => it.field)
    == [Field.spell(helen, 0, :came_back)]

  meeting.constitution.requires_withdrawal = false
  expect outcomes_of(meeting)[1] == :carried
}

test "a vote has to fall within the meeting" {
  var meeting = hall_meeting()
  meeting.motions[0].voted_at = 7 * 60 + 15
  expect judge(meeting, 0, weeks_later).motion_doubts.map(it => it.text)
    == ["The vote is at 7:15 am, before the meeting opens."]
}

test "votes by name raise no doubts once the totals are used in their place" {
  var meeting = hall_meeting()
  meeting.motions[0].votes[arthur] = :against
  expect outcomes_of(meeting)[0] == :carried
}

test "a vote is compared with the clock by its day, and then by its minute" {
  (day, minute, is_to_come) = each(
    (16, pm(11, 59), true),
    (17, pm(7, 14), true),
    (17, pm(7, 15), false),
    (18, pm(1, 0), false),
  )
  now = Now { day: Date { year: 2026, month: 11, day }, minute }
  expect judge(hall_meeting(), 0, now).motion_doubts.is_empty() != is_to_come
}

// Each of these hides whether someone counted, and raises a doubt of its own.
fn spoil(edit meeting: Meeting, place: Int, slip: Int) {
  morning = 7 * 60 + 30
  match slip {
    0 => meeting.trustees[place].enter_departure(:unread)
    1 => meeting.trustees[place].enter_arrival(:unread)
    2 => meeting.trustees[place].enter_term_end(:unread)
    3 => meeting.trustees[place].term_start = none
    4 => meeting.trustees[place].term_end = Date.parse("2018-01-01")
    5 => meeting.trustees[place].attendance = none
    6 => meeting.trustees[place].breaks.push(Break {})
    7 => meeting.trustees[place].left = meeting.motions[0].voted_at
    8 => meeting.trustees[place].left = morning
    9 => meeting.trustees.push(Trustee { ..meeting.trustees[place], id: TrusteeId(1) })
    10 => meeting.new_trustee = meeting.trustees.remove(place).name
    11 => (meeting.chair, meeting.trustees[place].attendance) =
      (meeting.trustees[place].id, :absent)
    12 => meeting.date = none
    13 => meeting.date = Date.parse("2062-11-17")
    14 => meeting.motions[0].voted_at = none
    else => meeting.motions[0].voted_at = morning
  }
}

fn states_the_number(meeting: Meeting, index: Size) -> Bool {
  judge(meeting, index, weeks_later).motion_doubts.any(it => it.text.contains("eligible trustee"))
}

test "totals that are right are never queried for a slip that hides who counted" {
  set_time_limit(2m)
  slip = each(0..16)
  var tried = 0
  for seed in 0..300 {
    var meeting = likely_sketch(seed).meeting()
    meeting.motions[0].method = :by_totals
    if outcomes_of(meeting)[0] == :in_doubt { continue }
    spoil(edit meeting, seed % 6, slip)
    expect not states_the_number(meeting, 0)
    tried += 1
  }

  expect tried >= 50
}

test "wrong totals are queried at once if the other doubts have no bearing on who counted" {
  var meeting = hall_meeting()
  (meeting.motions[1].method, meeting.motions[1].totals) = (:by_totals, Totals { in_favour: 7 })
  match each(0..4) {
    0 => meeting.place = ""
    1 => meeting.trustees[2].enter_departure(:unread)    // Helen has an interest.
    2 => meeting.trustees[7].enter_departure(:unread)    // Arthur is out of office.
    else => meeting.trustees[8].enter_term_end(:unread)  // Joan sent apologies.
  }

  expect states_the_number(meeting, 1)
}
