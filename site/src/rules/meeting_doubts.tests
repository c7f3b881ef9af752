import ./example { arthur, david, hall_meeting, helen, joan, pm, thomas }
import ./meeting { Break }

const today = Date { year: 2026, month: 11, day: 17 }

// The doubts that one slip brings to the example, which otherwise has none of this kind.
fn after(slip: fn(edit Meeting)) -> List<(Text, Field)> {
  var meeting = hall_meeting()
  slip(edit meeting)
  meeting_doubts(meeting, today).map(doubt => (doubt.text, doubt.field))
}

expect after(_ => {}).is_empty()

test "a blank record asks for each thing that it needs" {
  expect meeting_doubts(Meeting {}, today).map(doubt => doubt.field) == [
    :meeting(:church), :meeting(:place), :meeting(:date), :meeting(:opened), :meeting(:closed),
    :meeting(:secretary), :meeting(:source), :meeting(:minimum), :meeting(:new_trustee),
  ]
}

test "slips in the meeting's details" {
  expect after(it => it.date = today.plus_days(1))
    == [("The meeting is dated 18 November 2026, which hasn’t come yet.", :meeting(:date))]
  expect after(it => it.closed = 9 * 60)
    == [("The meeting closes before it opens.", :meeting(:closed))]
  expect after(it => it.chair = joan)
    == [("Joan Whitlock is in the chair, but is marked as away.", :meeting(:chair))]
  expect after(it => it.constitution.minimum = 0)
    == [("The quorum needs a number, of at least 1.", :meeting(:minimum))]
}

test "slips in the register" {
  expect after(it => it.trustees[1].name = "\u{a0}")
    == [("A trustee has no name.", :trustee(david, :name))]
  expect after(it => it.trustees[1].name = " margaret  OKAFOR")
    == [("margaret  OKAFOR is listed twice.", :trustee(david, :name))]
  expect after(it => it.trustees[1].term_start = none)
    == [("David Pryce’s term has no start.", :trustee(david, :term_start))]
  expect after(it => it.trustees[1].term_start = Date.parse("0026-12-01"))
    == [("David Pryce’s term starts in the year 26.", :trustee(david, :term_start))]
  expect after(it => it.trustees[3].term_start = Date.parse("2052-04-01")) == [
    (
      "Thomas Bell’s term starts on 1 April 2052, more than 365 days after the meeting.",
      :trustee(thomas, :term_start),
    ),
  ]
  expect after(it => it.trustees[1].term_end = Date.parse("2019-08-31"))
    == [("David Pryce’s term ends before it starts.", :trustee(david, :term_end))]
}

test "the 365 days are days, and not a year, when they take in 29 February" {
  (start, is_doubted) = each(("2024-11-16", false), ("2024-11-17", true))
  trustee = Trustee { id: david, term_start: Date.parse(start) }
  expect (term_doubt(Date.parse("2023-11-17"), trustee) is not none) == is_doubted
}

test "attendance is needed for everyone but those out of office" {
  expect after(it => it.trustees[1].attendance = none)
    == [("David Pryce isn’t marked as present or away.", :trustee(david, :attendance))]
  expect after(it => it.trustees[7].attendance = none).is_empty()
}

test "slips in arriving and leaving" {
  expect after(it => it.trustees[3].arrived = 7 * 60 + 24)
    == [("Thomas Bell arrives at 7:24 am, before the meeting opens.", :trustee(thomas, :arrived))]
  expect after(it => it.trustees[3].left = pm(9, 1))
    == [("Thomas Bell leaves at 9:01 pm, after the meeting closes.", :trustee(thomas, :left))]
  expect after(it => it.trustees[3].left = pm(7, 23))
    == [("Thomas Bell leaves before arriving.", :trustee(thomas, :left))]
  expect after(it => it.trustees[3].left = pm(9, 0)).is_empty()
}

test "slips in stepping out" {
  (out, back) = (Field.spell(helen, 0, :went_out), Field.spell(helen, 0, :came_back))
  expect after(it => it.trustees[2].breaks[0].went_out = none)
    == [("Helen Marsh steps out, but no time is given.", out)]
  expect after(it => it.trustees[2].breaks[0].came_back = none)
    == [("Helen Marsh steps out, but has no time of return.", back)]
  expect after(it => it.trustees[2].breaks[0].came_back = pm(7, 29))
    == [("Helen Marsh comes back before stepping out.", back)]
  expect after(it => it.trustees[2].arrived = pm(7, 31))
    == [("Helen Marsh steps out before arriving.", out)]
  expect after(it => it.trustees[2].left = pm(7, 55))
    == [("Helen Marsh comes back after leaving for good.", back)]
  expect after(it => it.trustees[2].breaks[0].went_out = 450)
    == [("Helen Marsh steps out at 7:30 am, before the meeting opens.", out)]
}

test "someone can't step out while they're already out of the room" {
  again = Break { went_out: pm(7, 40), came_back: pm(8, 45) }
  expect after(it => it.trustees[2].breaks.push(again))
    == [("Helen Marsh has two breaks that overlap.", :spell(helen, 1, :went_out))]

  adjoining = each((pm(7, 56), pm(8, 0)), (pm(7, 20), pm(7, 30)))
  expect after(it => it.trustees[2].breaks.push(Break {
    went_out: adjoining.0,
    came_back: adjoining.1,
  })).is_empty()
}
