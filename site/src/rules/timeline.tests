import ./meeting { Attendance, Break, Limit, Motion, MotionId, TrusteeId }
import ./seats { seat_of }

// Seventy minutes and three votes make ten columns, so a minute is 1% and a vote is 10%.
const scale = Scale { start: 0, end: 70, votes: [10, 30, 30] }

fn drawn(trustee: Trustee) -> List<Text> {
  scale.stretches(trustee).map(((from, to)) => "{from.to_fixed(0)}-{to.to_fixed(0)}")
}

test "votes in the same minute get a column each" {
  expect [0, 1, 2].map(rank => scale.column(rank).to_fixed(0)) == ["15", "45", "55"]
}

test "a stay is cut by its breaks, even if they overlap or are out of order" {
  trustee = Trustee { id: TrusteeId(1), attendance: :present }
  expect drawn(trustee) == ["0-100"]
  expect drawn(Trustee { ..trustee, arrived: 9, left: 31 }) == ["9-61"]
  expect drawn(Trustee { ..trustee, left: 10 }) == ["0-15"]
  expect drawn(Trustee { ..trustee, attendance: :absent }).is_empty()

  breaks = [
    Break { went_out: 45, came_back: 50 },
    Break { went_out: 40, came_back: 60 },
    Break { went_out: 1, came_back: 2 },
  ]
  expect drawn(Trustee { ..trustee, breaks }) == ["0-1", "2-70", "90-100"]
}

expect scale_of(Meeting { opened: 600 }) is none

type Tick = Int where 1 <= it <= 9
type Spells = List<(Tick?, Tick?)> where it.size <= 2

test "a trustee is drawn in the room just when a vote would find them there" (
  attendance: Attendance?,
  arrived: Tick?,
  left: Tick?,
  spells: Spells,
  unread: Limit?,
) {
  trustee = Trustee {
    id: TrusteeId(1),
    attendance: each(attendance, :present),
    arrived,
    left,
    breaks: spells.map(((went_out, came_back)) => Break { went_out, came_back }),
    unread: Set.of([unread].filter_map(it => it)),
  }

  for minute in 1..=9 {
    at = scale.position(minute)
    seat = seat_of(Meeting {}, Motion { id: MotionId(1), voted_at: minute }, trustee)
    expect scale.stretches(trustee).any(((from, to)) => from < at < to)
      == (seat.presence == :in_the_room)
  }
}
