// A meeting with nothing wrong in it, for a test to change one thing in. Six trustees are there
// throughout, and they all vote for its one motion.
import time { Date }
import ./constitution { Constitution }
import ./example { pm }
import ./meeting { CastingVote, Meeting, Motion, MotionId, Totals, Trustee, TrusteeId }
import ./when { Minute }

pub const ann = TrusteeId(1)
pub const bo = TrusteeId(2)

pub fn small_meeting() -> Meeting {
  names = ["Ann", "Bo", "Cy", "Di", "Ed", "Flo"]
  Meeting {
    church: "Zion Chapel",
    place: "the schoolroom",
    date: Date { year: 2026, month: 11, day: 17 },
    opened: pm(7, 0),
    closed: pm(9, 0),
    chair: ann,
    secretary: "Eve",
    constitution: Constitution { source: "rule 9", minimum: 3 },
    trustees: List.filled_by(names.size, at => Trustee {
      id: TrusteeId(at + 1),
      name: names[at],
      term_start: Date { year: 2020, month: 1, day: 1 },
      attendance: :present,
    }),
    motions: [sale(1, pm(8, 0))],
  }
}

pub fn sale(number: Int, voted_at: Minute) -> Motion {
  Motion {
    id: MotionId(number),
    title: "Sell the hall",
    wording: "That the hall be sold.",
    voted_at,
    method: :by_totals,
    totals: Totals { in_favour: 6 },
  }
}

// The other five vote for it.
pub fn sale_to_bo(number: Int, voted_at: Minute) -> Motion {
  Motion {
    ..sale(number, voted_at),
    interests: Map.of([bo], id => (id, "Bo is the buyer")),
    totals: Totals { in_favour: 5 },
  }
}

// The chair has a casting vote, and the six are split three and three.
pub fn tied_meeting(answer: CastingVote? = none) -> Meeting {
  var meeting = small_meeting()
  meeting.constitution.has_casting_vote = true
  meeting.motions[0].totals = Totals { in_favour: 3, against: 3 }
  meeting.motions[0].casting_vote = answer
  meeting
}
