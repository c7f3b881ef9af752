// A made-up meeting, which the page shows on a first visit. Its motions end in every possible way.
import time { Date }
import ./constitution { Constitution, PropertyRules }
import ./meeting { Break, Meeting, Motion, MotionId, Totals, Trustee, TrusteeId, Vote }
import ./when { Minute }

pub const church = "St Aldhelm’s Free Church, Marlbrook"

pub const margaret = TrusteeId(1)
pub const david = TrusteeId(2)
pub const helen = TrusteeId(3)
pub const thomas = TrusteeId(4)
pub const grace = TrusteeId(5)
pub const samuel = TrusteeId(6)
pub const ruth = TrusteeId(7)
pub const arthur = TrusteeId(8)
pub const joan = TrusteeId(9)

pub fn hall_meeting() -> Meeting {
  Meeting {
    church,
    place: "The Vestry, Chapel Lane",
    date: Date { year: 2026, month: 11, day: 17 },
    opened: pm(7, 0),
    closed: pm(9, 0),
    chair: margaret,
    secretary: "Miriam Lowe",
    constitution: Constitution {
      source: "clause 14 of the Trust Deed of 1923",
      minimum: 4,
      share: :over_half,
      requires_withdrawal: true,
      notice: :given(7),
      property: PropertyRules {
        source: "clause 22 of the Trust Deed of 1923",
        notice: :given(10),
        share: :two_thirds,
        majority: :two_thirds,
        support: :half,
      },
    },
    notice_date: :given(Date { year: 2026, month: 11, day: 3 }),
    trustees: trustees(),
    motions: [accept_report(), sell_hall(), lease_car_park(), instruct_solicitors(), mend_roof()],
  }
}

pub fn pm(hour: Int, minute: Int) -> Minute { (12 + hour) * 60 + minute }

fn trustees() -> List<Trustee> {
  [
    attending(margaret, "Margaret Okafor", "2022-04-01", "2028-03-31"),
    attending(david, "David Pryce", "2019-09-01", ""),
    Trustee {
      ..attending(helen, "Helen Marsh", "2024-04-01", "2027-03-31"),
      breaks: [Break { went_out: pm(7, 30), came_back: pm(7, 56) }],
    },
    Trustee { ..attending(thomas, "Thomas Bell", "2025-04-01", "2028-03-31"), arrived: pm(7, 24) },
    Trustee { ..attending(grace, "Grace Adeyemi", "2024-04-01", "2027-03-31"), left: pm(8, 28) },
    Trustee {
      ..attending(samuel, "Samuel Ito", "2026-04-01", "2029-03-31"),
      breaks: [Break { went_out: pm(8, 39), came_back: pm(8, 54) }],
    },
    Trustee { ..attending(ruth, "Ruth Calloway", "2025-04-01", "2028-03-31"), left: pm(8, 37) },
    attending(arthur, "Arthur Penrose", "2023-10-01", "2026-09-30"),
    Trustee {
      ..attending(joan, "Joan Whitlock", "2024-04-01", "2027-03-31"),
      attendance: :apologies,
      notice: :waived,
    },
  ]
}

fn attending(id: TrusteeId, name: Str, start: Str, end: Str) -> Trustee {
  Trustee {
    id,
    name,
    term_start: Date.parse(start),
    term_end: Date.parse(end),
    attendance: :present,
  }
}

fn accept_report() -> Motion {
  Motion {
    id: MotionId(1),
    title: "Accept the surveyor’s report",
    wording: "That the surveyor’s report of 2 November 2026, which values the church hall at £410,000, be accepted.",
    proposer: david,
    seconder: ruth,
    voted_at: pm(7, 15),
    business: :ordinary,
    method: :by_totals,
    totals: Totals { in_favour: 6 },
  }
}

fn sell_hall() -> Motion {
  Motion {
    id: MotionId(2),
    title: "Sell the church hall",
    wording: "That the church hall at 12 Chapel Lane be sold to Marlbrook Homes Ltd for £425,000, and that any two trustees be authorised to sign the transfer.",
    proposer: margaret,
    seconder: thomas,
    voted_at: pm(7, 48),
    business: :property,
    was_named_in_notice: true,
    majority: :two_thirds,
    interests: Map.of([helen], id => (id, "Her brother is a director of the buyer")),
    votes: votes([margaret, david, thomas, samuel], against: [grace], abstained: [ruth]),
  }
}

fn lease_car_park() -> Motion {
  Motion {
    id: MotionId(3),
    title: "Lease the car park",
    wording: "That the car park be leased to Marlbrook Town Council for ten years at £3,000 a year.",
    proposer: thomas,
    seconder: helen,
    voted_at: pm(8, 9),
    business: :property,
    was_named_in_notice: true,
    votes: votes([helen, thomas, samuel], against: [david, grace, ruth], abstained: [margaret]),
  }
}

// Grace left in the very minute of this vote, which leaves a doubt for the visitor to settle.
fn instruct_solicitors() -> Motion {
  Motion {
    id: MotionId(4),
    title: "Instruct solicitors",
    wording: "That Harcourt & Dean be instructed to act for the trustees in the sale of the hall.",
    proposer: david,
    seconder: samuel,
    voted_at: pm(8, 28),
    business: :ordinary,
    votes: votes([margaret, david, helen, thomas, grace, samuel, ruth]),
  }
}

fn mend_roof() -> Motion {
  Motion {
    id: MotionId(5),
    title: "Mend the roof from the proceeds",
    wording: "That £60,000 of the proceeds be spent on the chapel roof, and that Ito & Sons be given the work.",
    proposer: helen,
    seconder: david,
    voted_at: pm(8, 47),
    business: :ordinary,
    interests: Map.of([samuel], id => (id, "He is a partner in Ito & Sons")),
    votes: votes([margaret, david, helen, thomas]),
  }
}

fn votes(
  in_favour: [TrusteeId],
  against: [TrusteeId] = [],
  abstained: [TrusteeId] = [],
) -> Map<TrusteeId, Vote> {
  var cast = Map<TrusteeId, Vote>()
  for id in in_favour { cast[id] = :in_favour }
  for id in against { cast[id] = :against }
  for id in abstained { cast[id] = :abstained }
  cast
}
