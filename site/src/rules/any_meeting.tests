// Builds meetings from generated values. Everything comes from a few choices, so that terms, times
// and votes often collide, and most meetings are complete enough to be decided.
import time { Date }
import ./constitution { Constitution, Majority, Share }
import ./example { hall_meeting, pm }
import ./meeting {
  Attendance, Break, Meeting, Method, Motion, MotionId, Totals, Trustee, TrusteeId, Vote,
}

pub const today = Date { year: 2027, month: 1, day: 8 }

pub type Term = running | first_day | last_day | starts_tomorrow | ended_yesterday
pub type Moves = stays | away | arrives(Tick) | leaves(Tick) | steps_out(Tick, Tick)
pub type Tick = Int where 0 <= it <= 9

pub data Person { term: Term, moves: Moves, stake: Tick, vote: Vote }

// Interests are kept rare, or few meetings would have a quorum.
pub fn Person.is_interested(self) -> Bool { @stake > 7 }

pub type Minimum = Int where 1 <= it <= 3

pub data Sketch {
  people: [Person; 6],
  vote_at: Tick,
  minimum: Minimum,
  share: Share?,
  majority: Majority,
  method: Method,
  counts_abstentions: Bool,
}

// The minutes that someone spent wholly in the room.
pub fn Person.minutes_inside(self) -> List<Int> {
  List.filled_by(10, tick => Int(tick)).filter(tick => match @moves {
    :stays => true
    :away => false
    :arrives(at) => tick > at
    :leaves(at) => tick < at
    :steps_out(a, b) => tick < min(a, b) or tick > max(a, b)
  })
}

pub fn Sketch.may_vote(self, person: Person) -> Bool {
  person.term is :running | :first_day | :last_day
    and person.minutes_inside().has(@vote_at)
    and not person.is_interested()
}

pub fn Sketch.votes(self, vote: Vote) -> Int {
  @people.count(it => @may_vote(it) and it.vote == vote)
}

// The meeting as a careful secretary would enter it, with a vote from just those who may vote.
pub fn Sketch.meeting(self) -> Meeting {
  var motion = Motion {
    id: MotionId(1),
    title: "Sell",
    wording: "That it be sold.",
    voted_at: pm(7, @vote_at),
    majority: @majority,
    method: @method,
    totals: Totals {
      in_favour: @votes(:in_favour),
      against: @votes(:against),
      abstained: @votes(:abstained),
    },
  }

  var trustees = List<Trustee>()
  for index, person in @people {
    trustee = person.trustee(TrusteeId(index + 1))
    if person.is_interested() { motion.interests[trustee.id] = "Owns shares" }
    if @may_vote(person) { motion.votes[trustee.id] = person.vote }
    trustees.push(trustee)
  }

  constitution = Constitution {
    source: "the deed",
    minimum: @minimum,
    share: @share,
    counts_abstentions: @counts_abstentions,
  }

  Meeting { ..hall_meeting(), chair: none, constitution, trustees, motions: [motion] }
}

fn Person.trustee(self, id: TrusteeId) -> Trustee {
  (start, end) = match @term {
    :running => ("2020-12-31", "")
    :first_day => ("2026-11-17", "2027-01-01")
    :last_day => ("2020-01-01", "2026-11-17")
    :starts_tomorrow => ("2026-11-18", "")
    :ended_yesterday => ("2020-01-01", "2026-11-16")
  }

  var trustee = Trustee {
    id,
    name: "Trustee {Int(id)}",
    term_start: Date.parse(start),
    term_end: Date.parse(end),
    attendance: :present,
  }

  match @moves {
    :stays => {}
    :away => trustee.attendance = :absent
    :arrives(at) => trustee.arrived = pm(7, at)
    :leaves(at) => trustee.left = pm(7, at)
    :steps_out(a, b) =>
      trustee.breaks = [Break { went_out: pm(7, min(a, b)), came_back: pm(7, max(a, b)) }]
  }

  trustee
}
