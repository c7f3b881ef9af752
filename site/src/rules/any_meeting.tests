// Builds meetings from generated values. Everything comes from a few choices, so that terms, times
// and votes often collide, and most meetings are complete enough to be decided.
import random { Rng }
import time { Date }
import ./constitution {
  Business, ClearDays, Constitution, Headcount, Majority, PropertyRules, Share,
}
import ./example { hall_meeting, pm }
import ./meeting {
  Break, CastingVote, Meeting, Method, Motion, MotionId, Notice, Totals, Trustee, TrusteeId, Vote,
}
import ./reading { Reading }
import ./when { Now }

pub const weeks_later = Now { day: Date { year: 2027, month: 1, day: 8 }, minute: 0 }
pub const first_names: List<Text> = ["Ann", "Ben", "Cy", "Dee", "Eve", "Fay"]

pub type Term =
  | running
  | last_week
  | first_day
  | last_day
  | starts_tomorrow
  | ended_yesterday
  | in_365_days
  | in_366_days

pub type Tick = Int where 0 <= it <= 19
pub type Place = Int where 0 <= it <= 5
pub type Minimum = Int where 1 <= it <= 3
pub type Crossings = List<Tick> where it.size <= 6

// Each crossing takes someone through the door, into the room or out of it.
pub data Person { term: Term, starts_outside: Bool, crossings: Crossings }

// What a secretary may get wrong in entering the votes.
pub type Slip =
  | careful
  | extra_name(Place)
  | missed_name(Place)
  | extra_hand(Vote)
  | missed_hand(Vote)

pub data Item {
  vote_at: Tick,
  majority: Majority,
  method: Method,
  interested: Set<Place>,
  votes: [Vote; 6],
  proposer: Place?,
  seconder: Place?,
  slip: Slip,
  business: Business? = none,
  is_named: Bool = false,
  casting_vote: CastingVote? = none,
}

// A day in November 2026. The meeting is on the 17th.
pub type Day = Int where 9 <= it <= 18
pub type Few = Int where 1 <= it <= 5

// The rules for notice and property, and the notice that was given.
pub data Deed {
  period: Reading<Few> = :blank,
  has_source: Bool = false,
  property_period: Reading<Few> = :blank,
  minimum: Reading<Few> = :blank,
  share: Share? = none,
  majority: Majority? = none,
  support: Share? = none,
  sent: Reading<Day> = :blank,
  notices: [Notice; 6] = [:common; 6],
  own_days: [Reading<Day>; 6] = [:blank; 6],
}

pub data Sketch {
  people: [Person; 6],
  items: [Item; 3],
  chair: Place?,
  // This is none if she isn't a trustee.
  secretary: Place?,
  minimum: Minimum,
  share: Share?,
  counts_abstentions: Bool,
  requires_withdrawal: Bool,
  has_casting_vote: Bool = false,
  deed: Deed = Deed {},
}

// Ids run backwards, so that one can't be mistaken for a place in a list.
pub fn trustee_id(place: Int) -> TrusteeId { TrusteeId(20 - place) }

pub fn motion_id(index: Int) -> MotionId { MotionId(9 - index) }

pub fn Person.serves(self) -> Bool { @term is :running | :last_week | :first_day | :last_day }

pub fn Person.stays_away(self) -> Bool { @starts_outside and @crossings.is_empty() }

pub fn Person.is_inside(self, tick: Int) -> Bool {
  not @crossings.has(tick) and (@crossings.count(it => it < tick) % 2 == 1) == @starts_outside
}

pub fn Sketch.may_vote(self, item: Item, place: Int) -> Bool {
  person = @people[place]
  person.serves() and person.is_inside(item.vote_at) and not item.interested.has(place)
}

pub fn Sketch.has_name_entered(self, item: Item, place: Int) -> Bool {
  item.slip == :extra_name(place) or (@may_vote(item, place) and item.slip != :missed_name(place))
}

pub fn Sketch.hands_entered(self, item: Item, vote: Vote) -> Int {
  hands = places().count(place => @may_vote(item, place) and item.votes[place] == vote)
  if item.slip == :extra_hand(vote) { return hands + 1 }
  if item.slip == :missed_hand(vote) { max(0, hands - 1) } else { hands }
}

pub fn Sketch.secretary_name(self) -> Text {
  @secretary.map(place => first_names[place].upper_ascii()) else "Miriam Lowe"
}

pub fn places() -> List<Int> { [0, 1, 2, 3, 4, 5] }

pub fn Sketch.meeting(self) -> Meeting {
  Meeting {
    ..hall_meeting(),
    chair: @chair.map(it => trustee_id(it)),
    secretary: " {@secretary_name()} ",
    constitution: Constitution {
      source: "the deed",
      minimum: @minimum,
      share: @share,
      counts_abstentions: @counts_abstentions,
      requires_withdrawal: @requires_withdrawal,
      has_casting_vote: @has_casting_vote,
      notice: @deed.period.checked(it => ClearDays.of(it)),
      property: PropertyRules {
        source: if @deed.has_source { " the schedule " } else { "" },
        notice: @deed.property_period.checked(it => ClearDays.of(it)),
        minimum: @deed.minimum.checked(it => Headcount.of(it)),
        share: @deed.share,
        majority: @deed.majority,
        support: @deed.support,
      },
    },
    notice_date: in_november(@deed.sent),
    trustees: places().map(place => Trustee {
      ..@people[place].trustee(place),
      notice: @deed.notices[place],
      notice_date: in_november(@deed.own_days[place]),
    }),
    motions: List.filled_by(@items.size, index => @motion(index)),
  }
}

fn in_november(day: Reading<Day>) -> Reading<Date> { day.checked(it => Date.of(2026, 11, it)) }

fn Sketch.motion(self, index: Int) -> Motion {
  item = @items[index]
  var motion = Motion {
    id: motion_id(index),
    title: "Sell lot {index}",
    wording: "That lot {index} be sold.",
    proposer: item.proposer.map(it => trustee_id(it)),
    seconder: item.seconder.map(it => trustee_id(it)),
    voted_at: pm(7, item.vote_at),
    majority: item.majority,
    business: item.business,
    was_named_in_notice: item.is_named,
    casting_vote: item.casting_vote,
    method: item.method,
    totals: Totals {
      in_favour: @hands_entered(item, :in_favour),
      against: @hands_entered(item, :against),
      abstained: @hands_entered(item, :abstained),
    },
  }

  for place in places() {
    if item.interested.has(place) { motion.interests[trustee_id(place)] = "Owns shares" }
    if @has_name_entered(item, place) { motion.votes[trustee_id(place)] = item.votes[place] }
  }

  motion
}

fn Person.trustee(self, place: Int) -> Trustee {
  (start, end) = match @term {
    :running => ("2020-12-31", "")
    :last_week => ("2026-11-10", "")
    :first_day => ("2026-11-17", "2027-01-01")
    :last_day => ("2020-01-01", "2026-11-17")
    :starts_tomorrow => ("2026-11-18", "")
    :ended_yesterday => ("2020-01-01", "2026-11-16")
    :in_365_days => ("2027-11-17", "")
    :in_366_days => ("2027-11-18", "")
  }

  var trustee = Trustee {
    id: trustee_id(place),
    name: first_names[place],
    term_start: Date.parse(start),
    term_end: Date.parse(end),
    attendance: if @stays_away() { :absent } else { :present },
  }

  // The breaks are entered last first, since nothing may rely on their order.
  var times = @crossings.sorted().map(tick => pm(7, tick))
  if @starts_outside and not times.is_empty() { trustee.arrived = times.remove(0) }
  if times.size % 2 == 1 { trustee.left = times.pop() }
  for at in 0..times.size by 2 {
    trustee.breaks.insert(0, Break { went_out: times[at], came_back: times[at + 1] })
  }

  trustee
}

// Stet's own sketches lean to the extremes, and most are in doubt. These keep slips rare, so that
// many motions are carried, and many have just one thing wrong.
pub fn likely_sketch(seed: Int) -> Sketch {
  var rng = random.new(seed)
  var sketch = Sketch {
    people: [likely_person(edit rng); 6],
    items: [likely_item(edit rng); 3],
    chair: maybe_place(edit rng, 0.7),
    secretary: maybe_place(edit rng, 0.7),
    minimum: rng.between(1, 3),
    share: if rng.chance(0.5) { rng.choice(Share.all) } else { none },
    counts_abstentions: rng.chance(0.5),
    requires_withdrawal: rng.chance(0.5),
  }

  for edit person in sketch.people { person = likely_person(edit rng) }
  for edit item in sketch.items { item = likely_item(edit rng) }
  sketch
}

// The same, with some rules for notice and property.
pub fn strict_sketch(seed: Int) -> Sketch {
  var sketch = likely_sketch(seed), rng = random.new(~seed)
  sketch.deed = Deed {
    period: maybe_few(edit rng),
    has_source: rng.chance(0.95),
    property_period: maybe_few(edit rng),
    minimum: maybe_few(edit rng),
    share: if rng.chance(0.4) { rng.choice(Share.all) } else { none },
    majority: if rng.chance(0.4) { rng.choice(Majority.all) } else { none },
    support: if rng.chance(0.4) { rng.choice(Share.all) } else { none },
    sent: likely_day(edit rng),
  }

  usual: Notice = if rng.chance(0.15) { :waived } else { :common }
  for place in places() {
    sketch.deed.notices[place] = if rng.chance(0.85) { usual } else { Notice.all[rng.below(4)] }
    sketch.deed.own_days[place] = likely_day(edit rng)
  }

  for edit item in sketch.items {
    item.business = if rng.chance(0.95) { rng.choice(Business.all) } else { none }
    item.is_named = rng.chance(0.85)
  }

  sketch
}

// One of those, with most votes split evenly, and usually with a casting vote.
pub fn close_sketch(seed: Int) -> Sketch {
  var rng = random.new(seed ^ 0x5555)
  var sketch = if rng.chance(0.5) { likely_sketch(seed) } else { strict_sketch(seed) }
  sketch.has_casting_vote = rng.chance(0.85)
  for index in 0..sketch.items.size {
    voters = places().filter(it => sketch.may_vote(sketch.items[index], it))
    edit item = sketch.items[index]
    if rng.chance(0.85) { item.majority = :simple }
    item.casting_vote = if rng.chance(0.5) { :in_favour } else { CastingVote.all.get(rng.below(4)) }
    if rng.chance(0.15) { continue }

    for place in voters { item.votes[place] = :abstained }
    for pair in voters.chunks(2) {
      if pair is [first, second] and rng.chance(0.9) {
        side = rng.below(2)
        (item.votes[first], item.votes[second]) = (Vote.all[side], Vote.all[1 - side])
      }
    }
  }

  sketch
}

fn maybe_few(edit rng: Rng) -> Reading<Few> {
  if rng.chance(0.02) {
    :unread
  } else if rng.chance(0.5) {
    :blank
  } else {
    :given(rng.between(1, 5))
  }
}

fn likely_day(edit rng: Rng) -> Reading<Day> {
  match rng.below(20) {
    0 => :blank
    1 => :unread
    2..=5 => :given(rng.between(13, 18))
    else => :given(rng.between(9, 12))
  }
}

const near_terms = Term.all.filter(it => it is not :in_365_days | :in_366_days)

fn likely_person(edit rng: Rng) -> Person {
  moves = if rng.chance(0.5) { 0 } else { rng.between(1, 5) }
  Person {
    term: if rng.chance(0.6) { :running } else { near_terms[rng.below(near_terms.size)] },
    starts_outside: rng.chance(0.15),
    crossings: List.filled_by(moves, _ => Tick(rng.below(20))),
  }
}

fn likely_item(edit rng: Rng) -> Item {
  var votes = [Vote.in_favour; 6]
  for edit vote in votes {
    if rng.chance(0.4) { vote = Vote.all[rng.below(3)] }
  }

  Item {
    vote_at: rng.below(20),
    majority: Majority.all[rng.below(4)],
    method: Method.all[rng.below(2)],
    interested: Set.of(places().filter(_ => rng.chance(0.1)).map(it => Place(it))),
    votes,
    proposer: maybe_place(edit rng, 0.4),
    seconder: maybe_place(edit rng, 0.3),
    slip: match rng.below(12) {
      0 => :extra_name(rng.below(6))
      1 => :missed_name(rng.below(6))
      2 => :extra_hand(Vote.all[rng.below(3)])
      3 => :missed_hand(Vote.all[rng.below(3)])
      else => :careful
    },
  }
}

fn maybe_place(edit rng: Rng, chance: F64) -> Place? {
  if rng.chance(chance) { Place(rng.below(6)) } else { none }
}
