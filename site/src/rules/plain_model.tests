// A slow and separate reading of the rules, which works from a sketch and shares no code with them.
import ./any_meeting { Few, Item, Sketch, Term, first_names, places }
import ./meeting { Vote }
import ./reading { Reading }
import ./verdict { Outcome }

// The reasons for which a motion can be in doubt. A trustee is named by their place in the list.
pub type Query =
  | same_movers
  | proposer
  | seconder
  | stayed(Int)
  | at_the_door(Int)
  | stray_vote(Int)
  | no_vote(Int)
  | sum
  | unmarked
  | unnamed
  | no_chair
  | unanswered

pub fn queries(sketch: Sketch, item: Item) -> List<Query> {
  var found = List<Query>()
  if item.business is none and has_property_rule(sketch) { found.push(:unmarked) }
  if item.business == :property
      and not item.is_named
      and not periods(sketch, item).is_empty()
      and not to_be_told(sketch).is_empty() {
    found.push(:unnamed)
  }

  if item.proposer is not none and item.proposer == item.seconder {
    found.push(:same_movers)
  } else {
    if item.proposer is some(place) and is_shut_out(sketch, item, place) { found.push(:proposer) }
    if item.seconder is some(place) and is_shut_out(sketch, item, place) { found.push(:seconder) }
  }

  for place, person in sketch.people {
    is_out = is_shut_out(sketch, item, place)
    must_leave = sketch.requires_withdrawal and item.interested.has(place)
    if must_leave and person.is_inside(item.vote_at) { found.push(:stayed(place)) }
    if person.crossings.has(item.vote_at) and (must_leave or not is_out) {
      found.push(:at_the_door(place))
    }

    if item.method == :by_name and is_out and sketch.has_name_entered(item, place) {
      found.push(:stray_vote(place))
    }
  }

  counted = voters(sketch, item).size
  total = Vote.all.sum(vote => tally(sketch, item, vote))
  if total > counted or (total < counted and is_quorate(sketch, item)) {
    if item.method == :by_name and item.slip is :missed_name(place) {
      found.push(:no_vote(place))
    } else if is_known_who_counted(sketch, item) {
      found.push(:sum)
    }
  }

  if sketch.has_casting_vote and is_tie(sketch, item) {
    if sketch.chair is none { found.push(:no_chair) }
    if caster(sketch, item) is not none and item.casting_vote is none { found.push(:unanswered) }
  }

  found
}

pub fn is_tie(sketch: Sketch, item: Item) -> Bool {
  (ayes, noes) = (tally(sketch, item, :in_favour), tally(sketch, item, :against))
  if ayes + noes + tally(sketch, item, :abstained) != voters(sketch, item).size { return false }
  if sketch.counts_abstentions and tally(sketch, item, :abstained) != 0 { return false }
  is_quorate(sketch, item) and item.majority == :simple and ayes == noes and noes != 0
}

// The trustee who has a casting vote on this motion.
fn caster(sketch: Sketch, item: Item) -> Int? {
  if not sketch.has_casting_vote or not is_tie(sketch, item) { return none }
  voters(sketch, item).first_where(it => it == sketch.chair)
}

// Someone who's in the chair, but is marked as away, may have been there after all.
fn is_known_who_counted(sketch: Sketch, item: Item) -> Bool {
  if sketch.chair is some(place) and sketch.people[place].stays_away() { return false }

  // So may someone whose first day is in doubt have been in office.
  for place, person in sketch.people {
    if person.term == :in_366_days and not person.stays_away() and not item.interested.has(place) {
      return false
    }
  }

  places().all(it => is_shut_out(sketch, item, it) or sketch.may_vote(item, it))
}

fn is_shut_out(sketch: Sketch, item: Item, place: Int) -> Bool {
  person = sketch.people[place]
  is_outside = not person.is_inside(item.vote_at) and not person.crossings.has(item.vote_at)
  is_outside or item.interested.has(place) or not person.serves()
}

pub fn outcome(sketch: Sketch, item: Item) -> Outcome {
  if sketch.chair is some(place) and sketch.people[place].stays_away() { return :in_doubt }
  if sketch.people.any(it => it.term == :in_366_days) { return :in_doubt }
  if not queries(sketch, item).is_empty() { return :in_doubt }

  if not are_rules_known(sketch, item) or not was_called(sketch, item) { return :in_doubt }
  if not is_quorate(sketch, item) { return :no_quorum }

  in_favour = tally(sketch, item, :in_favour)
  is_cast_for = caster(sketch, item) is not none and item.casting_vote == :in_favour
  is_won = demands(sketch, item)
    .all(it => is_share(in_favour, it.whole, it.share) or (is_cast_for and it.share == "simple"))
  if in_favour > 0 and is_won { :carried } else { :lost }
}

data Demand { share: Text, whole: Int, of: Text }

// The shares that have to be in favour, beginning with the motion's own.
fn demands(sketch: Sketch, item: Item) -> List<Demand> {
  var found: List<Demand> = [majority(sketch, item, item.majority.name)]
  if item.business != :property { return found }
  if sketch.deed.majority is some(least) { found.push(majority(sketch, item, least.name)) }
  if sketch.deed.support is some(share) {
    found.push(Demand {
      share: share.name,
      whole: in_office(sketch).size,
      of: "the trustees in office",
    })
  }

  found
}

fn majority(sketch: Sketch, item: Item, share: Str) -> Demand {
  counted = voters(sketch, item).size
  if sketch.counts_abstentions or share == "unanimous" {
    return Demand { share, whole: counted, of: "the eligible trustees present" }
  }

  Demand {
    share,
    whole: counted - tally(sketch, item, :abstained),
    of: "the votes for and against",
  }
}

fn has_property_rule(sketch: Sketch) -> Bool {
  deed = sketch.deed
  (deed.property_period, deed.minimum, deed.share, deed.majority, deed.support)
    is not (:blank, :blank, none, none, none)
}

fn are_rules_known(sketch: Sketch, item: Item) -> Bool {
  if periods(sketch, item).any(it => it is :unread) { return false }
  if item.business != :property or not has_property_rule(sketch) { return true }
  sketch.deed.has_source and sketch.deed.minimum is not :unread
}

fn periods(sketch: Sketch, item: Item) -> List<Reading<Few>> {
  var found: List<Reading<Few>> = [sketch.deed.period]
  if item.business == :property { found.push(sketch.deed.property_period) }
  found.filter(it => it is not :blank)
}

fn in_office(sketch: Sketch) -> List<Int> { places().filter(it => sketch.people[it].serves()) }

fn to_be_told(sketch: Sketch) -> List<Int> {
  in_office(sketch).filter(it => sketch.deed.notices[it] != :waived)
}

fn told_on(sketch: Sketch, place: Int) -> Int? {
  deed = sketch.deed
  match (deed.notices[place], deed.sent, deed.own_days[place]) {
    (:common, :given(day), _) if had_begun(sketch.people[place].term, day) => day
    (:own_date, _, :given(day)) => day
    else => none
  }
}

fn had_begun(term: Term, day: Int) -> Bool {
  match term {
    :last_week => day >= 10
    :first_day => day >= 17
    :starts_tomorrow => day >= 18
    :in_365_days | :in_366_days => false
    :running | :last_day | :ended_yesterday => true
  }
}

// This counts the days off a calendar.
fn days_left_by(sent: Int) -> Int {
  List.filled_by(30, it => it + 1).count(day => sent < day < 17)
}

fn was_called(sketch: Sketch, item: Item) -> Bool {
  periods(sketch, item).all(
    period => to_be_told(sketch).all(
      place => period is :given(days)
        and told_on(sketch, place) is some(sent)
        and days_left_by(sent) >= days
    )
  )
}

fn is_quorate(sketch: Sketch, item: Item) -> Bool {
  counted = voters(sketch, item).size
  if item.business == :property
      and (sketch.deed.minimum is :unread or counted < property_quorum(sketch)) {
    return false
  }

  counted >= quorum(sketch)
}

fn property_quorum(sketch: Sketch) -> Int {
  by_share = sketch.deed.share.map(it => fewest_for(in_office(sketch).size, it.name)) else 0
  if sketch.deed.minimum is :given(number) and number > by_share { number } else { by_share }
}

fn fewest_for(whole: Int, share: Str) -> Int {
  var part = 0
  while not is_share(part, whole, share) { part += 1 }
  part
}

fn voters(sketch: Sketch, item: Item) -> List<Int> {
  places().filter(place => sketch.may_vote(item, place))
}

fn tally(sketch: Sketch, item: Item, vote: Vote) -> Int {
  if item.method == :by_totals { return sketch.hands_entered(item, vote) }
  voters(sketch, item)
    .count(place => sketch.has_name_entered(item, place) and item.votes[place] == vote)
}

fn quorum(sketch: Sketch) -> Int {
  serving = sketch.people.count(it => it.serves())
  var fewest: Int = sketch.minimum
  while sketch.share is some(share) and not is_share(fewest, serving, share.name) { fewest += 1 }
  fewest
}

// This works in twelfths.
fn is_share(part: Int, whole: Int, name: Str) -> Bool {
  12 * part >= match name {
    "one_third" => 4 * whole
    "half" => 6 * whole
    "over_half" | "simple" => 6 * whole + 1
    "two_thirds" => 8 * whole
    "three_quarters" => 9 * whole
    else => 12 * whole
  }
}

// The numbered clauses of a carried motion's extract.
pub fn clauses(sketch: Sketch, item: Item) -> List<Text> {
  counted = voters(sketch, item)
  were = if counted.size == 1 { "was" } else { "were" }
  share = sketch.share.map(
    it => " or {share_words(it.name)} of those in office, whichever is greater"
  ) else ""
  serving = sketch.people.count(it => it.serves())
  var found: List<Text> = [
    "Under the deed, the quorum is {trustees(sketch.minimum)}{share}. With {trustees(serving)} in office, it was {quorum(sketch)}.",
    "At the vote, at {clock(item.vote_at)}, {trustees(counted.size)} {were} in office, in the room and free of any declared interest: {listed(counted)}.",
  ]

  if item.business == :property and property_quorum_words(sketch) is some(rule) {
    found.insert(
      1,
      "Under the schedule, the quorum for property business is {rule}. With {trustees(serving)} in office, it was {property_quorum(sketch)}.",
    )
  }

  if is_notice_checked(sketch, item) { found.insert(0, notice_clause(sketch, item)) }

  others = places()
    .filter(it => not counted.has(it))
    .map(place => "{first_names[place]} {why_not(sketch, item, place)}")
  if not others.is_empty() {
    found.push("The others were not counted, in the quorum or in the vote. {others.join(" ")}")
  }

  match (item.proposer, item.seconder) {
    (some(a), some(b)) =>
      found.push("Proposed by {first_names[a]} and seconded by {first_names[b]}.")
    (some(a), none) => found.push("Proposed by {first_names[a]}.")
    (none, some(b)) => found.push("Seconded by {first_names[b]}.")
    (none, none) => {}
  }

  sides = [Vote.in_favour, :against, :abstained].map(
    vote => counted.filter(place => item.votes[place] == vote)
  )
  whole = if sketch.counts_abstentions or item.majority == :unanimous {
    "the eligible trustees present"
  } else {
    "the votes for and against"
  }

  is_even = sides[0].size == sides[1].size
  found.push(
    "The resolution needed {share_words(item.majority.name)} of {whole}, and was {if is_even { "tied" } else { "carried" }} with {sides[0].size} for, {sides[1].size} against and {sides[2].size} abstaining."
  )

  if caster(sketch, item) is some(place) {
    name = first_names[place]
    found.push(
      "Under the deed, the chair has a casting vote. {name} was in the chair, and {name}’s casting vote carried the resolution."
    )
  }

  for demand in demands(sketch, item)[1..] {
    help = if is_even and demand.share == "simple" { " and the chair’s casting vote" } else { "" }
    found.push(
      "Under the schedule, as property business, it needed {fewest_for(demand.whole, demand.share)} in favour, being {share_words(demand.share)} of {demand.of} ({demand.whole}), and had {sides[0].size}{help}."
    )
  }

  if item.method == :by_name {
    var roll = List<Text>()
    for at, label in ["For", "Against", "Abstained"] {
      if not sides[at].is_empty() { roll.push("{label}: {listed(sides[at])}.") }
    }

    found.push(roll.join(" "))
  }

  found
}

fn property_quorum_words(sketch: Sketch) -> Text? {
  match (sketch.deed.minimum, sketch.deed.share) {
    (:given(number), some(share)) =>
      "{trustees(number)} or {share_words(share.name)} of those in office, whichever is greater"
    (:given(number), none) => trustees(number)
    (_, some(share)) => "{share_words(share.name)} of those in office"
    (_, none) => none
  }
}

pub fn is_notice_checked(sketch: Sketch, item: Item) -> Bool {
  not periods(sketch, item).is_empty()
}

fn notice_clause(sketch: Sketch, item: Item) -> Text {
  var text = ""
  if sketch.deed.period is :given(days) {
    text.add("Under the deed, the meeting needed notice of {clear(days)}. ")
  }

  if item.business == :property and sketch.deed.property_period is :given(days) {
    text.add("Under the schedule, property business needed notice of {clear(days)}. ")
  }

  told = to_be_told(sketch)
  waivers = in_office(sketch).filter(it => not told.has(it))
  if told.is_empty() {
    return "{text}Every trustee in office waived notice: {listed(waivers)}."
  }

  text.add(
    if waivers.is_empty() { "Every" } else { "{listed(waivers)} waived notice. Every other" }
  )

  sent = told.filter_map(it => told_on(sketch, it)).sorted()
  last = sent[sent.size - 1]
  text.add(" trustee in office was given notice on ")
  if sent[0] < last { text.add("or before ") }
  text.add("{last} November 2026, which left {clear(days_left_by(last))}.")
  if item.business == :property { text.add(" The notice named this property business.") }
  text
}

fn clear(days: Int) -> Text {
  if days == 1 { "1 clear day" } else { "{days} clear days" }
}

// The names that are printed under the signatures.
pub fn signers(sketch: Sketch, item: Item) -> List<Text> {
  var named = List<Text>(), barred = copy item.interested
  if sketch.chair is some(place) and sketch.may_vote(item, place) {
    named.push(first_names[place])
    _ = barred.add(place)
  }

  if not (sketch.secretary is some(place) and barred.has(place)) {
    named.push(sketch.secretary_name())
  }

  named
}

fn why_not(sketch: Sketch, item: Item, place: Int) -> Text {
  person = sketch.people[place]
  is_interested = item.interested.has(place)
  declared = if is_interested { " The interest declared was: “Owns shares”." } else { "" }
  if person.term == :starts_tomorrow { return "wasn’t in office until 18 November 2026.{declared}" }
  if person.term == :in_365_days { return "wasn’t in office until 17 November 2027.{declared}" }
  if person.term == :ended_yesterday { return "had left office on 16 November 2026.{declared}" }

  went = person.crossings.filter(it => it < item.vote_at).max()
  came = person.crossings.filter(it => it > item.vote_at).min()
  if is_interested {
    if person.crossings.has(item.vote_at) { return "had a personal interest.{declared}" }
    doing = if person.is_inside(item.vote_at) {
      "stayed in the room"
    } else if went is none {
      "wasn’t there"
    } else {
      "had left the room"
    }

    return "had a personal interest, and {doing}.{declared}"
  }

  match (went, came) {
    (none, none) => "was absent."
    (none, some(back)) => "didn’t arrive until {clock(back)}."
    (some(out), none) => "had left at {clock(out)}."
    (some(out), some(back)) => "was out of the room from {clock(out)} to {clock(back)}."
  }
}

fn listed(people: [Int]) -> Text {
  var text = ""
  for at, place in people {
    if at > 0 {
      text.add(if at == people.size - 1 { " and " } else { ", " })
    }

    text.add(first_names[place])
  }

  text
}

fn share_words(name: Str) -> Text {
  match name {
    "over_half" | "simple" => "more than half"
    "whole" | "unanimous" => "all"
    else => "at least {name.replace("_", " ")}"
  }
}

fn trustees(count: Int) -> Text {
  if count == 1 { "1 trustee" } else { "{count} trustees" }
}

fn clock(tick: Int) -> Text { "7:{tick.zero_pad(2)} pm" }
