// A slow and separate reading of the rules, which works from a sketch and shares no code with them.
import ./any_meeting { Item, Sketch, first_names, places }
import ./meeting { Vote }
import ./verdict { Outcome }

// The reasons for which a motion can be in doubt. A trustee is named by their place in the list.
pub type Query =
  | same_movers
  | proposer
  | seconder
  | stayed(Int)
  | at_the_door(Int)
  | stray_vote(Int)
  | no_vote(Int)
  | sum

pub fn queries(sketch: Sketch, item: Item) -> List<Query> {
  var found = List<Query>()
  if item.proposer is not none and item.proposer == item.seconder {
    found.push(:same_movers)
  } else {
    if item.proposer is some(place) and is_shut_out(sketch, item, place) { found.push(:proposer) }
    if item.seconder is some(place) and is_shut_out(sketch, item, place) { found.push(:seconder) }
  }

  for place, person in sketch.people {
    is_out = is_shut_out(sketch, item, place)
    must_leave = sketch.requires_withdrawal and item.interested.has(place)
    if must_leave and person.is_inside(item.vote_at) { found.push(:stayed(place)) }
    if person.crossings.has(item.vote_at) and (must_leave or not is_out) {
      found.push(:at_the_door(place))
    }

    if item.method == :by_name and is_out and sketch.has_name_entered(item, place) {
      found.push(:stray_vote(place))
    }
  }

  counted = voters(sketch, item).size
  total = Vote.all.sum(vote => tally(sketch, item, vote))
  if total > counted or (total < counted and counted >= quorum(sketch)) {
    if item.method == :by_name and item.slip is :missed_name(place) {
      found.push(:no_vote(place))
    } else if is_known_who_counted(sketch, item) {
      found.push(:sum)
    }
  }

  found
}

// Someone who's in the chair, but is marked as away, may have been there after all.
fn is_known_who_counted(sketch: Sketch, item: Item) -> Bool {
  if sketch.chair is some(place) and sketch.people[place].stays_away() { return false }
  places().all(it => is_shut_out(sketch, item, it) or sketch.may_vote(item, it))
}

fn is_shut_out(sketch: Sketch, item: Item, place: Int) -> Bool {
  person = sketch.people[place]
  is_outside = not person.is_inside(item.vote_at) and not person.crossings.has(item.vote_at)
  is_outside or item.interested.has(place) or not person.serves()
}

pub fn outcome(sketch: Sketch, item: Item) -> Outcome {
  if sketch.chair is some(place) and sketch.people[place].stays_away() { return :in_doubt }
  if not queries(sketch, item).is_empty() { return :in_doubt }

  counted = voters(sketch, item).size
  if counted < quorum(sketch) { return :no_quorum }

  in_favour = tally(sketch, item, :in_favour)
  if item.majority == :unanimous and in_favour < counted { return :lost }

  whole = if sketch.counts_abstentions {
    counted
  } else {
    counted - tally(sketch, item, :abstained)
  }

  if in_favour > 0 and is_share(in_favour, whole, item.majority.name) { :carried } else { :lost }
}

fn voters(sketch: Sketch, item: Item) -> List<Int> {
  places().filter(place => sketch.may_vote(item, place))
}

fn tally(sketch: Sketch, item: Item, vote: Vote) -> Int {
  if item.method == :by_totals { return sketch.hands_entered(item, vote) }
  voters(sketch, item)
    .count(place => sketch.has_name_entered(item, place) and item.votes[place] == vote)
}

fn quorum(sketch: Sketch) -> Int {
  serving = sketch.people.count(it => it.serves())
  var fewest: Int = sketch.minimum
  while sketch.share is some(share) and not is_share(fewest, serving, share.name) { fewest += 1 }
  fewest
}

// This works in twelfths.
fn is_share(part: Int, whole: Int, name: Str) -> Bool {
  12 * part >= match name {
    "one_third" => 4 * whole
    "half" => 6 * whole
    "over_half" | "simple" => 6 * whole + 1
    "two_thirds" => 8 * whole
    "three_quarters" => 9 * whole
    else => 12 * whole
  }
}

// The numbered clauses of a carried motion's extract.
pub fn clauses(sketch: Sketch, item: Item) -> List<Text> {
  counted = voters(sketch, item)
  were = if counted.size == 1 { "was" } else { "were" }
  share = sketch.share.map(
    it => " or {share_words(it.name)} of those in office, whichever is greater"
  ) else ""
  serving = sketch.people.count(it => it.serves())
  var found: List<Text> = [
    "Under the deed, the quorum is {trustees(sketch.minimum)}{share}. With {trustees(serving)} in office, it was {quorum(sketch)}.",
    "At the vote, at {clock(item.vote_at)}, {trustees(counted.size)} {were} in office, in the room and free of any declared interest: {listed(counted)}.",
  ]

  others = places()
    .filter(it => not counted.has(it))
    .map(place => "{first_names[place]} {why_not(sketch, item, place)}")
  if not others.is_empty() {
    found.push("The others were not counted, in the quorum or in the vote. {others.join(" ")}")
  }

  match (item.proposer, item.seconder) {
    (some(a), some(b)) =>
      found.push("Proposed by {first_names[a]} and seconded by {first_names[b]}.")
    (some(a), none) => found.push("Proposed by {first_names[a]}.")
    (none, some(b)) => found.push("Seconded by {first_names[b]}.")
    (none, none) => {}
  }

  sides = [Vote.in_favour, :against, :abstained].map(
    vote => counted.filter(place => item.votes[place] == vote)
  )
  whole = if sketch.counts_abstentions or item.majority == :unanimous {
    "the eligible trustees present"
  } else {
    "the votes for and against"
  }

  found.push(
    "The resolution needed {share_words(item.majority.name)} of {whole}, and was carried with {sides[0].size} for, {sides[1].size} against and {sides[2].size} abstaining."
  )

  if item.method == :by_name {
    var roll = List<Text>()
    for at, label in ["For", "Against", "Abstained"] {
      if not sides[at].is_empty() { roll.push("{label}: {listed(sides[at])}.") }
    }

    found.push(roll.join(" "))
  }

  found
}

// The names that are printed under the signatures.
pub fn signers(sketch: Sketch, item: Item) -> List<Text> {
  var named = List<Text>(), barred = copy item.interested
  if sketch.chair is some(place) and sketch.may_vote(item, place) {
    named.push(first_names[place])
    _ = barred.add(place)
  }

  if not (sketch.secretary is some(place) and barred.has(place)) {
    named.push(sketch.secretary_name())
  }

  named
}

fn why_not(sketch: Sketch, item: Item, place: Int) -> Text {
  person = sketch.people[place]
  is_interested = item.interested.has(place)
  declared = if is_interested { " The interest declared was: “Owns shares”." } else { "" }
  if person.term == :starts_tomorrow { return "wasn’t in office until 18 November 2026.{declared}" }
  if person.term == :ended_yesterday { return "had left office on 16 November 2026.{declared}" }

  went = person.crossings.filter(it => it < item.vote_at).max()
  came = person.crossings.filter(it => it > item.vote_at).min()
  if is_interested {
    if person.crossings.has(item.vote_at) { return "had a personal interest.{declared}" }
    doing = if person.is_inside(item.vote_at) {
      "stayed in the room"
    } else if went is none {
      "wasn’t there"
    } else {
      "had left the room"
    }

    return "had a personal interest, and {doing}.{declared}"
  }

  match (went, came) {
    (none, none) => "was absent."
    (none, some(back)) => "didn’t arrive until {clock(back)}."
    (some(out), none) => "had left at {clock(out)}."
    (some(out), some(back)) => "was out of the room from {clock(out)} to {clock(back)}."
  }
}

fn listed(people: [Int]) -> Text {
  var text = ""
  for at, place in people {
    if at > 0 {
      text.add(if at == people.size - 1 { " and " } else { ", " })
    }

    text.add(first_names[place])
  }

  text
}

fn share_words(name: Str) -> Text {
  match name {
    "over_half" | "simple" => "more than half"
    "whole" | "unanimous" => "all"
    else => "at least {name.replace("_", " ")}"
  }
}

fn trustees(count: Int) -> Text {
  if count == 1 { "1 trustee" } else { "{count} trustees" }
}

fn clock(tick: Int) -> Text { "7:{tick.zero_pad(2)} pm" }
