// A slow and separate reading of the rules, which works from a sketch and shares no code with them.
import ./any_meeting { Item, Sketch, first_names, places }
import ./meeting { Vote }
import ./verdict { Outcome }

// The reasons for which a motion can be in doubt. A trustee is named by their place in the list.
pub type Query =
  | same_movers
  | proposer
  | seconder
  | stayed(Int)
  | at_the_door(Int)
  | stray_vote(Int)
  | no_vote(Int)
  | sum

pub fn queries(sketch: Sketch, item: Item) -> List<Query> {
  var found = List<Query>()
  if item.proposer is not none and item.proposer == item.seconder {
    found.push(:same_movers)
  } else {
    if item.proposer is some(place) and is_shut_out(sketch, item, place) { found.push(:proposer) }
    if item.seconder is some(place) and is_shut_out(sketch, item, place) { found.push(:seconder) }
  }

  for place, person in sketch.people {
    is_out = is_shut_out(sketch, item, place)
    must_leave = sketch.requires_withdrawal and item.interested.has(place)
    if must_leave and person.is_inside(item.vote_at) { found.push(:stayed(place)) }
    if person.crossings.has(item.vote_at) and (must_leave or not is_out) {
      found.push(:at_the_door(place))
    }

    if item.method == :by_name and is_out and sketch.has_name_entered(item, place) {
      found.push(:stray_vote(place))
    }
  }

  counted = voters(sketch, item).size
  total = Vote.all.sum(vote => tally(sketch, item, vote))
  if total > counted or (total < counted and counted >= quorum(sketch)) {
    found.push(
      if item.method == :by_name and item.slip is :missed_name(place) {
        :no_vote(place)
      } else {
        :sum
      }
    )
  }

  found
}

fn is_shut_out(sketch: Sketch, item: Item, place: Int) -> Bool {
  person = sketch.people[place]
  is_outside = not person.is_inside(item.vote_at) and not person.crossings.has(item.vote_at)
  is_outside or item.interested.has(place) or not person.serves()
}

pub fn outcome(sketch: Sketch, item: Item) -> Outcome {
  if sketch.chair is some(place) and sketch.people[place].stays_away() { return :in_doubt }
  if not queries(sketch, item).is_empty() { return :in_doubt }

  counted = voters(sketch, item).size
  if counted < quorum(sketch) { return :no_quorum }

  in_favour = tally(sketch, item, :in_favour)
  whole = if sketch.counts_abstentions {
    counted
  } else {
    counted - tally(sketch, item, :abstained)
  }

  if in_favour > 0 and is_share(in_favour, whole, item.majority.name) { :carried } else { :lost }
}

fn voters(sketch: Sketch, item: Item) -> List<Int> {
  places().filter(place => sketch.may_vote(item, place))
}

fn tally(sketch: Sketch, item: Item, vote: Vote) -> Int {
  if item.method == :by_totals { return sketch.hands_entered(item, vote) }
  voters(sketch, item)
    .count(place => sketch.has_name_entered(item, place) and item.votes[place] == vote)
}

fn quorum(sketch: Sketch) -> Int {
  serving = sketch.people.count(it => it.serves())
  var fewest: Int = sketch.minimum
  while sketch.share is some(share) and not is_share(fewest, serving, share.name) { fewest += 1 }
  fewest
}

// This works in twelfths.
fn is_share(part: Int, whole: Int, name: Str) -> Bool {
  12 * part >= match name {
    "one_third" => 4 * whole
    "half" => 6 * whole
    "over_half" | "simple" => 6 * whole + 1
    "two_thirds" => 8 * whole
    "three_quarters" => 9 * whole
    else => 12 * whole
  }
}
