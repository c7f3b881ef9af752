import ./any_meeting { Person, Sketch, today }
import ./example { hall_meeting }
import ./verdict { Outcome, judge_all }

test "the example has extracts for just the two motions that were carried" {
  extracts = issue_all(hall_meeting(), today)
  expect extracts.map(it => it.number) == [1, 2]
  expect extracts[1].left_out.map(it => it.trustee.name)
    == ["Helen Marsh", "Arthur Penrose", "Joan Whitlock"]
}

// A slow and separate reading of the rules, which works in twelfths and shares no code with them.
fn expected_outcome(sketch: Sketch) -> Outcome {
  serving = sketch.people.filter(it => it.term is :running | :first_day | :last_day)
  if serving.any(it => not it.is_interested() and is_at_the_door(it, sketch.vote_at)) {
    return :in_doubt
  }

  eligible = sketch.people.count(it => sketch.may_vote(it))
  if eligible < sketch.minimum { return :no_quorum }
  if sketch.share is some(share) and not is_share(eligible, serving.size, share.name) {
    return :no_quorum
  }

  in_favour = sketch.votes(:in_favour)
  voters = if sketch.counts_abstentions { eligible } else { eligible - sketch.votes(:abstained) }
  if in_favour > 0 and is_share(in_favour, voters, sketch.majority.name) { :carried } else { :lost }
}

fn is_at_the_door(person: Person, tick: Int) -> Bool {
  match person.moves {
    :stays | :away => false
    :arrives(at) | :leaves(at) => at == tick
    :steps_out(a, b) => a == tick or b == tick
  }
}

fn is_share(part: Int, whole: Int, name: Str) -> Bool {
  12 * part >= match name {
    "one_third" => 4 * whole
    "half" => 6 * whole
    "over_half" | "simple" => 6 * whole + 1
    "two_thirds" => 8 * whole
    "three_quarters" => 9 * whole
    else => 12 * whole
  }
}

test "verdicts and extracts agree with a plain model" (sketch: Sketch) {
  meeting = sketch.meeting()
  expected = expected_outcome(sketch)
  expect judge(meeting, 0, today).outcome == expected
  expect (issue(meeting, 0, today) is not none) == (expected == :carried)
}

test "entries that make no sense are judged without a panic, and get no extract" (
  meeting: Meeting,
) {
  unnamed = Meeting { ..meeting, church: "" }
  expect judge_all(unnamed, today).all(verdict => verdict.outcome == :in_doubt)
  expect issue_all(unnamed, today).is_empty()
}
