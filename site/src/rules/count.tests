import ./example { arthur, hall_meeting, helen, joan }

fn counts(meeting: Meeting) -> List<Count> { meeting.motions.map(it => count_motion(meeting, it)) }

test "the example's motions are counted as they were by hand" {
  found = counts(hall_meeting())
  expect found.all(it => it.in_office == 8 and it.quorum == 5)
  expect found.map(it => it.eligible) == [6, 6, 7, 6, 4]
  expect found.map(it => it.is_quorate()) == [true, true, true, true, false]
  expect found.map(it => it.votes_needed) == [4, 4, 4, 4, 3]
  expect found[1].tally == Tally { in_favour: 4, against: 1, abstained: 1 }
}

test "a vote from someone interested, out of office or absent is never tallied" {
  var meeting = hall_meeting()
  meeting.motions[1].votes[each(helen, arthur, joan)] = :in_favour
  expect counts(meeting)[1].tally == Tally { in_favour: 4, against: 1, abstained: 1 }
}

test "an abstention can lose a motion, if the church's rules count it" {
  var meeting = hall_meeting()
  meeting.motions[1].majority = :three_quarters
  expect counts(meeting)[1].has_majority()  // That's 4 out of 5.
  meeting.constitution.counts_abstentions = true
  expect not counts(meeting)[1].has_majority()  // That's 4 out of 6.
}
