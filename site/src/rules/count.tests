import ./constitution { PropertyRules }
import ./deed_meeting { deed_meeting, outcomes_of }
import ./example { arthur, hall_meeting, helen, joan }
import ./meeting { Totals }
import ./small_meeting { bo }

fn counts(meeting: Meeting) -> List<Count> { meeting.motions.map(it => count_motion(meeting, it)) }

fn polls(meeting: Meeting) -> List<Poll> {
  counts(meeting).map(it => it.poll else panic("a total is unread"))
}

test "the example's motions are counted as they were by hand" {
  found = counts(hall_meeting())
  expect found.all(it => it.in_office == 8)
  expect found.filter_map(it => it.quorum_needed) == [5, 6, 6, 5, 5]
  expect found.map(it => it.eligible) == [6, 6, 7, 6, 4]
  expect found.map(it => it.is_quorate()) == [true, true, true, true, false]
  expect polls(hall_meeting()).map(it => it.votes_needed()) == [4, 4, 4, 4, 3]
  expect polls(hall_meeting())[1].tally == Tally { in_favour: 4, against: 1, abstained: 1 }
}

test "a vote from someone interested, out of office or absent is never tallied" {
  var meeting = hall_meeting()
  meeting.motions[1].votes[each(helen, arthur, joan)] = :in_favour
  expect polls(meeting)[1].tally == Tally { in_favour: 4, against: 1, abstained: 1 }
}

test "an abstention can lose a motion, if the church's rules count it" {
  var meeting = hall_meeting()
  meeting.motions[1].majority = :three_quarters
  expect polls(meeting)[1].has_majority()  // That's 4 out of 5.
  meeting.constitution.counts_abstentions = true
  expect not polls(meeting)[1].has_majority()  // That's 4 out of 6.
}

test "a property motion needs the votes of its share of all those in office" {
  var meeting = deed_meeting()
  meeting.motions[1].totals = Totals { in_favour: 5, against: 1 }
  expect outcomes_of(meeting) == [:carried, :carried]

  for edit motion in meeting.motions { motion.totals = Totals { in_favour: 4, abstained: 2 } }
  expect outcomes_of(meeting) == [:carried, :lost]
  expect polls(meeting).map(it => it.votes_needed()) == [3, 5]
}

test "it needs the deed's majority, though its own is less" {
  var meeting = deed_meeting()
  for at in [6, 7] { meeting.trustees[at].attendance = :present }
  meeting.motions[1].totals = Totals { in_favour: 5, against: 3 }
  expect outcomes_of(meeting)[1] == :lost
  meeting.motions[1].totals = Totals { in_favour: 6, against: 2 }
  expect outcomes_of(meeting)[1] == :carried
}

test "each of its majorities is measured in its own way" {
  var by_deed = deed_meeting(), by_itself = deed_meeting()
  by_deed.constitution.property.majority = :unanimous
  by_deed.motions[1].totals = Totals { in_favour: 5, abstained: 1 }
  expect outcomes_of(by_deed)[1] == :lost

  by_itself.motions[1].majority = :unanimous
  by_itself.motions[1].totals = Totals { in_favour: 5, against: 1 }
  expect outcomes_of(by_itself)[1] == :lost
}

test "an interest can leave a quorum for ordinary business, but not for property" {
  var meeting = deed_meeting()
  meeting.motions[1].interests[bo] = "Bo is the buyer"
  meeting.motions[1].totals.in_favour = 5
  expect outcomes_of(meeting)[1] == :no_quorum
  expect counts(meeting).map(it => (it.eligible, it.quorum_needed else 0)) == [(6, 3), (5, 6)]

  meeting.motions[1].business = :ordinary
  expect outcomes_of(meeting)[1] == :carried
}

test "a smaller quorum for property doesn't replace the ordinary one" {
  var meeting = deed_meeting()
  meeting.constitution.minimum = 7
  meeting.constitution.property = PropertyRules {
    ..meeting.constitution.property,
    minimum: :given(2),
    share: none,
  }

  expect outcomes_of(meeting) == [:no_quorum, :no_quorum]
}
