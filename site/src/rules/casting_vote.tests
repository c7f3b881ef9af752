import ./any_meeting { weeks_later }
import ./constitution { Majority, PropertyRules }
import ./deed_meeting { outcomes_of }
import ./example { pm }
import ./field { Field }
import ./meeting { CastingVote, Meeting, MotionId, Totals, TrusteeId, Vote }
import ./small_meeting { ann, tied_meeting }
import ./verdict { Outcome, judge }

const question = Field.motion(MotionId(1), :casting_vote)

// The outcome with no answer, and then with for, against and not at all.
fn by_answer(change: fn(edit Meeting)) -> List<Outcome> {
  answers: List<CastingVote?> = [none, :in_favour, :against, :unused]
  answers.flat_map(answer => {
    var meeting = tied_meeting(answer: answer)
    change(edit meeting)
    outcomes_of(meeting)
  })
}

const chair_decides: List<Outcome> = [:in_doubt, :carried, :lost, :lost]

fn always(outcome: Outcome) -> List<Outcome> { List.filled(4, outcome) }

fn doubted_fields(meeting: Meeting) -> List<Field> {
  judge(meeting, 0, weeks_later).motion_doubts.map(it => it.field)
}

fn enter_names(edit meeting: Meeting, votes: [Vote]) {
  meeting.motions[0].method = :by_name
  for at, vote in votes { meeting.motions[0].votes[TrusteeId(at + 1)] = vote }
}

test "a tie waits for the answer, and only a casting vote for it carries it" {
  expect by_answer(_ => {}) == chair_decides
  expect doubted_fields(tied_meeting()) == [question]
}

test "it doesn't matter how the chair first voted" {
  counts_abstentions = each(false, true)
  expect by_answer(it => {
    it.constitution.counts_abstentions = counts_abstentions
    enter_names(edit it, [:against, :against, :against, :in_favour, :in_favour, :in_favour])
  }) == chair_decides
}

test "abstentions undo a tie only where they're part of the majority" {
  (counts_abstentions, outcomes) = each((false, chair_decides), (true, always(:lost)))
  expect by_answer(it => {
    it.constitution.counts_abstentions = counts_abstentions
    enter_names(edit it, [:abstained, :abstained, :against, :against, :in_favour, :in_favour])
  }) == outcomes
}

test "no answer is needed or read without the tick and a tie" {
  expect by_answer(it => it.motions[0].totals = Totals { in_favour: 2, against: 4 })
    == always(:lost)
  expect by_answer(it => it.motions[0].totals = Totals { abstained: 6 }) == always(:lost)
  majority = each(Majority.two_thirds, Majority.three_quarters, Majority.unanimous)
  expect by_answer(it => it.motions[0].majority = majority) == always(:lost)
  expect by_answer(it => it.constitution.has_casting_vote = false) == always(:lost)
  expect by_answer(it => it.constitution.minimum = 7) == always(:no_quorum)
  expect by_answer(it => it.motions[0].totals = Totals { in_favour: 4, against: 2 })
    == always(:carried)
}

test "a chair who doesn't count has no casting vote" {
  why = each(0..3)
  expect by_answer(it => {
    it.motions[0].totals = Totals { in_favour: 2, against: 2, abstained: 1 }
    match why {
      0 => it.motions[0].interests[ann] = "Ann is the buyer"
      1 => it.trustees[0].left = pm(7, 45)
      else => it.trustees[0].term_end = it.trustees[0].term_start
    }
  }) == always(:lost)
}

test "a tie is in doubt if no chair is chosen, or the chair isn't listed" {
  chair: TrusteeId? = each(none, TrusteeId(7))
  expect by_answer(it => it.chair = chair) == always(:in_doubt)
  expect doubted_fields(Meeting { ..tied_meeting(), chair }) == [Field.meeting(:chair)]
}

test "neither doubt is raised beside a wrong sum, and the casting vote doesn't make one right" {
  var meeting = tied_meeting()
  meeting.motions[0].totals = Totals { in_favour: 2, against: 2, abstained: 1 }
  sum = Field.motion(MotionId(1), :in_favour)
  expect doubted_fields(meeting) == [sum]
  meeting.motions[0].casting_vote = :in_favour
  expect doubted_fields(meeting) == [sum]
  meeting.chair = none
  expect doubted_fields(meeting) == [sum]
}

test "there's no tie while a vote by name is missing, or a total is unread" {
  var by_name = tied_meeting(), by_totals = tied_meeting()
  enter_names(edit by_name, [:against, :against, :in_favour, :in_favour])
  expect doubted_fields(by_name) == [Field.seat(MotionId(1), TrusteeId(5), :vote)]
  by_totals.motions[0].totals.enter(:abstained, :unread)
  expect doubted_fields(by_totals) == [Field.motion(MotionId(1), :abstained)]
}

test "a casting vote doesn't carry a motion past a stricter rule for property" {
  still_lost: List<Outcome> = [:in_doubt, :lost, :lost, :lost]
  (rules, outcomes) = each(
    (PropertyRules { majority: :two_thirds }, still_lost),
    (PropertyRules { support: :over_half }, still_lost),
    (PropertyRules { minimum: :given(7) }, always(:no_quorum)),
    (PropertyRules { minimum: :given(6), support: :half }, chair_decides),
    (PropertyRules { majority: :simple }, chair_decides),
  )

  expect by_answer(it => {
    it.constitution.property = PropertyRules { ..rules, source: "clause 20" }
    it.motions[0].business = :property
  }) == outcomes
}

test "one for, one against and a casting vote aren't two thirds" {
  expect by_answer(it => {
    it.constitution.property = PropertyRules { source: "clause 20", majority: :two_thirds }
    it.motions[0].business = :property
    it.motions[0].totals = Totals { in_favour: 1, against: 1, abstained: 4 }
  })[1] == :lost
}
