// An extract certifies one resolution. Only `issue` can make one, so these claims hold for every
// extract that the page is given to draw.
import ./count { Hurdle, Tally }
import ./meeting { Meeting, Motion }
import ./promises {
  eligible_present, has_casting_vote_for, has_majority, has_quorum, held_office, is_eligible,
  votes_of,
}
import ./seats { Seat }
import ./settled { business_is_settled, motion_is_settled }
import ./verdict { judge }
import ./when { Now }

pub type Extract {
  pub readonly meeting: Meeting,
  pub readonly motion: Motion,
  pub readonly number: Int,
  pub readonly counted: List<Seat>,
  pub readonly left_out: List<Seat>,
  pub readonly in_office: Size,
  pub readonly ordinary_quorum: Int,
  pub readonly tally: Tally,
  pub readonly majority: Hurdle,
  pub readonly least_majority: Hurdle?,
  pub readonly support: Hurdle?,
  pub readonly issued_at: Now,
}
  // Its number is its motion's place on the agenda.
  claim 1 <= @number <= @meeting.motions.size and identical(@motion, @meeting.motions[@number - 1])
  // No extract is issued for a motion that failed, or that has a doubt.
  claim motion_is_settled(@meeting, @motion, @issued_at)
  claim business_is_settled(@meeting, @motion.business)
  claim has_quorum(@meeting, @motion) and has_majority(@meeting, @motion)
  // Nobody who was absent, out of office or interested is counted, and nobody else is left out.
  claim every seat in @counted { is_eligible(@meeting, @motion, seat.trustee) }
  claim every seat in @left_out { not is_eligible(@meeting, @motion, seat.trustee) }
  claim @counted.size == eligible_present(@meeting, @motion)
  claim @counted.size + @left_out.size == @meeting.trustees.size
  // Each trustee is named once, on one list or the other, with the vote that was entered for them.
  claim identical(
    @counted.map(it => it.trustee),
    @meeting.trustees.filter(it => is_eligible(@meeting, @motion, it)),
  )
  claim identical(
    @left_out.map(it => it.trustee),
    @meeting.trustees.filter(it => not is_eligible(@meeting, @motion, it)),
  )
  claim every seat in @counted {
    seat.counts() and seat.vote == @motion.votes.get(seat.trustee.id)
  }
  // The ordinary quorum that's stated is the fewest that the church's rule allows.
  claim @in_office == @meeting.trustees.count(it => held_office(@meeting, it))
  claim @meeting.constitution.is_quorum(@ordinary_quorum, @in_office)
  claim not @meeting.constitution.is_quorum(@ordinary_quorum - 1, @in_office)
  // The votes are the ones that were entered, and add up exactly to those counted.
  claim @tally.in_favour == votes_of(@meeting, @motion, :in_favour)
  claim @tally.against == votes_of(@meeting, @motion, :against)
  claim @tally.abstained == votes_of(@meeting, @motion, :abstained)
  claim @tally.in_favour + @tally.against + @tally.abstained == @counted.size
  // Whatever rules are entered, nobody is asked to sign for an empty room or a minority.
  claim @counted.size >= @ordinary_quorum >= 1 and @tally.in_favour >= @tally.against
  // It rests on the chair's casting vote exactly when the votes were equal.
  claim @majority.is_met_by_casting_vote == (@tally.in_favour == @tally.against)
  claim @majority.is_met_by_casting_vote == has_casting_vote_for(@meeting, @motion)

pub fn issue(meeting: Meeting, index: Size, now: Now) -> Extract? {
  require index < meeting.motions.size
  claim (result is not none) == (judge(meeting, index, now).outcome == :carried)
  claim if result is some(extract) {
    extract.meeting == meeting and extract.motion == meeting.motions[index]
  }

  claim if result is some(extract) { extract.number == index + 1 }

  verdict = judge(meeting, index, now)
  if verdict.outcome != :carried { return none }

  count = verdict.count
  poll = try count.poll

  // These steps only make the proof of the two lists quicker.
  prove identical(count.seats.map(it => it.trustee), meeting.trustees)
  prove every seat in count.seats {
    seat.counts() == is_eligible(meeting, verdict.motion, seat.trustee)
  }

  Extract {
    meeting,
    motion: verdict.motion,
    number: verdict.number,
    counted: count.seats.filter(seat => seat.counts()),
    left_out: count.seats.filter(seat => not seat.counts()),
    in_office: count.in_office,
    ordinary_quorum: try meeting.constitution.quorum(count.in_office),
    tally: poll.tally,
    majority: poll.majority,
    least_majority: poll.least_majority,
    support: poll.support,
    issued_at: now,
  }
}

pub fn issue_all(meeting: Meeting, now: Now) -> List<Extract> {
  // Every motion that's carried has one extract, in the order of the agenda, and no other has any.
  claim every extract in result { identical(extract.meeting, meeting) }
  claim result.map(it => it.number) == carried_among(meeting, meeting.motions.size, now)

  var extracts = List<Extract>()
  for index in 0..meeting.motions.size {
    if issue(meeting, index, now) is some(extract) { extracts.push(extract) }
  }

  extracts
}

// The numbers of the motions that were carried, among the first few on the agenda.
spec fn carried_among(meeting: Meeting, first: Int, now: Now) -> [Int] {
  if not (1 <= first <= meeting.motions.size) { return [] }
  earlier = carried_among(meeting, first - 1, now)
  if judge(meeting, first - 1, now).outcome == :carried { earlier + [first] } else { earlier }
}
