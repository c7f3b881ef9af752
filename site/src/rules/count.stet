// The arithmetic of one motion: who counts, how many are needed, and how they voted.
import ./constitution { Constitution, Majority, Share }
import ./meeting { CastingVote, Meeting, Motion, Vote }
import ./promises { held_office, votes_of }
import ./seats { Seat, seat_of }

pub data Tally { in_favour: Size, against: Size, abstained: Size }

pub fn Tally.total(self) -> Int { @in_favour + @against + @abstained }

// What a share of the votes is measured against.
pub table Base | words: Str {
  votes_cast   | "the votes for and against"
  eligible     | "the eligible trustees present"
  in_office    | "the trustees in office"
}

// One rule's demand on a motion: `needed` votes in favour, which is `share` of the `whole`.
pub data Hurdle {
  share: Share,
  base: Base,
  whole: Size,
  needed: Int,
  // Whether the chair's casting vote makes up the last of them. It's never part of the tally.
  is_met_by_casting_vote: Bool = false,
}

pub fn Hurdle.rule(self) -> Text { "{@share.words} of {@base.words}" }

pub fn Hurdle.is_met_by(self, tally: Tally) -> Bool {
  tally.in_favour >= @needed or @is_met_by_casting_vote
}

// Where a tie stands, under rules that give the chair a casting vote.
pub type Tie = no_chair | chair_left_out | put_to_chair(CastingVote?)

// The votes, and all that's worked out from them.
pub data Poll {
  tally: Tally,
  // This is none unless the motion is tied and the rules give the chair a casting vote.
  tie: Tie?,
  majority: Hurdle,
  // These two come from the rules for property.
  least_majority: Hurdle?,
  support: Hurdle?,
}

pub fn Poll.votes_needed(self) -> Int {
  max(@majority.needed, max(@least_majority?.needed else 0, @support?.needed else 0))
}

pub fn Poll.has_majority(self) -> Bool {
  @majority.is_met_by(@tally)
    and (@least_majority.map(it => it.is_met_by(@tally)) else true)
    and (@support.map(it => it.is_met_by(@tally)) else true)
}

pub data Count {
  seats: List<Seat>,
  in_office: Size,
  eligible: Size,
  // For a property motion, this is the greater of the ordinary quorum and the one for property.
  quorum_needed: Int?,
  // This is none while a total is unread, so that nothing can be worked out from the others.
  poll: Poll? = none,
}

pub fn Count.is_quorate(self) -> Bool { @quorum_needed is some(quorum) and @eligible >= quorum }

pub fn Count.adds_up(self, tally: Tally) -> Bool { tally.total() == @eligible }

// Without a quorum, no number of votes would do. With one, it may depend on how many were cast.
pub fn Count.votes_to_carry(self) -> Int? {
  if @is_quorate() { @poll.map(it => it.votes_needed()) } else { none }
}

pub fn count_motion(meeting: Meeting, motion: Motion) -> Count {
  claim identical(result.seats, meeting.trustees.map(it => seat_of(meeting, motion, it)))
  claim result.in_office == meeting.trustees.count(it => held_office(meeting, it))
  claim result.eligible == promises.eligible_present(meeting, motion)
  claim result.quorum_needed == meeting.constitution.quorum_for(motion.business, result.in_office)
  claim result.is_quorate() == promises.has_quorum(meeting, motion)
  claim (result.poll is not none) == promises.totals_were_read(motion)

  spec tally = result.poll?.tally
  claim if tally is some(votes) { votes.in_favour == votes_of(meeting, motion, :in_favour) }
  claim if tally is some(votes) { votes.against == votes_of(meeting, motion, :against) }
  claim if tally is some(votes) { votes.abstained == votes_of(meeting, motion, :abstained) }
  claim if result.poll is some(poll) {
    poll.has_majority() == promises.has_majority(meeting, motion)
  }

  claim (result.poll?.tie is not none)
    == (meeting.constitution.has_casting_vote and promises.is_tied(meeting, motion))
  claim if result.poll?.tie is some(tie) {
    match tie {
      :no_chair => not promises.has_chair(meeting)
      :chair_left_out => promises.has_chair(meeting) and not promises.chair_counts(meeting, motion)
      :put_to_chair(answer) =>
        promises.chair_counts(meeting, motion) and answer == motion.casting_vote
    }
  }

  // All that's said or asked about a tie comes from this, so no vote may be unaccounted for.
  claim if result.poll is some(poll) and poll.tie is not none {
    poll.tally.total() == result.eligible and promises.totals_were_read(motion)
  }

  claim (result.poll is some(poll) and poll.majority.is_met_by_casting_vote)
    == promises.has_casting_vote_for(meeting, motion)

  seats = meeting.trustees.map(trustee => seat_of(meeting, motion, trustee))
  in_office = seats.count(seat => seat.office == :in_office)
  eligible = seats.count(seat => seat.counts())
  quorum_needed = meeting.constitution.quorum_for(motion.business, in_office)
  var count = Count { seats, in_office, eligible, quorum_needed }
  count.poll = poll_of(meeting, motion, count)
  count
}

fn poll_of(meeting: Meeting, motion: Motion, count: Count) -> Poll? {
  tally = try tally_of(motion, count.seats)
  tie = tie_of(meeting, motion, count, tally)
  rules = meeting.constitution
  extra = rules.extra_for(motion.business)

  Poll {
    tally,
    tie,
    majority: majority_hurdle(rules, motion.majority, count.eligible, tally, tie),
    least_majority: extra.majority.map(
      it => majority_hurdle(rules, it, count.eligible, tally, tie)
    ),
    support: extra.support.map(share => Hurdle {
      share,
      base: :in_office,
      whole: count.in_office,
      needed: share.fewest_of(count.in_office),
    }),
  }
}

fn tie_of(meeting: Meeting, motion: Motion, count: Count, tally: Tally) -> Tie? {
  rules = meeting.constitution
  is_tied = count.is_quorate()
    and count.adds_up(tally)
    and motion.majority == :simple
    and tally.in_favour == tally.against
    and tally.in_favour > 0
    and not (rules.counts_abstentions and tally.abstained > 0)
  if not is_tied or not rules.has_casting_vote { return none }

  seats = count.seats
  if not seats.any(it => it.trustee.id == meeting.chair) { return :no_chair }
  if not seats.any(it => it.trustee.id == meeting.chair and it.counts()) { return :chair_left_out }
  :put_to_chair(motion.casting_vote)
}

fn majority_hurdle(
  rules: Constitution,
  majority: Majority,
  eligible: Size,
  tally: Tally,
  tie: Tie?,
) -> Hurdle {
  base: Base = if rules.is_of_everyone(majority) { :eligible } else { :votes_cast }
  whole = if base == :eligible { eligible } else { tally.in_favour + tally.against }
  Hurdle {
    share: majority.share,
    base,
    whole,
    needed: majority.votes_needed(whole),
    is_met_by_casting_vote: majority == :simple and tie is some(:put_to_chair(some(:in_favour))),
  }
}

fn tally_of(motion: Motion, seats: [Seat]) -> Tally? {
  match motion.method {
    :by_name => Tally {
      in_favour: valid_votes(seats, :in_favour),
      against: valid_votes(seats, :against),
      abstained: valid_votes(seats, :abstained),
    }
    :by_totals => Tally {
      in_favour: try motion.totals.known(:in_favour),
      against: try motion.totals.known(:against),
      abstained: try motion.totals.known(:abstained),
    }
  }
}

fn valid_votes(seats: [Seat], vote: Vote) -> Size {
  seats.count(seat => seat.counts() and seat.vote == vote)
}
