// The arithmetic of one motion: who counts, how many are needed, and how they voted.
import ./constitution { Constitution, Majority, Share }
import ./meeting { CastingVote, Meeting, Motion, Vote }
import ./promises { held_office, votes_of }
import ./seats { Seat, seat_of }

pub data Tally { in_favour: Size, against: Size, abstained: Size }

pub fn Tally.total(self) -> Int { @in_favour + @against + @abstained }

// What a share of the votes is measured against.
pub table Base | words: Str {
  votes_cast   | "the votes for and against"
  eligible     | "the eligible trustees present"
  in_office    | "the trustees in office"
}

// One rule's demand on a motion: `needed` votes in favour, which is `share` of the `whole`.
pub data Hurdle {
  share: Share,
  base: Base,
  whole: Size,
  needed: Int,
  // Whether the chair's casting vote makes up the last of them. It's never part of the tally.
  is_met_by_casting_vote: Bool = false,
}

pub fn Hurdle.rule(self) -> Text { "{@share.words} of {@base.words}" }

pub fn Hurdle.is_met_by(self, tally: Tally) -> Bool {
  tally.in_favour >= @needed or @is_met_by_casting_vote
}

// Where a tie stands, under rules that give the chair a casting vote.
pub type Tie = no_chair | chair_left_out | put_to_chair(CastingVote?)

pub data Count {
  seats: List<Seat>,
  in_office: Size,
  eligible: Size,
  // For a property motion, this is the greater of the two quorums.
  quorum: Int?,
  tally: Tally,
  // This is false while a total is unread. The tally then has 0 for it, so no sum can be relied on.
  is_tally_known: Bool,
  // This is none unless the motion is tied and the rules give the chair a casting vote.
  tie: Tie?,
  majority: Hurdle,
  // These two come from the rules for property.
  least_majority: Hurdle?,
  support: Hurdle?,
}

pub fn Count.votes_needed(self) -> Int {
  max(@majority.needed, max(@least_majority?.needed else 0, @support?.needed else 0))
}

pub fn Count.is_quorate(self) -> Bool { @quorum is some(quorum) and @eligible >= quorum }

// Without a quorum, no number of votes would do. With one, it may depend on how many were cast.
pub fn Count.votes_to_carry(self) -> Int? {
  if @is_quorate() and @is_tally_known { @votes_needed() } else { none }
}

pub fn Count.adds_up(self) -> Bool { @tally.total() == @eligible }

pub fn Count.has_majority(self) -> Bool {
  @majority.is_met_by(@tally)
    and (@least_majority.map(it => it.is_met_by(@tally)) else true)
    and (@support.map(it => it.is_met_by(@tally)) else true)
}

pub fn count_motion(meeting: Meeting, motion: Motion) -> Count {
  claim identical(result.seats, meeting.trustees.map(it => seat_of(meeting, motion, it)))
  claim result.in_office == meeting.trustees.count(it => held_office(meeting, it))
  claim result.eligible == promises.eligible_present(meeting, motion)
  claim result.quorum == meeting.constitution.quorum_for(motion.business, result.in_office)
  claim result.is_quorate() == promises.has_quorum(meeting, motion)
  claim result.tally.in_favour == votes_of(meeting, motion, :in_favour)
  claim result.tally.against == votes_of(meeting, motion, :against)
  claim result.tally.abstained == votes_of(meeting, motion, :abstained)
  claim result.is_tally_known == promises.totals_were_read(motion)
  claim result.has_majority() == promises.has_majority(meeting, motion)
  claim (result.tie is not none)
    == (meeting.constitution.has_casting_vote and promises.is_tied(meeting, motion))
  claim if result.tie is some(tie) {
    match tie {
      :no_chair => not promises.has_chair(meeting)
      :chair_left_out => promises.has_chair(meeting) and not promises.chair_counts(meeting, motion)
      :put_to_chair(answer) =>
        promises.chair_counts(meeting, motion) and answer == motion.casting_vote
    }
  }

  // All that's said or asked about a tie comes from this, so no vote may be unaccounted for.
  claim if result.tie is not none {
    result.tally.total() == result.eligible and promises.totals_were_read(motion)
  }

  claim result.majority.is_met_by_casting_vote == promises.has_casting_vote_for(meeting, motion)

  seats = meeting.trustees.map(trustee => seat_of(meeting, motion, trustee))
  in_office = seats.count(seat => seat.office == :in_office)
  eligible = seats.count(seat => seat.counts())
  tally = tally_of(motion, seats)
  rules = meeting.constitution
  extra = rules.extra_for(motion.business)
  quorum = rules.quorum_for(motion.business, in_office)
  is_quorate = quorum is some(fewest) and eligible >= fewest
  is_tally_known = motion.method == :by_name or Vote.all.all(it => not motion.totals.unread.has(it))
  is_complete = is_tally_known and tally.total() == eligible
  tie = if is_quorate and is_complete { tie_of(meeting, motion, seats, tally) } else { none }

  Count {
    seats,
    in_office,
    eligible,
    quorum,
    tally,
    is_tally_known,
    tie,
    majority: majority_hurdle(rules, motion.majority, eligible, tally, tie),
    least_majority: extra.majority.map(it => majority_hurdle(rules, it, eligible, tally, tie)),
    support: extra.support.map(share => Hurdle {
      share,
      base: :in_office,
      whole: in_office,
      needed: share.fewest_of(in_office),
    }),
  }
}

// This is only for a motion that has a quorum, and whose votes add up.
fn tie_of(meeting: Meeting, motion: Motion, seats: [Seat], tally: Tally) -> Tie? {
  rules = meeting.constitution
  if not rules.has_casting_vote or motion.majority != :simple { return none }
  if tally.in_favour != tally.against or tally.in_favour == 0 { return none }
  if rules.counts_abstentions and tally.abstained > 0 { return none }

  if not seats.any(it => it.trustee.id == meeting.chair) { return :no_chair }
  if not seats.any(it => it.trustee.id == meeting.chair and it.counts()) { return :chair_left_out }
  :put_to_chair(motion.casting_vote)
}

fn majority_hurdle(
  rules: Constitution,
  majority: Majority,
  eligible: Size,
  tally: Tally,
  tie: Tie?,
) -> Hurdle {
  base: Base = if rules.is_of_everyone(majority) { :eligible } else { :votes_cast }
  whole = if base == :eligible { eligible } else { tally.in_favour + tally.against }
  Hurdle {
    share: majority.share,
    base,
    whole,
    needed: majority.votes_needed(whole),
    is_met_by_casting_vote: majority == :simple and tie is some(:put_to_chair(some(:in_favour))),
  }
}

fn tally_of(motion: Motion, seats: [Seat]) -> Tally {
  match motion.method {
    :by_name => Tally {
      in_favour: valid_votes(seats, :in_favour),
      against: valid_votes(seats, :against),
      abstained: valid_votes(seats, :abstained),
    }
    :by_totals => Tally {
      in_favour: motion.totals.in_favour,
      against: motion.totals.against,
      abstained: motion.totals.abstained,
    }
  }
}

fn valid_votes(seats: [Seat], vote: Vote) -> Size {
  seats.count(seat => seat.counts() and seat.vote == vote)
}
