// What would make a lawyer throw the record out. These don't ask what's settled, so they would
// catch a rule that was dropped from both the doubts and settled.stet.
import ./constitution { Constitution, PropertyRules, reaches }
import ./extract { Extract, issue }
import ./meeting { Break, Meeting, Motion, Trustee, TrusteeId, Vote }
import ./promises {
  chair_counts, eligible_present, is_tied, has_casting_vote_for, has_majority, has_quorum,
  held_office, is_eligible, votes_of, wins_by,
}
import ./settled {
  business_is_settled, meeting_is_settled, motion_is_settled, movers_are_settled, seat_is_settled,
  tie_is_settled, was_away,
}
import ./verdict { judge }
import ./when { Now }

spec fn came_or_went_at_the_vote(trustee: Trustee, motion: Motion) -> Bool {
  vote = motion.voted_at
  trustee.arrived == vote
    or trustee.left == vote
    or any spell in trustee.breaks { spell.went_out == vote or spell.came_back == vote }
}

spec fn names_one_who_counts(meeting: Meeting, motion: Motion, mover: TrusteeId?) -> Bool {
  mover is none or any trustee in meeting.trustees {
    trustee.id == mover and is_eligible(meeting, motion, trustee)
  }
}

pub proof fn nothing_is_decided_on_a_guess(meeting: Meeting, index: Size, now: Now) {
  require index < meeting.motions.size
  require judge(meeting, index, now).outcome != :in_doubt

  spec motion = meeting.motions[index]

  // No entry that the form turned down is taken for a blank.
  claim every trustee in meeting.trustees {
    not trustee.unread.has(:term_end)
      and if trustee.attendance == :present {
        not trustee.unread.has(:arrived) and not trustee.unread.has(:left)
      }
  }

  claim if motion.method == :by_totals {
    every vote: Vote { not motion.totals.unread.has(vote) }
  }

  // A trustee with a right to vote is left out only if they were certainly away.
  claim every trustee in meeting.trustees {
    if held_office(meeting, trustee) and not motion.interests.has(trustee.id) {
      is_eligible(meeting, motion, trustee) != was_away(trustee, motion)
        and if came_or_went_at_the_vote(trustee, motion) { was_away(trustee, motion) }
    }
  }

  // An interested trustee who had to leave the room had certainly left it.
  claim every trustee in meeting.trustees {
    if meeting.constitution.requires_withdrawal
        and motion.interests.has(trustee.id)
        and trustee.attendance == :present {
      was_away(trustee, motion)
    }
  }

  // Nobody who doesn't count has a vote entered, or proposed or seconded the motion.
  claim every trustee in meeting.trustees {
    if motion.method == :by_name and motion.votes.has(trustee.id) {
      is_eligible(meeting, motion, trustee)
    }
  }

  claim names_one_who_counts(meeting, motion, motion.proposer)
  claim names_one_who_counts(meeting, motion, motion.seconder)

  // The vote was taken while the meeting was open, on a day that has come.
  claim meeting.date is some(day) and day <= now.day
  claim meeting.opened is some(opened)
    and meeting.closed is some(closed)
    and motion.voted_at is some(vote)
    and opened <= vote <= closed
}

// Leaving a trustee out of those in office lowers the quorum, so it needs a date that's believable.
pub proof fn nobody_is_written_out_of_office(
  meeting: Meeting,
  index: Size,
  now: Now,
  trustee: Trustee,
) {
  require index < meeting.motions.size
  require judge(meeting, index, now).outcome != :in_doubt
  require meeting.trustees.has(trustee) and not held_office(meeting, trustee)

  claim meeting.date is some(day)
    and trustee.term_start is some(start)
    and ((trustee.term_end is some(end) and start <= end < day)
      or (day < start and start.day_number() <= day.day_number() + 365))
}

// Each trustee's comings and goings are ones that a person could have made.
pub proof fn nobody_is_in_two_places(meeting: Meeting, index: Size, now: Now, trustee: Trustee) {
  require index < meeting.motions.size
  require judge(meeting, index, now).outcome != :in_doubt
  require meeting.trustees.has(trustee) and trustee.attendance == :present

  claim every spell in trustee.breaks {
    spell.went_out is some(out)
      and spell.came_back is some(back)
      and (trustee.arrived else out) <= out <= back <= (trustee.left else back)
  }

  claim every later in 0..trustee.breaks.size {
    every earlier in 0..later {
      is_back_for(trustee.breaks[earlier], trustee.breaks[later])
        or is_back_for(trustee.breaks[later], trustee.breaks[earlier])
    }
  }
}

spec fn is_back_for(first: Break, next: Break) -> Bool {
  first.came_back is some(back) and next.went_out is some(out) and back <= out
}

// This holds whatever the church's rule on abstentions.
pub proof fn unanimous_means_everyone(meeting: Meeting, index: Size, now: Now) {
  require index < meeting.motions.size and meeting.motions[index].majority == :unanimous
  require judge(meeting, index, now).outcome == :carried

  spec motion = meeting.motions[index]
  claim votes_of(meeting, motion, :in_favour) == eligible_present(meeting, motion)
}

pub proof fn nobody_is_taken_by_surprise(
  meeting: Meeting,
  index: Size,
  now: Now,
  trustee: Trustee,
) {
  require index < meeting.motions.size
  require judge(meeting, index, now).outcome != :in_doubt
  require meeting.trustees.has(trustee) and held_office(meeting, trustee)
  require trustee.notice != :waived

  spec motion = meeting.motions[index]
  spec rules = meeting.constitution
  claim if rules.notice is :given(days) { was_warned(meeting, trustee, days) }
  claim if motion.business == :property and rules.property.notice is :given(days) {
    was_warned(meeting, trustee, days)
  }

  claim if motion.business == :property and not motion.was_named_in_notice {
    rules.notice is :blank and rules.property.notice is :blank
  }

  // Nobody is taken to have had a notice that went to the trustees before they were one.
  claim if rules.period_for(motion.business) is not :blank and trustee.notice != :own_date {
    meeting.notice_date is :given(sent) and trustee.term_start is some(start) and not (sent < start)
  }
}

spec fn was_warned(meeting: Meeting, trustee: Trustee, days: Int) -> Bool {
  day = meeting.date else return false
  match (trustee.notice, meeting.notice_date, trustee.notice_date) {
    (:common, :given(sent), _) | (:own_date, _, :given(sent)) =>
      day.day_number() - sent.day_number() - 1 >= days
    else => false
  }
}

pub proof fn no_rule_is_overlooked(meeting: Meeting, index: Size, now: Now) {
  require index < meeting.motions.size
  require judge(meeting, index, now).outcome != :in_doubt

  spec business = meeting.motions[index].business
  spec property = meeting.constitution.property
  claim meeting.constitution.notice is not :unread
  claim if business == :property {
    property.notice is not :unread and property.minimum is not :unread
  }

  claim if business is none { property == PropertyRules { source: property.source } }
}

pub proof fn property_meets_the_deed(meeting: Meeting, index: Size, now: Now) {
  require index < meeting.motions.size and meeting.motions[index].business == :property
  require judge(meeting, index, now).outcome == :carried

  spec motion = meeting.motions[index]
  spec rules = meeting.constitution.property
  spec counted = eligible_present(meeting, motion)
  spec serving = meeting.trustees.count(it => held_office(meeting, it))
  claim if rules.minimum is :given(minimum) { counted >= minimum }
  claim if rules.share is some(share) { reaches(counted, serving, share) }
  claim if rules.majority is some(least) {
    wins_by(meeting, motion, least) or (least == :simple and has_casting_vote_for(meeting, motion))
  }

  claim if rules.support is some(share) {
    reaches(votes_of(meeting, motion, :in_favour), serving, share)
  }
}

// `other` is the same meeting, but with this motion marked as ordinary.
pub proof fn property_is_never_easier(meeting: Meeting, other: Meeting, index: Size, now: Now) {
  require index < meeting.motions.size and index < other.motions.size
  require identical(other, Meeting { ..meeting, motions: other.motions })
  require identical(other.motions[index], Motion { ..meeting.motions[index], business: :ordinary })
  require judge(meeting, index, now).outcome == :carried

  claim if judge(other, index, now) returns verdict { verdict.outcome == :carried }

  spec motion = meeting.motions[index]
  spec ordinary = other.motions[index]
  prove meeting_is_settled(other, now.day)
  prove business_is_settled(other, ordinary.business)
  prove eligible_present(other, ordinary) == eligible_present(meeting, motion)
  prove every vote: Vote {
    votes_of(other, ordinary, vote) == votes_of(meeting, motion, vote)
  }

  prove has_quorum(other, ordinary) and has_majority(other, ordinary)
  prove movers_are_settled(other, ordinary)
  prove every trustee in other.trustees { seat_is_settled(other, ordinary, trustee) }
  prove motion_is_settled(other, ordinary, now)
}

// `other` is the same meeting, but without the tick, and with any answer at all for this motion.
pub proof fn a_casting_vote_changes_only_a_tie(
  meeting: Meeting,
  other: Meeting,
  index: Size,
  now: Now,
) {
  require index < meeting.motions.size and index < other.motions.size
  require identical(other.constitution, Constitution {
    ..meeting.constitution,
    has_casting_vote: false,
  })

  require identical(other, Meeting {
    ..meeting,
    constitution: other.constitution,
    motions: other.motions,
  })

  require identical(other.motions[index], Motion {
    ..meeting.motions[index],
    casting_vote: other.motions[index].casting_vote,
  })

  require not (meeting.constitution.has_casting_vote and is_tied(meeting, meeting.motions[index]))

  claim if judge(meeting, index, now) returns verdict and judge(other, index, now) returns without {
    verdict.outcome == without.outcome
  }

  spec motion = meeting.motions[index]
  spec plain = other.motions[index]
  prove meeting_is_settled(other, now.day) == meeting_is_settled(meeting, now.day)
  prove business_is_settled(other, plain.business) == business_is_settled(meeting, motion.business)
  prove eligible_present(other, plain) == eligible_present(meeting, motion)
  prove every vote: Vote {
    votes_of(other, plain, vote) == votes_of(meeting, motion, vote)
  }

  prove has_quorum(other, plain) == has_quorum(meeting, motion)
  prove has_majority(other, plain) == has_majority(meeting, motion)
  prove movers_are_settled(other, plain) == movers_are_settled(meeting, motion)
  prove every trustee in other.trustees {
    seat_is_settled(other, plain, trustee) == seat_is_settled(meeting, motion, trustee)
  }

  prove tie_is_settled(other, plain) and tie_is_settled(meeting, motion)
  prove motion_is_settled(other, plain, now) == motion_is_settled(meeting, motion, now)
}

// This is about any motion that's carried without more votes for it than against.
pub proof fn only_a_chair_who_counts_carries_a_tie(meeting: Meeting, index: Size, now: Now) {
  require index < meeting.motions.size
  require judge(meeting, index, now).outcome == :carried
  require votes_of(meeting, meeting.motions[index], :in_favour)
    <= votes_of(meeting, meeting.motions[index], :against)

  spec motion = meeting.motions[index]
  claim meeting.constitution.has_casting_vote and motion.casting_vote == :in_favour
  claim meeting.chair is not none and names_one_who_counts(meeting, motion, meeting.chair)
  claim motion.majority == :simple
  claim votes_of(meeting, motion, :in_favour) == votes_of(meeting, motion, :against)
  claim votes_of(meeting, motion, :in_favour) >= 1
  claim if meeting.constitution.counts_abstentions { votes_of(meeting, motion, :abstained) == 0 }
}

// A tie isn't called lost when the chair may have carried it.
pub proof fn the_chair_is_heard_on_a_tie(meeting: Meeting, index: Size, now: Now) {
  require index < meeting.motions.size
  require meeting.constitution.has_casting_vote and is_tied(meeting, meeting.motions[index])
  require judge(meeting, index, now).outcome == :lost

  spec motion = meeting.motions[index]
  spec rules = meeting.constitution.property
  claim meeting.chair is not none
  claim if chair_counts(meeting, motion) {
    motion.casting_vote is some(answer)
      and if answer == :in_favour {
        motion.business == :property
          and (rules.majority is not (none | some(:simple)) or rules.support is not none)
      }
  }
}

pub proof fn no_extract_precedes_its_vote(meeting: Meeting, index: Size, now: Now) {
  require index < meeting.motions.size
  require issue(meeting, index, now) is not none

  claim meeting.date is some(day)
    and meeting.motions[index].voted_at is some(vote)
    and (day < now.day or (day == now.day and vote <= now.minute))
}

// The minute book only holds meetings whose ids are distinct.
pub proof fn nobody_is_counted_twice(extract: Extract) {
  require extract.meeting.has_distinct_ids()
  claim extract.counted.map(it => it.trustee).all_distinct(it => it.id)
}
