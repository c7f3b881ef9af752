// What it means for a trustee to count, and for a motion to pass. The claims in the other files are
// stated in these terms. The page never runs them, and they share no code with what it does run.
import ./constitution { Business, ClearDays, Majority }
import ./meeting { Break, Meeting, Motion, Trustee, Vote }
import ./reading { Reading }

pub spec fn held_office(meeting: Meeting, trustee: Trustee) -> Bool {
  day = meeting.date else return false
  first_day = trustee.term_start else return false
  first_day <= day and day <= (trustee.term_end else day) and not trustee.unread.has(:term_end)
}

// A break is only known to miss a minute if it began after it or ended before it, and is complete.
pub spec fn misses(spell: Break, minute: Int) -> Bool {
  went_out = spell.went_out else return false
  came_back = spell.came_back else return false
  went_out <= came_back and (minute < went_out or came_back < minute)
}

pub spec fn was_in_the_room(trustee: Trustee, motion: Motion) -> Bool {
  vote = motion.voted_at else return false
  trustee.attendance == :present
    and not trustee.unread.has(:arrived)
    and not trustee.unread.has(:left)
    and (if trustee.arrived is some(arrived) { arrived < vote })
    and (if trustee.left is some(left) { vote < left })
    and (every spell in trustee.breaks { misses(spell, vote) })
}

pub spec fn is_eligible(meeting: Meeting, motion: Motion, trustee: Trustee) -> Bool {
  held_office(meeting, trustee)
    and was_in_the_room(trustee, motion)
    and not motion.interests.has(trustee.id)
}

pub spec fn eligible_present(meeting: Meeting, motion: Motion) -> Int {
  meeting.trustees.count(it => is_eligible(meeting, motion, it))
}

pub spec fn has_quorum(meeting: Meeting, motion: Motion) -> Bool {
  serving = meeting.trustees.count(it => held_office(meeting, it))
  eligible = eligible_present(meeting, motion)
  meeting.constitution.is_quorum(eligible, serving)
    and if motion.business == :property {
      meeting.constitution.property.is_quorum(eligible, serving)
    }
}

pub spec fn votes_of(meeting: Meeting, motion: Motion, vote: Vote) -> Int {
  if motion.method == :by_name {
    return meeting.trustees.count(
      it => is_eligible(meeting, motion, it) and motion.votes.get(it.id) == vote
    )
  }

  match vote {
    :in_favour => motion.totals.in_favour
    :against => motion.totals.against
    :abstained => motion.totals.abstained
  }
}

pub spec fn totals_were_read(motion: Motion) -> Bool {
  if motion.method == :by_totals {
    every vote: Vote { not motion.totals.unread.has(vote) }
  }
}

pub spec fn votes_add_up(meeting: Meeting, motion: Motion) -> Bool {
  votes_of(meeting, motion, :in_favour)
      + votes_of(meeting, motion, :against)
      + votes_of(meeting, motion, :abstained)
    == eligible_present(meeting, motion)
}

pub spec fn has_majority(meeting: Meeting, motion: Motion) -> Bool {
  property = meeting.constitution.property
  serving = meeting.trustees.count(it => held_office(meeting, it))
  meets(meeting, motion, motion.majority)
    and if motion.business == :property {
      (if property.majority is some(least) { meets(meeting, motion, least) })
        and property.is_supported_by(votes_of(meeting, motion, :in_favour), serving)
    }
}

// A casting vote meets "more than half", and no greater majority.
spec fn meets(meeting: Meeting, motion: Motion, majority: Majority) -> Bool {
  wins_by(meeting, motion, majority)
    or (majority == :simple and has_casting_vote_for(meeting, motion))
}

pub spec fn wins_by(meeting: Meeting, motion: Motion, majority: Majority) -> Bool {
  in_favour = votes_of(meeting, motion, :in_favour)
  voters = if meeting.constitution.counts_abstentions or majority == :unanimous {
    eligible_present(meeting, motion)
  } else {
    in_favour + votes_of(meeting, motion, :against)
  }

  majority.is_won_by(in_favour, voters)
}

pub spec fn is_tied(meeting: Meeting, motion: Motion) -> Bool {
  has_quorum(meeting, motion)
    and totals_were_read(motion)
    and votes_add_up(meeting, motion)
    and motion.majority == :simple
    and votes_of(meeting, motion, :in_favour) == votes_of(meeting, motion, :against)
    and votes_of(meeting, motion, :in_favour) > 0
    and if meeting.constitution.counts_abstentions { votes_of(meeting, motion, :abstained) == 0 }
}

pub spec fn has_chair(meeting: Meeting) -> Bool {
  any trustee in meeting.trustees { trustee.id == meeting.chair }
}

pub spec fn chair_counts(meeting: Meeting, motion: Motion) -> Bool {
  any trustee in meeting.trustees {
    trustee.id == meeting.chair and is_eligible(meeting, motion, trustee)
  }
}

pub spec fn has_casting_vote_for(meeting: Meeting, motion: Motion) -> Bool {
  meeting.constitution.has_casting_vote
    and is_tied(meeting, motion)
    and chair_counts(meeting, motion)
    and motion.casting_vote == :in_favour
}

// The period begins on the day after the notice, and has to be over before the meeting's day. The
// common date serves only for those whose terms had begun by then.
pub spec fn was_told_in_time(
  meeting: Meeting,
  trustee: Trustee,
  period: Reading<ClearDays>,
) -> Bool {
  if period is :blank { return true }
  told = if trustee.notice == :own_date { trustee.notice_date } else { meeting.notice_date }
  trustee.notice is :common | :own_date
    and told is :given(sent)
    and meeting.date is some(day)
    and period is :given(days)
    and sent.day_number() + days < day.day_number()
    and if trustee.notice == :common { trustee.term_start is some(start) and start <= sent }
}

pub spec fn had_notice(meeting: Meeting, business: Business?, trustee: Trustee) -> Bool {
  was_told_in_time(meeting, trustee, meeting.constitution.notice)
    and if business == :property {
      was_told_in_time(meeting, trustee, meeting.constitution.property.notice)
    }
}
