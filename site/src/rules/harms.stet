// What would make a lawyer throw the record out. These don't ask what's settled, so they would
// catch a rule that was dropped from both the doubts and settled.stet.
import ./extract { Extract, issue }
import ./meeting { Break, Meeting, Motion, Trustee, TrusteeId, Vote }
import ./promises { eligible_present, held_office, is_eligible, votes_of }
import ./settled { was_away }
import ./verdict { judge }
import ./when { Now }

spec fn came_or_went_at_the_vote(trustee: Trustee, motion: Motion) -> Bool {
  vote = motion.voted_at
  trustee.arrived == vote
    or trustee.left == vote
    or any spell in trustee.breaks { spell.went_out == vote or spell.came_back == vote }
}

spec fn names_one_who_counts(meeting: Meeting, motion: Motion, mover: TrusteeId?) -> Bool {
  mover is none or any trustee in meeting.trustees {
    trustee.id == mover and is_eligible(meeting, motion, trustee)
  }
}

pub proof fn nothing_is_decided_on_a_guess(meeting: Meeting, index: Size, now: Now) {
  require index < meeting.motions.size
  require judge(meeting, index, now).outcome != :in_doubt

  spec motion = meeting.motions[index]

  // No entry that the form turned down is taken for a blank.
  claim every trustee in meeting.trustees {
    not trustee.unread.has(:term_end)
      and if trustee.attendance == :present {
        not trustee.unread.has(:arrived) and not trustee.unread.has(:left)
      }
  }

  claim if motion.method == :by_totals {
    every vote: Vote { not motion.totals.unread.has(vote) }
  }

  // A trustee with a right to vote is left out only if they were certainly away.
  claim every trustee in meeting.trustees {
    if held_office(meeting, trustee) and not motion.interests.has(trustee.id) {
      is_eligible(meeting, motion, trustee) != was_away(trustee, motion)
        and if came_or_went_at_the_vote(trustee, motion) { was_away(trustee, motion) }
    }
  }

  // An interested trustee who had to leave the room had certainly left it.
  claim every trustee in meeting.trustees {
    if meeting.constitution.requires_withdrawal
        and motion.interests.has(trustee.id)
        and trustee.attendance == :present {
      was_away(trustee, motion)
    }
  }

  // Nobody who doesn't count has a vote entered, or proposed or seconded the motion.
  claim every trustee in meeting.trustees {
    if motion.method == :by_name and motion.votes.has(trustee.id) {
      is_eligible(meeting, motion, trustee)
    }
  }

  claim names_one_who_counts(meeting, motion, motion.proposer)
  claim names_one_who_counts(meeting, motion, motion.seconder)

  // The vote was taken while the meeting was open, on a day that has come.
  claim meeting.date is some(day) and day <= now.day
  claim meeting.opened is some(opened)
    and meeting.closed is some(closed)
    and motion.voted_at is some(vote)
    and opened <= vote <= closed
}

// Each trustee's comings and goings are ones that a person could have made.
pub proof fn nobody_is_in_two_places(meeting: Meeting, index: Size, now: Now, trustee: Trustee) {
  require index < meeting.motions.size
  require judge(meeting, index, now).outcome != :in_doubt
  require meeting.trustees.has(trustee) and trustee.attendance == :present

  claim every spell in trustee.breaks {
    spell.went_out is some(out)
      and spell.came_back is some(back)
      and (trustee.arrived else out) <= out <= back <= (trustee.left else back)
  }

  claim every later in 0..trustee.breaks.size {
    every earlier in 0..later {
      is_back_for(trustee.breaks[earlier], trustee.breaks[later])
        or is_back_for(trustee.breaks[later], trustee.breaks[earlier])
    }
  }
}

spec fn is_back_for(first: Break, next: Break) -> Bool {
  first.came_back is some(back) and next.went_out is some(out) and back <= out
}

// This holds whatever the church's rule on abstentions.
pub proof fn unanimous_means_everyone(meeting: Meeting, index: Size, now: Now) {
  require index < meeting.motions.size and meeting.motions[index].majority == :unanimous
  require judge(meeting, index, now).outcome == :carried

  spec motion = meeting.motions[index]
  claim votes_of(meeting, motion, :in_favour) == eligible_present(meeting, motion)
}

pub proof fn no_extract_precedes_its_vote(meeting: Meeting, index: Size, now: Now) {
  require index < meeting.motions.size
  require issue(meeting, index, now) is not none

  claim meeting.date is some(day)
    and meeting.motions[index].voted_at is some(vote)
    and (day < now.day or (day == now.day and vote <= now.minute))
}

// The minute book only holds meetings whose ids are distinct.
pub proof fn nobody_is_counted_twice(extract: Extract) {
  require extract.meeting.has_distinct_ids()
  claim extract.counted.map(it => it.trustee).all_distinct(it => it.id)
}
