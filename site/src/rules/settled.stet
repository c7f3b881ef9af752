// What a record has to show before anything is decided from it, as README.md lists it. The doubts
// are proved to be raised exactly when one of these is false. The page never runs them.
import time { Date }
import ./appearance { is_empty_entry, name_key }
import ./constitution { Business, PropertyRules }
import ./meeting { Break, Meeting, Motion, Trustee, TrusteeId }
import ./promises {
  chair_counts, eligible_present, had_notice, has_chair, has_quorum, held_office, is_eligible,
  is_tied, totals_were_read, votes_add_up, votes_of, was_in_the_room,
}
import ./when { Now }

pub spec fn was_out_of_office(meeting: Meeting, trustee: Trustee) -> Bool {
  day = meeting.date else return false
  first_day = trustee.term_start else return false
  day < first_day or (not trustee.unread.has(:term_end) and (trustee.term_end else day) < day)
}

// The times of someone who came to the meeting are all there to be read.
spec fn has_times(trustee: Trustee) -> Bool {
  trustee.attendance == :present
    and not trustee.unread.has(:arrived)
    and not trustee.unread.has(:left)
}

// This isn't just the opposite of `was_in_the_room`, since a record may show neither.
pub spec fn was_away(trustee: Trustee, motion: Motion) -> Bool {
  if trustee.attendance is some(:apologies | :absent) { return true }
  vote = motion.voted_at else return false
  has_times(trustee)
    and (vote < (trustee.arrived else vote)
      or (trustee.left else vote) < vote
      or any spell in trustee.breaks {
        (spell.went_out else vote) < vote < (spell.came_back else vote)
      })
}

spec fn is_whole(spell: Break) -> Bool {
  spell.went_out is some(went_out) and spell.came_back is some(came_back) and went_out <= came_back
}

// They came or went in the very minute of the vote, and nothing else shows that they were away.
pub spec fn was_at_the_door(trustee: Trustee, motion: Motion) -> Bool {
  vote = motion.voted_at else return false
  has_times(trustee)
    and not was_away(trustee, motion)
    and (every spell in trustee.breaks { is_whole(spell) })
    and (trustee.arrived == vote
      or trustee.left == vote
      or any spell in trustee.breaks { spell.went_out == vote or spell.came_back == vote })
}

// A blank time, or a meeting whose own times are backwards, is a doubt of another kind.
pub spec fn is_during(meeting: Meeting, time: Int?) -> Bool {
  minute = time else return true
  is_backwards =
    meeting.opened is some(opened) and meeting.closed is some(closed) and closed < opened
  is_backwards or (meeting.opened else minute) <= minute <= (meeting.closed else minute)
}

spec fn are_in_order(first: Int?, second: Int?) -> Bool {
  if first is some(earlier) and second is some(later) { earlier <= later }
}

pub spec fn details_are_settled(meeting: Meeting, today: Date) -> Bool {
  rules = meeting.constitution
  not is_empty_entry(meeting.church)
    and not is_empty_entry(meeting.place)
    and not is_empty_entry(meeting.secretary)
    and not is_empty_entry(rules.source)
    and (rules.minimum else 0) >= 1
    and (meeting.date is some(date) and date <= today)
    and (meeting.opened is some(opened) and meeting.closed is some(closed) and opened <= closed)
    and meeting.trustees.size > 0
    and is_empty_entry(meeting.new_trustee)
    and (if meeting.chair is some(id) and meeting.trustee(id) is some(chair) {
      chair.attendance is none | some(:present)
    })
}

pub spec fn term_is_settled(date: Date?, trustee: Trustee) -> Bool {
  first_day = trustee.term_start else return false
  not trustee.unread.has(:term_end)
    and first_day <= (trustee.term_end else first_day)
    and (if date is some(day) {
      day.year - first_day.year <= 100 and first_day.day_number() <= day.day_number() + 365
    })
}

pub spec fn break_is_settled(meeting: Meeting, trustee: Trustee, spell: Break) -> Bool {
  is_whole(spell)
    and are_in_order(trustee.arrived, spell.went_out)
    and are_in_order(spell.came_back, trustee.left)
    and is_during(meeting, spell.went_out)
    and is_during(meeting, spell.came_back)
}

pub spec fn times_are_settled(meeting: Meeting, trustee: Trustee) -> Bool {
  not trustee.unread.has(:arrived)
    and not trustee.unread.has(:left)
    and are_in_order(trustee.arrived, trustee.left)
    and is_during(meeting, trustee.arrived)
    and is_during(meeting, trustee.left)
    and (every spell in trustee.breaks { break_is_settled(meeting, trustee, spell) })
    and breaks_are_apart(trustee)
}

pub spec fn breaks_are_apart(trustee: Trustee) -> Bool {
  every later in 0..trustee.breaks.size {
    every earlier in 0..later {
      are_in_order(trustee.breaks[earlier].came_back, trustee.breaks[later].went_out)
        or are_in_order(trustee.breaks[later].came_back, trustee.breaks[earlier].went_out)
    }
  }
}

pub spec fn attendance_is_settled(meeting: Meeting, trustee: Trustee) -> Bool {
  match trustee.attendance {
    none => was_out_of_office(meeting, trustee)
    some(:present) => times_are_settled(meeting, trustee)
    some(:apologies | :absent) => true
  }
}

pub spec fn trustee_is_settled(meeting: Meeting, index: Int) -> Bool {
  trustee = meeting.trustees.get(index) else return false
  not is_empty_entry(trustee.name)
    and (every earlier in 0..index {
      name_key(meeting.trustees[earlier].name) != name_key(trustee.name)
    })
    and term_is_settled(meeting.date, trustee)
    and attendance_is_settled(meeting, trustee)
}

pub spec fn meeting_is_settled(meeting: Meeting, today: Date) -> Bool {
  opaque
  details_are_settled(meeting, today)
    and every index in 0..meeting.trustees.size { trustee_is_settled(meeting, index) }
}

pub spec fn is_barred(meeting: Meeting, motion: Motion, trustee: Trustee) -> Bool {
  was_out_of_office(meeting, trustee)
    or motion.interests.has(trustee.id)
    or was_away(trustee, motion)
}

pub spec fn is_blank_or_listed(meeting: Meeting, mover: TrusteeId?) -> Bool {
  mover is none or any trustee in meeting.trustees { trustee.id == mover }
}

pub spec fn movers_are_settled(meeting: Meeting, motion: Motion) -> Bool {
  opaque
  (motion.proposer is none or motion.proposer != motion.seconder)
    and every trustee in meeting.trustees {
      if motion.proposer == trustee.id or motion.seconder == trustee.id {
        not is_barred(meeting, motion, trustee)
      }
    }
}

pub spec fn seat_is_settled(meeting: Meeting, motion: Motion, trustee: Trustee) -> Bool {
  opaque
  id = trustee.id
  has_vote = motion.method == :by_name and motion.votes.has(id)
  must_leave = motion.interests.has(id) and meeting.constitution.requires_withdrawal

  (if is_barred(meeting, motion, trustee) {
    not has_vote
  } else {
    not was_at_the_door(trustee, motion)
  })
    and (if must_leave {
      not was_in_the_room(trustee, motion) and not was_at_the_door(trustee, motion)
    })
    and (if motion.interests.get(id) is some(nature) { not is_empty_entry(nature) })
}

// Without a quorum there may have been no vote, so there may be too few votes, but never too many.
pub spec fn sum_is_settled(meeting: Meeting, motion: Motion) -> Bool {
  total = votes_of(meeting, motion, :in_favour)
    + votes_of(meeting, motion, :against)
    + votes_of(meeting, motion, :abstained)
  if has_quorum(meeting, motion) {
    votes_add_up(meeting, motion)
  } else {
    total <= eligible_present(meeting, motion)
  }
}

pub spec fn tie_is_settled(meeting: Meeting, motion: Motion) -> Bool {
  opaque
  if meeting.constitution.has_casting_vote and is_tied(meeting, motion) {
    has_chair(meeting) and if chair_counts(meeting, motion) { motion.casting_vote is not none }
  }
}

// A blank date or time is a doubt of another kind.
pub spec fn vote_has_come(meeting: Meeting, motion: Motion, now: Now) -> Bool {
  if meeting.date is some(day) and motion.voted_at is some(vote) {
    day <= now.day and (if day == now.day { vote <= now.minute })
  }
}

spec fn has_a_rule(rules: PropertyRules) -> Bool { rules != PropertyRules { source: rules.source } }

pub spec fn property_rules_are_settled(rules: PropertyRules) -> Bool {
  rules.notice is not :unread
    and rules.minimum is not :unread
    and if has_a_rule(rules) { not is_empty_entry(rules.source) }
}

pub spec fn needs_notice(meeting: Meeting, trustee: Trustee) -> Bool {
  held_office(meeting, trustee) and trustee.notice != :waived
}

pub spec fn notice_is_settled(meeting: Meeting, business: Business?) -> Bool {
  every trustee in meeting.trustees {
    if needs_notice(meeting, trustee) { had_notice(meeting, business, trustee) }
  }
}

pub spec fn business_is_settled(meeting: Meeting, business: Business?) -> Bool {
  opaque
  meeting.constitution.notice is not :unread
    and notice_is_settled(meeting, business)
    and if business == :property { property_rules_are_settled(meeting.constitution.property) }
}

pub spec fn kind_is_settled(meeting: Meeting, motion: Motion) -> Bool {
  rules = meeting.constitution
  match motion.business {
    none => not has_a_rule(rules.property)
    some(:ordinary) => true
    some(:property) => motion.was_named_in_notice
      or (rules.notice is :blank and rules.property.notice is :blank)
      or every trustee in meeting.trustees { not needs_notice(meeting, trustee) }
  }
}

pub spec fn motion_is_settled(meeting: Meeting, motion: Motion, now: Now) -> Bool {
  opaque
  not is_empty_entry(motion.title)
    and not is_empty_entry(motion.wording)
    and kind_is_settled(meeting, motion)
    and motion.voted_at is some(vote)
    and is_during(meeting, vote)
    and vote_has_come(meeting, motion, now)
    and is_blank_or_listed(meeting, motion.proposer)
    and is_blank_or_listed(meeting, motion.seconder)
    and movers_are_settled(meeting, motion)
    and (every trustee in meeting.trustees { seat_is_settled(meeting, motion, trustee) })
    and totals_were_read(motion)
    and sum_is_settled(meeting, motion)
    and tie_is_settled(meeting, motion)
}
