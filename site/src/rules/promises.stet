// What it means for a trustee to count, in the plainest terms. The claims in the other files are
// stated in these terms. The page never runs them, and they share no code with what it does run.
import ./meeting { Break, Meeting, Motion, Trustee }

pub spec fn held_office(meeting: Meeting, trustee: Trustee) -> Bool {
  day = meeting.date else return false
  first_day = trustee.term_start else return false
  first_day <= day and day <= (trustee.term_end else day)
}

// A break is only known to miss a minute if it began after it or ended before it, and is complete.
pub spec fn misses(spell: Break, minute: Int) -> Bool {
  went_out = spell.went_out else return false
  came_back = spell.came_back else return false
  went_out <= came_back and (minute < went_out or came_back < minute)
}

pub spec fn was_in_the_room(trustee: Trustee, motion: Motion) -> Bool {
  vote = motion.voted_at else return false
  trustee.attendance == :present
    and (if trustee.arrived is some(arrived) { arrived < vote })
    and (if trustee.left is some(left) { vote < left })
    and (every spell in trustee.breaks { misses(spell, vote) })
}

pub spec fn is_eligible(meeting: Meeting, motion: Motion, trustee: Trustee) -> Bool {
  held_office(meeting, trustee)
    and was_in_the_room(trustee, motion)
    and not motion.interests.has(trustee.id)
}
