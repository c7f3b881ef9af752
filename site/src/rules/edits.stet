// The changes to a meeting that touch more than one entry.
import ./meeting { Meeting, Motion, MotionId, Trustee, TrusteeId }
import ./meeting_doubts { is_unmarked }
import ./seats { seat_of }

pub fn add_trustee(edit meeting: Meeting, name: Str) {
  highest = meeting.trustees.map(it => Int(it.id)).max() else 0
  meeting.trustees.push(Trustee { id: TrusteeId(highest + 1), name })
}

// Nothing of theirs may stay behind, or the next trustee to be given this id would inherit it.
pub fn remove_trustee(edit meeting: Meeting, id: TrusteeId) {
  meeting.trustees.retain(trustee => trustee.id != id)
  if meeting.chair == id { meeting.chair = none }
  for edit motion in meeting.motions {
    motion.set_vote(id, none)
    motion.set_interest(id, false)
    if motion.proposer == id { motion.proposer = none }
    if motion.seconder == id { motion.seconder = none }
  }
}

pub fn mark_the_rest_present(edit meeting: Meeting) {
  date = meeting.date
  for edit trustee in meeting.trustees {
    if is_unmarked(date, trustee) { trustee.attendance = :present }
  }
}

pub fn add_motion(edit meeting: Meeting) {
  highest = meeting.motions.map(it => Int(it.id)).max() else 0
  meeting.motions.push(Motion { id: MotionId(highest + 1) })
}

// Enters a vote in favour for everyone who counts and has no vote yet.
pub fn enter_the_rest_in_favour(edit meeting: Meeting, id: MotionId) {
  index = meeting.motions.find_where(it => it.id == id) else return
  seats = meeting.trustees.map(it => seat_of(meeting, meeting.motions[index], it))
  for seat in seats {
    if seat.is_yet_to_vote() { meeting.motions[index].votes[seat.trustee.id] = :in_favour }
  }
}
