// The changes to a meeting that touch more than one entry.
import ./meeting { Meeting, Trustee, TrusteeId }
import ./meeting_doubts { is_unmarked }

pub fn add_trustee(edit meeting: Meeting, name: Str) {
  highest = meeting.trustees.map(it => Int(it.id)).max() else 0
  meeting.trustees.push(Trustee { id: TrusteeId(highest + 1), name })
}

// Nothing of theirs may stay behind, or the next trustee to be given this id would inherit it.
pub fn remove_trustee(edit meeting: Meeting, id: TrusteeId) {
  meeting.trustees.retain(trustee => trustee.id != id)
  if meeting.chair == id { meeting.chair = none }
  for edit motion in meeting.motions {
    motion.votes.retain((voter, _) => voter != id)
    motion.interests.retain((holder, _) => holder != id)
    if motion.proposer == id { motion.proposer = none }
    if motion.seconder == id { motion.seconder = none }
  }
}

pub fn mark_the_rest_present(edit meeting: Meeting) {
  date = meeting.date
  for edit trustee in meeting.trustees {
    if is_unmarked(date, trustee) { trustee.attendance = :present }
  }
}
