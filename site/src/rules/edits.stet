// The changes to a meeting that touch more than one entry, or could upset its ids. The next line
// has each of them proved to keep the ids distinct, where other code may be checked as it runs.
must only panic explicitly

import extra/sortable
import ./meeting { Meeting, Motion, MotionId, Numbered, Trustee, TrusteeId }
import ./meeting_doubts { is_unmarked }
import ./seats { seat_of }

pub spec fn mentions_only_listed(meeting: Meeting) -> Bool {
  every id: TrusteeId {
    if mentions(meeting, id) { meeting.trustees.any(it => it.id == id) }
  }
}

spec fn mentions(meeting: Meeting, id: TrusteeId) -> Bool {
  meeting.chair == id or any motion in meeting.motions { has_a_part(id, motion) }
}

spec fn has_a_part(id: TrusteeId, motion: Motion) -> Bool {
  motion.votes.has(id) or motion.interests.has(id) or motion.proposer == id or motion.seconder == id
}

// Those who are still listed have the votes, the interests and the roles that they had before.
spec fn spares_the_listed(before: Meeting, now: Meeting) -> Bool {
  now.motions.size == before.motions.size and every trustee in now.trustees {
    (now.chair == trustee.id) == (before.chair == trustee.id) and every at in 0..now.motions.size {
      has_same_part(trustee.id, before.motions[at], now.motions[at])
    }
  }
}

spec fn has_same_part(id: TrusteeId, before: Motion, now: Motion) -> Bool {
  now.votes.get(id) == before.votes.get(id)
    and now.interests.get(id) == before.interests.get(id)
    and (now.proposer == id) == (before.proposer == id)
    and (now.seconder == id) == (before.seconder == id)
}

pub fn add_trustee(edit meeting: Numbered, name: Str) {
  claim meeting.trustees.size == old meeting.trustees.size + 1
  claim meeting.trustees[..old meeting.trustees.size] == old meeting.trustees

  highest = meeting.trustees.map(it => Int(it.id)).max() else 0
  meeting.trustees.push(Trustee { id: TrusteeId(after(highest)), name })
}

// This does nothing if another tab has just removed the trustee. No change can alter their id.
pub fn change_trustee(edit meeting: Numbered, id: TrusteeId, make_change: pure fn(edit Trustee)) {
  claim meeting.trustees.size == old meeting.trustees.size
  claim every at, other in old meeting.trustees {
    other.id == id or identical(meeting.trustees[at], other)
  }

  index = meeting.trustees.find_where(it => it.id == id) else return
  var changed = copy meeting.trustees[index]
  make_change(edit changed)
  meeting.trustees[index] = Trustee { ..changed, id }
}

// Nothing of theirs may stay behind, or the next trustee to be given this id would inherit it.
pub fn remove_trustee(edit meeting: Numbered, id: TrusteeId) {
  claim meeting.trustees == (old meeting.trustees).filter(it => it.id != id)
  claim not mentions(meeting, id)
  claim spares_the_listed(old meeting, meeting)

  meeting.trustees.retain(trustee => trustee.id != id)
  forget_unlisted(edit meeting)
}

pub fn forget_unlisted(edit meeting: Numbered) {
  claim mentions_only_listed(meeting)
  claim identical(meeting.trustees, old meeting.trustees)
  claim spares_the_listed(old meeting, meeting)

  listed = meeting.trustees.map(it => it.id)
  meeting.chair = if_listed(meeting.chair, listed)
  for index, edit motion in meeting.motions {
    invariant every at in 0..index {
      every id: TrusteeId {
        if listed.has(id) {
          has_same_part(id, (old meeting).motions[at], meeting.motions[at])
        } else {
          not has_a_part(id, meeting.motions[at])
        }
      }
    }

    motion.votes.retain((id, _) => listed.has(id))
    motion.interests.retain((id, _) => listed.has(id))
    motion.proposer = if_listed(motion.proposer, listed)
    motion.seconder = if_listed(motion.seconder, listed)
  }
}

fn if_listed(named: TrusteeId?, listed: [TrusteeId]) -> TrusteeId? {
  if listed.has(try named) { named } else { none }
}

pub fn mark_the_rest_present(edit meeting: Numbered) {
  date = meeting.date
  for edit trustee in meeting.trustees {
    if is_unmarked(date, trustee) { trustee.attendance = :present }
  }
}

pub fn add_motion(edit meeting: Numbered) {
  highest = meeting.motions.map(it => Int(it.id)).max() else 0
  meeting.motions.push(Motion { id: MotionId(after(highest)) })
}

pub fn change_motion(edit meeting: Numbered, id: MotionId, make_change: pure fn(edit Motion)) {
  claim meeting.motions.size == old meeting.motions.size
  claim every at, other in old meeting.motions {
    other.id == id or identical(meeting.motions[at], other)
  }

  index = meeting.motions.find_where(it => it.id == id) else return
  var changed = copy meeting.motions[index]
  make_change(edit changed)
  meeting.motions[index] = Motion { ..changed, id }
}

pub fn move_motion(edit meeting: Numbered, move: sortable.Move<MotionId>) {
  claim is_permutation(meeting.motions, old meeting.motions)

  move.apply(edit meeting.motions, motion => motion.id)
}

pub fn remove_motion(edit meeting: Numbered, id: MotionId) {
  claim identical(meeting.motions, (old meeting.motions).filter(it => it.id != id))

  meeting.motions.retain(motion => motion.id != id)
}

// Enters a vote in favour for everyone who counts and has no vote yet.
pub fn enter_the_rest_in_favour(edit meeting: Numbered, id: MotionId) {
  index = meeting.motions.find_where(it => it.id == id) else return
  seats = meeting.trustees.map(it => seat_of(meeting, meeting.motions[index], it))
  for seat in seats {
    if seat.is_yet_to_vote() { meeting.motions[index].votes[seat.trustee.id] = :in_favour }
  }
}

fn after(id: Int) -> Int { id.checked_add(1) else panic("the ids have run out") }
