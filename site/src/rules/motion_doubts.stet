// The doubts that hold up one motion, and no other (see doubt.stet).
import ./appearance { is_empty_entry }
import ./count { Count, Tally, count_motion }
import ./doubt { Doubt }
import ./field { Field, MotionEntry, total_entry }
import ./meeting { Meeting, Motion, TrusteeId, Vote }
import ./meeting_doubts { outside_meeting }
import ./notice_doubts { relies_on_notice }
import ./promises { totals_were_read }
import ./reasons { cause, doorway_move, reason }
import ./seats { Seat, seat_of }
import ./settled {
  is_blank_or_listed, kind_is_settled, motion_is_settled, movers_are_settled, seat_is_settled,
  sum_is_settled, tie_is_settled, vote_has_come,
}
import ./when { Now, date_text, time_text }

// A wrong sum waits for any of the `meeting_doubts` that could change who counts.
pub fn motion_doubts(
  meeting: Meeting,
  motion: Motion,
  count: Count,
  meeting_doubts: [Doubt],
  now: Now,
) -> List<Doubt> {
  proved require identical(count, count_motion(meeting, motion))
  claim if meeting_doubts.is_empty() or sum_is_settled(meeting, motion) {
    result.is_empty() == motion_is_settled(meeting, motion, now)
  }

  claim if meeting_doubts.is_empty() and result.is_empty() and count.is_quorate() {
    count.poll is some(poll) and count.adds_up(poll.tally)
  }

  var doubts = blank_entries(motion)
  if kind_doubt(meeting, motion) is some(doubt) { doubts.push(doubt) }
  doubts.append(
    outside_meeting(meeting, "The vote is", motion.voted_at, :motion(motion.id, :voted_at))
  )
  doubts.append(future_vote(meeting, motion, now))
  doubts.append(mover_doubts(meeting, motion, count.seats))
  doubts.append(unlisted_mover(meeting, motion.proposer, :motion(motion.id, :proposer)))
  doubts.append(unlisted_mover(meeting, motion.seconder, :motion(motion.id, :seconder)))
  doubts.append(count.seats.flat_map(seat => seat_doubts(meeting, motion, seat)))
  doubts.append(unread_totals(motion))

  is_certain = not meeting_doubts.any(it => could_change_count(it, count.seats))
    and not doubts.any(it => could_change_count(it, count.seats))
  if count.poll is some(poll) and sum_doubt(motion, count, poll.tally, is_certain) is some(doubt) {
    doubts.push(doubt)
  }

  if tie_doubt(meeting, motion, count) is some(doubt) { doubts.push(doubt) }
  doubts
}

fn blank_entries(motion: Motion) -> List<Doubt> {
  needed: List<(MotionEntry, Bool, Str)> = [
    (:title, is_empty_entry(motion.title), "The motion has no title."),
    (:wording, is_empty_entry(motion.wording), "The motion has no wording."),
    (:voted_at, motion.voted_at is none, "The vote has no time."),
  ]

  needed.filter_map(((entry, is_blank, text)) => if is_blank {
    Doubt(text, :motion(motion.id, entry))
  } else {
    none
  })
}

fn kind_doubt(meeting: Meeting, motion: Motion) -> Doubt? {
  claim (result is none) == kind_is_settled(meeting, motion)

  if motion.business is none and meeting.constitution.property.has_any() {
    text = "The motion isn’t marked as ordinary or property business."
    return Doubt(text, :motion(motion.id, :business))
  }

  if motion.business == :property
      and not motion.was_named_in_notice
      and meeting.constitution.has_period()
      and meeting.trustees.any(it => relies_on_notice(meeting, it)) {
    text = "The notice didn’t name this property business."
    return Doubt(text, :motion(motion.id, :named), advice: :bad_notice)
  }

  none
}

fn future_vote(meeting: Meeting, motion: Motion, now: Now) -> List<Doubt> {
  claim result.is_empty() == vote_has_come(meeting, motion, now)

  (some(day), some(vote)) = (meeting.date, motion.voted_at) else return []
  if day < now.day or (day == now.day and vote <= now.minute) { return [] }
  text = "The vote is at {time_text(vote)} on {date_text(day)}, which hasn’t come yet."
  [Doubt(text, :motion(motion.id, :voted_at))]
}

// Not every church has proposers and seconders, so these may be left blank.
fn mover_doubts(meeting: Meeting, motion: Motion, seats: [Seat]) -> List<Doubt> {
  proved require identical(seats, meeting.trustees.map(it => seat_of(meeting, motion, it)))
  claim result.is_empty() == movers_are_settled(meeting, motion)

  (proposer, seconder) = (Field.motion(motion.id, :proposer), Field.motion(motion.id, :seconder))
  if motion.proposer is not none and motion.proposer == motion.seconder {
    return [Doubt("The same trustee proposes and seconds the motion.", seconder, other: proposer)]
  }

  var doubts = List<Doubt>()
  for seat in seats {
    if not seat.is_ruled_out() { continue }
    id = seat.trustee.id
    if motion.proposer == id {
      doubts.push(conflict(seat, motion, "proposed the motion", proposer))
    }

    if motion.seconder == id {
      doubts.push(conflict(seat, motion, "seconded the motion", seconder))
    }
  }

  doubts
}

// The form never leaves such a name, but the saved book may have been edited by hand.
fn unlisted_mover(meeting: Meeting, mover: TrusteeId?, field: Field) -> List<Doubt> {
  claim result.is_empty() == is_blank_or_listed(meeting, mover)

  id = mover else return []
  if meeting.trustee(id) is not none { return [] }
  [Doubt("The motion was proposed or seconded by someone who isn’t listed.", field)]
}

fn conflict(seat: Seat, motion: Motion, deed: Str, field: Field) -> Doubt {
  text = "{seat.trustee.shown_name()} {deed}, but {reason(seat, motion)}."
  Doubt(text, field, other: cause(seat, motion), advice: :breach)
}

fn seat_doubts(meeting: Meeting, motion: Motion, seat: Seat) -> List<Doubt> {
  claim if identical(seat, seat_of(meeting, motion, seat.trustee)) {
    result.is_empty() == seat_is_settled(meeting, motion, seat.trustee)
  }

  (name, id) = (seat.trustee.shown_name(), seat.trustee.id)
  must_withdraw = seat.is_interested and meeting.constitution.requires_withdrawal
  interest = Field.seat(motion.id, id, :interest)

  var doubts = List<Doubt>()
  if motion.interests.get(id) is some(nature) and is_empty_entry(nature) {
    doubts.push(Doubt("{name}’s interest isn’t described.", interest))
  }

  if must_withdraw and seat.presence == :in_the_room {
    text = "{name} had a personal interest and stayed in the room, which the rules forbid."
    doubts.push(Doubt(text, interest, other: :trustee(id, :attendance), advice: :breach))
  }

  if seat.presence == :in_the_doorway and (must_withdraw or not seat.is_ruled_out()) {
    (move, field) = doorway_move(seat.trustee, motion)
    text =
      "{name} {move} in the very minute of the vote on “{motion.shown_title()}”. Which came first?"
    doubts.push(Doubt(text, field, other: :motion(motion.id, :voted_at)))
  }

  if motion.method == :by_name and seat.vote is not none and seat.is_ruled_out() {
    doubts.push(conflict(seat, motion, "has a vote entered", :seat(motion.id, id, :vote)))
  }

  doubts
}

fn unread_totals(motion: Motion) -> List<Doubt> {
  claim result.is_empty() == totals_were_read(motion)

  if motion.method != :by_totals { return [] }
  Vote.all.filter(vote => motion.totals.unread.has(vote)).map(vote => {
    entry = total_entry(vote)
    Doubt(
      "The number of {entry.label.lower_ascii()} couldn’t be read.",
      :motion(motion.id, entry),
      advice: :whole_number,
    )
  })
}

// Whether settling this doubt might change how many trustees count.
fn could_change_count(doubt: Doubt, seats: [Seat]) -> Bool {
  match doubt.field {
    :meeting(:date | :chair | :new_trustee) | :motion(_, :voted_at) | :trustee(_, :name) => true
    :trustee(id, :term_start | :term_end) =>
      seats.any(it => it.trustee.id == id and not it.is_interested and it.presence != :stayed_away)
    :trustee(id, _) | :spell(id, _, _) =>
      seats.any(it => it.trustee.id == id and it.standing() is not :interested | :out_of_office)
    :meeting(_) | :motion(_, _) | :seat(_, _, _) => false
  }
}

// Without a quorum there may have been no vote at all, so too few votes are then no surprise.
fn sum_doubt(motion: Motion, count: Count, tally: Tally, is_certain: Bool) -> Doubt? {
  spec is_right = if count.is_quorate() {
    count.adds_up(tally)
  } else {
    tally.total() <= count.eligible
  }

  claim if is_certain or is_right { (result is none) == is_right }

  total = tally.total()
  if count.adds_up(tally) or (total < count.eligible and not count.is_quorate()) { return none }

  silent = count.seats.filter(seat => seat.is_yet_to_vote())
  if motion.method == :by_name and silent.first() is some(first) {
    others = if silent.size > 1 {
      " or {(silent.size - 1).with_noun("other", "others")}"
    } else {
      ""
    }

    text = "No vote is entered for {first.trustee.shown_name()}{others}."
    return Doubt(text, :seat(motion.id, first.trustee.id, :vote))
  }

  // The totals may well be right, so the doubt about who counted is the one to settle first.
  if not is_certain { return none }

  present = count.eligible.with_noun("eligible trustee was", "eligible trustees were")
  Doubt("The votes add up to {total}, but {present} present.", :motion(motion.id, :in_favour))
}

fn tie_doubt(meeting: Meeting, motion: Motion, count: Count) -> Doubt? {
  proved require identical(count, count_motion(meeting, motion))
  claim (result is none) == tie_is_settled(meeting, motion)

  match try count.poll?.tie {
    :no_chair => Doubt(
      "The vote on “{motion.shown_title()}” was tied, but no chair is chosen to have the casting vote.",
      :meeting(:chair),
    )
    :put_to_chair(none) => Doubt(
      "The vote was tied. How did the chair use the casting vote?",
      :motion(motion.id, :casting_vote),
    )
    :put_to_chair(some(_)) | :chair_left_out => none
  }
}
