// Works out who counted for a motion. A trustee counts only if the record shows it for certain.
import time { Date }
import ./meeting { Break, Meeting, Motion, Trustee, Vote }
import ./promises { held_office, is_eligible, misses, was_in_the_room }
import ./settled { is_barred, was_at_the_door }
import ./when { Minute }

pub table Office    | label: Str {
  in_office         | "In office"
  not_yet_appointed | "Not yet in office"
  term_ended        | "Term ended"
  unknown           | "Not known"
}

// Times are only kept to the minute. So someone who came or went in the minute of a vote is in the
// doorway: nobody can say from the record which side of the door they were on.
pub type Presence =
  | in_the_room
  | stayed_away
  | not_yet_arrived
  | stepped_out
  | gone_home
  | in_the_doorway
  | unknown

// Where one trustee stood when one motion was put to the vote.
pub data Seat {
  trustee: Trustee,
  office: Office,
  presence: Presence,
  is_interested: Bool,
  // This is the vote that was entered, whether or not it may be counted.
  vote: Vote?,
}

pub fn Seat.counts(self) -> Bool {
  @office == :in_office and @presence == :in_the_room and not @is_interested
}

// The one reason to give for a seat, where there may be several.
pub table Standing | label: Str {
  counts           | "Counts"
  absent           | "Not in the room"
  interested       | "Interested"
  out_of_office    | "Out of office"
  uncertain        | "Uncertain"
}

pub fn Seat.standing(self) -> Standing {
  claim (result == :counts) == @counts()

  if @counts() { return :counts }
  if @office is :not_yet_appointed | :term_ended { return :out_of_office }
  if @is_interested { return :interested }
  if @presence is :stayed_away | :not_yet_arrived | :stepped_out | :gone_home { return :absent }
  :uncertain
}

pub fn Seat.is_ruled_out(self) -> Bool { @standing() is :out_of_office | :interested | :absent }

pub fn Seat.is_yet_to_vote(self) -> Bool { @counts() and @vote is none }

pub fn seat_of(meeting: Meeting, motion: Motion, trustee: Trustee) -> Seat {
  claim result.counts() == is_eligible(meeting, motion, trustee)
  claim (result.office == :in_office) == held_office(meeting, trustee)
  claim (result.presence == :in_the_room) == was_in_the_room(trustee, motion)
  claim (result.presence == :in_the_doorway) == was_at_the_door(trustee, motion)
  claim result.is_ruled_out() == is_barred(meeting, motion, trustee)
  claim identical(result.trustee, trustee) and result.vote == motion.votes.get(trustee.id)

  Seat {
    trustee,
    office: office_on(meeting.date, trustee),
    presence: presence_at(motion.voted_at, trustee),
    is_interested: motion.interests.has(trustee.id),
    vote: motion.votes.get(trustee.id),
  }
}

pub fn office_on(date: Date?, trustee: Trustee) -> Office {
  day = date else return :unknown
  start = trustee.term_start else return :unknown
  if day < start { return :not_yet_appointed }
  if trustee.unread.has(:term_end) { return :unknown }
  if trustee.term_end is some(end) and end < day { return :term_ended }
  :in_office
}

fn presence_at(time: Minute?, trustee: Trustee) -> Presence {
  attendance = trustee.attendance else return :unknown
  if attendance != :present { return :stayed_away }
  minute = time else return :unknown
  if trustee.unread.has(:arrived) or trustee.unread.has(:left) { return :unknown }

  if trustee.arrived is some(arrived) and minute < arrived { return :not_yet_arrived }
  if trustee.left is some(left) and left < minute { return :gone_home }
  if trustee.breaks.any(spell => spell.surrounds(minute)) { return :stepped_out }
  if trustee.breaks.any(spell => not spell.is_complete()) { return :unknown }
  if trustee.arrived == minute or trustee.left == minute { return :in_the_doorway }
  if trustee.breaks.any(spell => spell.touches(minute)) { return :in_the_doorway }
  :in_the_room
}
