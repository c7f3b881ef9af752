// Puts into words why a trustee didn't count, and finds the entry that says so.
import unicode
import ./field { Field }
import ./meeting { Motion, Trustee }
import ./seats { Seat }
import ./when { Minute, date_text, time_text }

// A phrase to follow the trustee's name, such as "didn't arrive until 7:24 pm".
pub fn reason(seat: Seat, motion: Motion) -> Text {
  match seat.standing() {
    :counts => "was in office, in the room and had no interest"
    :out_of_office => office_reason(seat)
    :interested => match seat.presence {
      :in_the_room => "had a personal interest, and stayed in the room"
      :stepped_out | :gone_home => "had a personal interest, and had left the room"
      :stayed_away | :not_yet_arrived => "had a personal interest, and wasn’t there"
      :in_the_doorway | :unknown => "had a personal interest"
    }
    :uncertain if seat.office == :unknown => "may not have been in office"
    :absent | :uncertain => absence_reason(seat, motion)
  }
}

// A whole sentence for the record, which also discloses any interest.
pub fn exclusion(seat: Seat, motion: Motion) -> Text {
  sentence = "{seat.trustee.shown_name()} {reason(seat, motion)}."
  nature = motion.interests.get(seat.trustee.id) else return sentence
  words = unicode.trim(nature)
  "{sentence} The interest declared was: “{words.strip_suffix(".") else words}”."
}

fn office_reason(seat: Seat) -> Text {
  match (seat.office, seat.trustee.term_start, seat.trustee.term_end) {
    (:not_yet_appointed, some(start), _) => "wasn’t in office until {date_text(start)}"
    (:term_ended, _, some(end)) => "had left office on {date_text(end)}"
    else => "wasn’t in office"
  }
}

fn absence_reason(seat: Seat, motion: Motion) -> Text {
  trustee = seat.trustee
  match seat.presence {
    :stayed_away if trustee.attendance == :apologies => "was absent, and sent apologies"
    :stayed_away => "was absent"
    :not_yet_arrived => "didn’t arrive until {time_of(trustee.arrived)}"
    :gone_home => "had left at {time_of(trustee.left)}"
    :stepped_out => {
      spell = trustee.breaks[break_around(trustee, motion)]
      "was out of the room from {time_of(spell.went_out)} to {time_of(spell.came_back)}"
    }
    :in_the_doorway => "{doorway_move(trustee, motion).0} in the very minute of the vote"
    :unknown | :in_the_room => "may not have been in the room"
  }
}

// The entry that keeps this trustee from counting.
pub fn cause(seat: Seat, motion: Motion) -> Field {
  id = seat.trustee.id
  if seat.office == :term_ended { return :trustee(id, :term_end) }
  if seat.office == :not_yet_appointed { return :trustee(id, :term_start) }
  if seat.is_interested { return :seat(motion.id, id, :interest) }

  match seat.presence {
    :not_yet_arrived => :trustee(id, :arrived)
    :gone_home => :trustee(id, :left)
    :stepped_out => :spell(id, break_around(seat.trustee, motion), :went_out)
    :in_the_doorway => doorway_move(seat.trustee, motion).1
    :in_the_room | :stayed_away | :unknown => :trustee(id, :attendance)
  }
}

// What someone in the doorway was doing, and the entry that has its time.
pub fn doorway_move(trustee: Trustee, motion: Motion) -> (Str, Field) {
  for index, spell in trustee.breaks {
    if spell.went_out == motion.voted_at {
      return ("stepped out", :spell(trustee.id, index, :went_out))
    }

    if spell.came_back == motion.voted_at {
      return ("came back", :spell(trustee.id, index, :came_back))
    }
  }

  if trustee.arrived == motion.voted_at { return ("arrived", :trustee(trustee.id, :arrived)) }
  ("left", :trustee(trustee.id, :left))
}

fn break_around(trustee: Trustee, motion: Motion) -> Size {
  trustee.breaks.find_where(spell => motion.voted_at is some(vote) and spell.surrounds(vote))
    else panic("someone who had stepped out has no break around the vote")
}

fn time_of(time: Minute?) -> Text { time_text(time else panic("a reason rests on a blank time")) }
