// The arithmetic of one motion: who counts, how many are needed, and how they voted.
import ./meeting { Meeting, Motion, Vote }
import ./promises { held_office, votes_of }
import ./seats { Seat, seat_of }

pub data Tally { in_favour: Size, against: Size, abstained: Size }

pub fn Tally.total(self) -> Int { @in_favour + @against + @abstained }

pub data Count {
  seats: List<Seat>,
  in_office: Size,
  eligible: Size,
  quorum: Int?,
  tally: Tally,
  // The number that the majority is measured against, and how many of them have to be in favour.
  voters: Size,
  votes_needed: Int,
}

pub fn Count.is_quorate(self) -> Bool { @quorum is some(quorum) and @eligible >= quorum }

pub fn Count.adds_up(self) -> Bool { @tally.total() == @eligible }

pub fn Count.has_majority(self) -> Bool { @tally.in_favour >= @votes_needed }

pub fn count_motion(meeting: Meeting, motion: Motion) -> Count {
  claim identical(result.seats, meeting.trustees.map(it => seat_of(meeting, motion, it)))
  claim result.in_office == meeting.trustees.count(it => held_office(meeting, it))
  claim result.eligible == promises.eligible_present(meeting, motion)
  claim result.quorum == meeting.constitution.quorum(result.in_office)
  claim result.is_quorate() == promises.has_quorum(meeting, motion)
  claim result.tally.in_favour == votes_of(meeting, motion, :in_favour)
  claim result.tally.against == votes_of(meeting, motion, :against)
  claim result.tally.abstained == votes_of(meeting, motion, :abstained)
  claim result.has_majority() == promises.has_majority(meeting, motion)

  seats = meeting.trustees.map(trustee => seat_of(meeting, motion, trustee))
  in_office = seats.count(seat => seat.office == :in_office)
  eligible = seats.count(seat => seat.counts())
  tally = tally_of(motion, seats)
  cast = tally.in_favour + tally.against
  voters = if meeting.constitution.is_of_everyone(motion.majority) { eligible } else { cast }

  Count {
    seats,
    in_office,
    eligible,
    quorum: meeting.constitution.quorum(in_office),
    tally,
    voters,
    votes_needed: motion.majority.votes_needed(voters),
  }
}

fn tally_of(motion: Motion, seats: [Seat]) -> Tally {
  match motion.method {
    :by_name => Tally {
      in_favour: valid_votes(seats, :in_favour),
      against: valid_votes(seats, :against),
      abstained: valid_votes(seats, :abstained),
    }
    :by_totals => Tally {
      in_favour: motion.totals.in_favour,
      against: motion.totals.against,
      abstained: motion.totals.abstained,
    }
  }
}

fn valid_votes(seats: [Seat], vote: Vote) -> Size {
  seats.count(seat => seat.counts() and seat.vote == vote)
}
